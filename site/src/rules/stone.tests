test "turning a stone moves its rim clockwise, and leaves its middle" {
  expect Stone("^o^....", turns: 1) == Stone("^.o^...")
  expect Stone("^o^....", turns: 5) == Stone("^^....o")
}

test "a crust covers all of a stone but its ridges" {
  stone = Stone("^o.....", crust: :coral)
  expect stone.patches[0] == Patch { ground: :ridge }
  expect stone.patches[1] == Patch { ground: :crevice, crust: :coral }
  expect stone.patches[2] == Patch { ground: :face, crust: :coral }
}

expect Shape.all.all(shape => shape.pattern.size == 7)
