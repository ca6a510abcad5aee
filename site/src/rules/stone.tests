test "turning a stone moves its rim clockwise, and leaves its middle" {
  expect Stone("^o^....", turns: 1) == Stone("^.o^...")
  expect Stone("^o^....", turns: 5) == Stone("^^....o")
}

test "a crust covers all of a stone but its ridges" {
  stone = Stone("^o.....", crust: :coral)
  expect stone.patches[0] == Patch { ground: :ridge }
  expect stone.patches[1] == Patch { ground: :crevice, crust: :coral }
  expect stone.patches[2] == Patch { ground: :face, crust: :coral }
}

test "the Triplets have a crevice where the Nook has, and on every other patch from there" {
  triplets = Stone(Shape.triplets.pattern)
  expect triplets.patches.all(patch => patch.crust is none)
  expect triplets.patches.map(patch => patch.ground)
    == [:face, :crevice, :face, :crevice, :face, :crevice, :face]
  expect Stone(Shape.nook.pattern).patches[1].ground == :crevice
  expect Stone(Shape.triplets.pattern, turns: 1) != triplets
  expect Stone(Shape.triplets.pattern, turns: 2) == triplets
}

expect Shape.all.all(shape => shape.pattern.size == 7)
