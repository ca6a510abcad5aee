import ./sketch { pool_from, sketch_of }

fn after(tides: Int, sketch: Str) -> Text {
  var pool = pool_from(sketch)
  for _ in 0..tides { pool = after_tide(pool) }
  sketch_of(pool)
}

test "sponge smothers coral, coral smothers sea mat, and sea mat smothers sponge" {
  expect after(1, "scs") == "sss"
  expect after(1, "cmc") == "ccc"
  expect after(1, "msm") == "mmm"
}

test "a face falls at once to two attackers or more, on whichever sides they are" {
  sides = each(0..64)
  var pool = pool_from("c"), attackers = 0
  for side, place in Hex(0, 0).neighbors() {
    is_attacked = (sides >> side) % 2 == 1
    pool.patches[place] = Patch { ground: :face, crust: if is_attacked { :sponge } else { :coral } }
    if is_attacked { attackers += 1 }
  }

  expect (after_tide(pool).crust_at(Hex(0, 0)) == Species.sponge) == (attackers >= 2)
}

test "a broad front takes a row at each tide" {
  expect after(1, "ssss/ccc/cc/c") == "ssss/sss/cc/c"
  expect after(3, "ssss/ccc/cc/c") == "ssss/sss/ss/s"
}

test "an invasion along a neck goes at half that pace" {
  expect after(1, "sccc") == "sccc"
  expect after(2, "sccc") == "sscc"
  expect after(5, "sccc") == "sssc"
  expect after(6, "sccc") == "ssss"
}

test "a crevice falls at the fifth tide, however many attack it" {
  expect after(4, "~ss/sCs/ss") == "~ss/sCs/ss"
  expect after(5, "~ss/sCs/ss") == "~ss/sSs/ss"
  expect after(4, "sC") == "sC"
  expect after(5, "sC") == "sS"
}

test "a survivor in a crevice outlasts its rival, recovers, and breaks out" {
  var pool = pool_from("msC")
  for _ in 0..3 { pool = after_tide(pool) }
  expect pool.patches[Hex(2, 0)] == Patch { ground: :crevice, crust: :coral, siege: 0 }
  expect after(6, "msC") == "ccC"
}

test "nothing crosses a ridge or open water" { expect after(9, "c^s~c^.") == "c^s~c^." }

test "bare rock is settled one patch at a time" {
  expect after(1, "s.o.") == "sso."
  expect after(2, "s.o.") == "ssS."
}

test "bare rock between two crusts goes to the winner, and between three stays bare" {
  expect after(1, "s.c") == "ssc"
  expect after(1, "s.m") == "smm"
  expect after(1, "m.c") == "mcc"
  expect after(3, "~s/~.c/m") == "~s/~.c/m"
}

test "a patch still attacks in the tide that takes it" {
  expect after(2, "scm") == "ssc"
  expect after(2, "mcs") == "css"
  expect after(2, "sc/m") == "ms/c"
}
