import ./sketch { pool_from }

fn shrimp_count(sketch: Str) -> Int { shrimp_in(pool_from(sketch)).size }

test "a shrimp settles where three species meet, whichever way the corner points" {
  expect shrimp_in(pool_from("sc/m")).keys() == [Corner { place: Hex(0, 0), is_right: true }]
  expect shrimp_in(pool_from("~s/cM")).keys() == [Corner { place: Hex(1, 0), is_right: false }]
}

test "two species aren't enough, and nor are three in a row" {
  expect shrimp_count(each("", "sc/s", "sc/.", "sc/^", "sc", "scm", "sc/~m")) == 0
}

test "one patch can have a shrimp at each of its six corners" {
  expect shrimp_count("~cm/msc/cm") == 6
}
