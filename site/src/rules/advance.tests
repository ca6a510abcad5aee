import ./sketch { pool_from }
import ./tide { after_tide }

test "an advance names the patch, its new crust and where that came from" {
  pool = pool_from("scs^m.")
  expect advances(pool, after_tide(pool)) == [
    Advance { place: Hex(1, 0), species: :sponge, sources: [Hex(2, 0), Hex(0, 0)] },
    Advance { place: Hex(5, 0), species: :sea_mat, sources: [Hex(4, 0)] },
  ]
}
