// Pools written as text, for tests. Each row sits half a patch to the right of the one above.
//
//     s c m   sponge, coral and sea mat on a face      .  a bare face      ^  a ridge
//     S C M   the same in a crevice                    o  a bare crevice   ~  water
import ./hex { Hex }
import ./pool { Patch, Pool }

const legend: List<(Char, Patch)> = [
  ('s', Patch { ground: :face, crust: :sponge }),
  ('c', Patch { ground: :face, crust: :coral }),
  ('m', Patch { ground: :face, crust: :sea_mat }),
  ('S', Patch { ground: :crevice, crust: :sponge }),
  ('C', Patch { ground: :crevice, crust: :coral }),
  ('M', Patch { ground: :crevice, crust: :sea_mat }),
  ('.', Patch { ground: :face }),
  ('o', Patch { ground: :crevice }),
  ('^', Patch { ground: :ridge }),
]

// Rows are separated by slashes.
pub fn pool_from(sketch: Str) -> Pool {
  var pool = Pool {}, place = Hex {}
  for letter in sketch.chars {
    if legend.first_where(entry => entry.0 == letter) is some(entry) {
      pool.patches[place] = entry.1
    }

    place = if letter == '/' { Hex(0, place.r + 1) } else { Hex(place.q + 1, place.r) }
  }

  pool
}

// Writes a pool from `pool_from` back as text.
pub fn sketch_of(pool: Pool) -> Text {
  var rows = List<Text>()
  for place, patch in pool.patches {
    while rows.size <= place.r { rows.push("") }
    entry = legend.first_where(it => it.1 == Patch { ..patch, siege: 0 }) else panic("no letter")
    rows[place.r] = "{rows[place.r].pad_end(place.q, fill: '~')}{entry.0}"
  }

  rows.join("/")
}
