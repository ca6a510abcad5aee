// The three pools that a game can begin in, from gentle to hard.
import json { Json }
import ./basin { with_stone }
import ./hex { Hex }
import ./pool { Pool }
import ./species { Species }
import ./stone { Stone }

pub table Shore | label: Str      | description: Str {
  cradle        | "The Cradle"    | "All three already meet. Keep the spiral turning, and start more."
  islands       | "Three Islands" | "Each crust starts alone. You choose where they first meet."
  chase         | "The Chase"     | "Sponge is at coral's heels, and sea mat is cornered. Build it a way out."
}

pub Shore is Json

table first_stone(shore: Shore, species: Species) -> (Hex, Str) {
  :cradle  | :sponge  => (Hex(0, 0), "....o^.")
  :cradle  | :coral   => (Hex(1, 0), ".^...^o")
  :cradle  | :sea_mat => (Hex(0, 1), "...^.o.")
  :islands | :sponge  => (Hex(1, 0), ".^...o.")
  :islands | :coral   => (Hex(-1, 1), "...^..o")
  :islands | :sea_mat => (Hex(0, -1), "..o..^.")
  :chase   | :sponge  => (Hex(-1, 0), ".^...o.")
  :chase   | :coral   => (Hex(0, -1), "...^..o")
  :chase   | :sea_mat => (Hex(1, -1), "..o..^.")
}

pub fn Shore.first_pool(self) -> Pool {
  var pool = Pool {}
  for species in Species.all {
    (site, pattern) = first_stone(self, species)
    pool = with_stone(pool, site, Stone(pattern, crust: species))
  }

  pool
}
