// The three crusts, and the circle in which they smother each other.

pub table Species | label: Str {
  sponge          | "Sponge"
  coral           | "Coral"
  sea_mat         | "Sea mat"
}

// The one species that can take a patch from this one.
pub fn Species.rival(self) -> Species {
  claim every other: Species { beats(other, self) == (other == result) }

  match self {
    :sponge => :sea_mat
    :coral => :sponge
    :sea_mat => :coral
  }
}

pub fn Species.prey(self) -> Species {
  claim beats(self, result)

  @rival().rival()
}

// The circle as SPEC.md gives it.
pub spec fn beats(winner: Species, loser: Species) -> Bool {
  (winner, loser) is (:sponge, :coral) | (:coral, :sea_mat) | (:sea_mat, :sponge)
}
