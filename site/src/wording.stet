import ./rules/species { Species }

// Such as "Sponge and sea mat", to begin a sentence.
pub fn names_of(several: [Species]) -> Text {
  var names = ""
  for i, species in several {
    names += if i == 0 { "{species.label}" } else { " and {species.label.lower_ascii()}" }
  }

  names
}

expect names_of([:sea_mat]) == "Sea mat"
expect names_of([:sponge, :sea_mat]) == "Sponge and sea mat"
