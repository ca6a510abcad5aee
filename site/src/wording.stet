import ./rules/forecast { Forecast }
import ./rules/species { Species }

// Such as "Sponge and sea mat", to begin a sentence.
pub fn names_of(several: [Species]) -> Text {
  var names = ""
  for i, species in several {
    names += if i == 0 { "{species.label}" } else { " and {species.label.lower_ascii()}" }
  }

  names
}

expect names_of([:sea_mat]) == "Sea mat"
expect names_of([:sponge, :sea_mat]) == "Sponge and sea mat"

pub fn warning_for(forecast: Forecast) -> Text? {
  if forecast.doomed.is_empty() { return none }
  tides = forecast.shrimp_by_tide.size.with_noun("tide", "tides")
  "{names_of(forecast.doomed)} would die out in {tides}!"
}

pub table unread_message(is_game_unread: Bool, are_bests_unread: Bool) -> Str? {
  true  | true  => "Your saved game and best scores couldn't be read."
  true  | false => "Your saved game couldn't be read."
  false | true  => "Your best scores couldn't be read."
  false | false => none
}
