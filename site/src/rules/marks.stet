// What a stone would do at each site where it may go.
import ./basin { open_sites }
import ./forecast { Forecast }
import ./game { Game, Move, Slot }
import ./hex { Hex }
import ./stone { Turns }

// A rescue ends the alarm, and a danger raises it.
pub type Omen = rescue | danger
pub data Mark { gain: Int = 0, omen: Omen? = none }

pub fn marks_for(game: Game, slot: Slot, turns: Turns) -> Map<Hex, Mark> {
  claim every site: Hex { result.has(site) == game.allows(site) }
  claim every site, mark in result {
    agrees(mark, Forecast(game, none), Forecast(game, Move { slot, turns, site }))
  }

  var marks = Map<Hex, Mark>()
  if game.is_over() { return marks }
  idle = Forecast(game, none)
  for site in open_sites(game.pool) {
    marks[site] = mark_between(idle, Forecast(game, Move { slot, turns, site }))
  }

  marks
}

spec fn agrees(mark: Mark, idle: Forecast, aimed: Forecast) -> Bool {
  idle.shrimp_by_tide.sum() + mark.gain == aimed.shrimp_by_tide.sum()
    and (mark.omen == :rescue) == (idle.raises_alarm() and not aimed.raises_alarm())
    and (mark.omen == :danger) == (aimed.raises_alarm() and not idle.raises_alarm())
}

fn mark_between(idle: Forecast, aimed: Forecast) -> Mark {
  Mark {
    gain: aimed.shrimp_by_tide.sum() - idle.shrimp_by_tide.sum(),
    omen: omen_for(idle.raises_alarm(), aimed.raises_alarm()),
  }
}

table omen_for(alarms_without: Bool, alarms_with: Bool) -> Omen? {
  true  | false => :rescue
  false | true  => :danger
  _     | _     => none
}
