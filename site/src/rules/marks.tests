import ./game { Record }
import ./samples { chase_5, losing, winning }

// The sites that aren't plain, row by row.
fn marked(record: Record, turns: Turns = 0) -> List<(Hex, Int, Omen?)> {
  marks = marks_for(record.replay(), 0, turns)
  marks.filter_map((site, mark) => if mark == Mark {} {
    none
  } else {
    some((site, mark.gain, mark.omen))
  })
}

test "a site's gain depends on how the stone is turned" {
  expect marks_for(winning(0).replay(), 0, 0).size == 9
  expect marked(winning(0)) == [(Hex(-1, 1), 3, none), (Hex(1, 1), 4, none)]
  expect marked(winning(0), turns: 2) == [(Hex(-1, 1), 4, none), (Hex(1, 1), -3, none)]
  expect marked(winning(1)).has((Hex(-1, 1), 8, none))
}

test "there's a rescue only once there's an alarm" {
  expect marked(losing(5)).is_empty()
  expect marked(losing(6))
    == [(Hex(-1, 1), 1, none), (Hex(1, 1), 0, :rescue), (Hex(0, 2), 5, :rescue)]
}

test "a site that would raise the alarm is a danger" {
  game = chase_5.replay()
  expect game.hand[0] == :ledge and not Forecast(game, none).raises_alarm()
  expect marked(chase_5) == [(Hex(2, 0), 2, none), (Hex(0, 1), 0, :danger), (Hex(1, 1), 2, none)]
}

test "a finished game has no marks" {
  expect marks_for(each(winning(24), losing(10)).replay(), 0, 0).is_empty()
}
