import ./eight_shapes
import ./history { Record }

// The sites that aren't plain, row by row.
fn marked(record: Record, turns: Turns = 0, slot: Slot = 0) -> List<(Hex, Int, Omen?)> {
  marks = marks_for(record.replay(), slot, turns)
  marks.filter_map((site, mark) => if mark == Mark {} {
    none
  } else {
    some((site, mark.gain, mark.omen))
  })
}

test "a site's gain depends on how the stone is turned" {
  expect marks_for(eight_shapes.unplayed.replay(), 0, 0).size == 9
  expect marked(eight_shapes.unplayed) == [(Hex(-1, 1), 3, none), (Hex(1, 1), 4, none)]
  expect marked(eight_shapes.unplayed, turns: 2) == [(Hex(-1, 1), 4, none), (Hex(1, 1), -3, none)]
  expect marked(eight_shapes.winning(1)).has((Hex(-1, 1), 8, none))
}

test "the Triplets have the same marks in any slot, and again after two turns" {
  (day, slot) = each((20878, 0), (20886, 1), (20882, 2))
  record = Record.for_new_game(:cradle, day)
  turns = each(0, 2, 4)
  expect record.replay().hand[slot] == :triplets
  expect marked(record, turns: turns, slot: slot) == [
    (Hex(0, -1), 2, none), (Hex(1, -1), 5, none), (Hex(-1, 1), 7, none), (Hex(1, 1), 10, none),
    (Hex(0, 2), 1, none),
  ]
  expect marked(record, turns: turns + 1, slot: slot) == [
    (Hex(1, -1), 1, none), (Hex(-1, 1), 8, none), (Hex(1, 1), -2, none), (Hex(-1, 2), -1, none),
    (Hex(0, 2), 1, none),
  ]
}

test "there's a rescue only once there's an alarm" {
  expect marked(eight_shapes.losing(5)).is_empty()
  expect marked(eight_shapes.losing(6))
    == [(Hex(-1, 1), 1, none), (Hex(1, 1), 0, :rescue), (Hex(0, 2), 5, :rescue)]
}

test "a site that would raise the alarm is a danger" {
  game = eight_shapes.chase_5.replay()
  expect game.hand[0] == :ledge and not Forecast(game, none).raises_alarm()
  expect marked(eight_shapes.chase_5)
    == [(Hex(2, 0), 2, none), (Hex(0, 1), 0, :danger), (Hex(1, 1), 2, none)]
}

test "a finished game has no marks" {
  expect marks_for(each(eight_shapes.winning(24), eight_shapes.losing(10)).replay(), 0, 0)
    .is_empty()
}
