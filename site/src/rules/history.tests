import json
import ./hex { Hex }
import ./samples { chase_39, cradle_106, first_moves, islands_40, losing, taken_back_to, winning }

test "Undo and then Redo gives back the same game, at every tide" {
  whole = each(winning(24), losing(10), islands_40, chase_39, cradle_106)
  var record = copy whole
  for tide in reverse 0..whole.moves.size {
    before = record.replay()
    expect undo(edit record) == whole.moves[tide]
    expect record.replay() == first_moves(whole, tide).replay()
    expect redo(edit record) == whole.moves[tide]
    expect record.replay() == before
    _ = undo(edit record)
  }
}

type Step = undo | redo | try_again | reload

test "no run of steps loses a move, or changes their order" (steps: List<Step>) {
  set_time_limit(120s)
  whole = winning(3)
  var record = copy whole, tide = 3
  for step in steps {
    match step {
      :undo => {
        expect undo(edit record) == whole.moves.get(tide - 1)
        tide = max(tide - 1, 0)
      }
      :redo => {
        expect redo(edit record) == whole.moves.get(tide)
        tide = min(tide + 1, 3)
      }
      :try_again => {
        undo_all(edit record)
        tide = 0
      }
      :reload => record = json.decode<Record>(json.encode(record))
    }

    expect record == taken_back_to(whole, tide)
  }
}

test "a new move drops the waiting ones, even if it's the first of them" {
  expect with_new_move(taken_back_to(winning(12), 9), winning(12).moves[9]) == winning(10)
}

test "a damaged record is redone only as far as its first bad move" {
  var damaged = winning(4)
  damaged.moves[2].site = Hex(9, 9)
  var record = taken_back_to(damaged, each(2..=4))
  expect next_move(record) is none
  expect undo(edit record) == damaged.moves[1]
  expect redo(edit record) == damaged.moves[1]
  expect redo(edit record) is none
  expect with_new_move(record, winning(3).moves[2]) == winning(3)
}
