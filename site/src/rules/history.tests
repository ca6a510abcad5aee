import ./eight_shapes
import ./hex { Hex }
import ./nine_shapes
import ./samples { first_moves, record_of, taken_back_to }
import ./save { read_save, write_save }

test "Undo and then Redo gives back the same game, at every tide" {
  whole = each(
    eight_shapes.winning(24),
    eight_shapes.losing(10),
    eight_shapes.islands_40,
    eight_shapes.chase_39,
    nine_shapes.cradle_106,
  )
  var record = copy whole
  for tide in reverse 0..whole.moves.size {
    before = record.replay()
    expect undo(edit record) == whole.moves[tide]
    expect record.replay() == first_moves(whole, tide).replay()
    expect redo(edit record) == whole.moves[tide]
    expect record.replay() == before
    _ = undo(edit record)
  }
}

type Step = undo | redo | try_again | reload

test "no run of steps loses a move, or changes their order" (steps: List<Step>) {
  set_time_limit(120s)
  whole = eight_shapes.winning(3)
  var record = copy whole, tide = 3
  for step in steps {
    match step {
      :undo => {
        expect undo(edit record) == whole.moves.get(tide - 1)
        tide = max(tide - 1, 0)
      }
      :redo => {
        expect redo(edit record) == whole.moves.get(tide)
        tide = min(tide + 1, 3)
      }
      :try_again => {
        undo_all(edit record)
        tide = 0
      }
      :reload => record = read_save(write_save(record)) else panic("the save can't be read")
    }

    expect record == taken_back_to(whole, tide)
  }
}

test "a new move drops the waiting ones, even if it's the first of them" {
  expect with_new_move(
    taken_back_to(eight_shapes.winning(12), 9),
    eight_shapes.winning(12).moves[9],
  ) == eight_shapes.winning(10)
}

test "a damaged record is played as far as its first bad move" {
  record = record_of(:cradle, :eight_shapes, 1, [(0, 0, -1, 0), (0, 0, -1, 0), (0, 0, -2, 0)])
  expect record.replay().tides() == 1
}

test "a damaged record is redone only as far as its first bad move" {
  var damaged = eight_shapes.winning(4)
  damaged.moves[2].site = Hex(9, 9)
  var record = taken_back_to(damaged, each(2..=4))
  expect next_move(record) is none
  expect undo(edit record) == damaged.moves[1]
  expect redo(edit record) == damaged.moves[1]
  expect redo(edit record) is none
  expect with_new_move(record, eight_shapes.winning(3).moves[2]) == eight_shapes.winning(3)
}
