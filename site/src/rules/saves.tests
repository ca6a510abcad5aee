// A saved game is only its moves, so whatever changes one of these answers also changes the games
// that people have in progress. They're written out, since the model shares the game's shuffler.
import ./earlier_saves { saved_before_hiding, saved_before_redo, saved_before_triplets }
import ./eight_shapes
import ./game { Game }
import ./history { Record }
import ./nine_shapes
import ./samples { first_moves, taken_back_to }
import ./save { read_save }
import ./species { Species }

fn covers(game: Game) -> List<Int> { Species.all.map(species => game.pool.cover(species)) }

test "a save's text is read as the same pool, seed and moves" {
  cradle = `{"shore":"cradle","seed":20879,"moves":[{"slot":0,"turns":3,"site":{"q":1,"r":1}}]}`
  expect read_save(cradle) == first_moves(eight_shapes.cradle_79, 1)
  islands = `{"shore":"islands","seed":20878,"moves":[{"slot":2,"turns":1,"site":{"q":-2,"r":2}}]}`
  expect read_save(islands) == first_moves(eight_shapes.islands_40, 1)
  chase = `{"shore":"chase","seed":987654321,"moves":[{"slot":0,"turns":2,"site":{"q":1,"r":-2}}]}`
  expect read_save(chase) == first_moves(eight_shapes.chase_39, 1)
}

test "a save's waiting moves are read in the order in which they'd be redone" {
  first = `{"slot":0,"turns":3,"site":{"q":1,"r":1}}`
  second = `{"slot":2,"turns":2,"site":{"q":2,"r":0}}`
  text = `{"shore":"cradle","seed":20879,"moves":[],"waiting":[` + "{first},{second}]}"
  expect read_save(text) == taken_back_to(first_moves(eight_shapes.cradle_79, 2), 0)
}

test "a save's hidden moves are read as those that are played and those that are waiting" {
  first = `{"slot":0,"turns":1,"site":{"q":1,"r":1}}`
  second = `{"slot":0,"turns":0,"site":{"q":-1,"r":1}}`
  text = `{"shore":"cradle","seed":20878,"moves":[],"waiting":[],"deal":"nine_shapes",`
    + `"hidden":{"moves":[`
    + first
    + `],"waiting":[`
    + second
    + "]}}"
  expect read_save(text) == taken_back_to(first_moves(nine_shapes.cradle_106, 2), 1)
}

test "any game that an earlier version saved is read as it was" (record: Record) {
  expect read_save(saved_before_hiding(record)) == record
  of_eight = Record { ..record, deal: :eight_shapes }
  expect read_save(saved_before_triplets(of_eight)) == of_eight
  none_waiting = Record { ..of_eight, waiting: [] }
  expect read_save(saved_before_redo(none_waiting)) == none_waiting
}

test "a game that was saved in the Cradle still plays out the same" {
  game = eight_shapes.cradle_79.replay()
  expect game.shrimp_by_tide
    == [1, 1, 3, 1, 4, 2, 4, 4, 5, 3, 5, 4, 6, 6, 4, 2, 2, 5, 3, 1, 3, 2, 3, 5]
  expect game.is_won() and covers(game) == [42, 42, 25]
}

test "a game that was saved in Three Islands still plays out the same" {
  game = eight_shapes.islands_40.replay()
  expect game.shrimp_by_tide
    == [0, 0, 0, 0, 0, 0, 0, 0, 0, 1, 1, 2, 1, 5, 0, 1, 0, 4, 2, 4, 6, 5, 3, 5]
  expect game.is_won() and covers(game) == [57, 45, 47]
}

test "a game that was saved in the Chase still plays out the same" {
  game = eight_shapes.chase_39.replay()
  expect game.shrimp_by_tide
    == [0, 0, 0, 0, 0, 0, 0, 0, 0, 0, 0, 0, 0, 2, 2, 2, 2, 2, 2, 4, 2, 8, 6, 7]
  expect game.is_won() and covers(game) == [56, 30, 51]
}

test "a game that was won without a shrimp still is" {
  game = eight_shapes.islands_0.replay()
  expect game.is_won() and game.score() == 0 and covers(game) == [75, 51, 6]
}

// The names of a save's stones, as its waiting moves bring them into the hand.
fn rounds_dealt(text: Str, round_size: Size) -> List<Text> {
  record = read_save(text) else panic("the save can't be read")
  var game = record.replay()
  var dealt = game.hand.map(shape => shape.label)
  for move in record.waiting {
    expect game.play(move)
    dealt.push(game.hand[move.slot].label)
  }

  dealt.chunks(round_size).map(round => round.join(" "))
}

test "a game that was saved with eight shapes is still dealt the same stones, to the last" {
  text = saved_before_triplets(taken_back_to(eight_shapes.islands_40, 0))
  expect rounds_dealt(text, 8) == [
    "Ledge Cove Slab Wall Twins Nook Knuckle Neck",
    "Wall Cove Neck Knuckle Slab Nook Twins Ledge",
    "Nook Ledge Twins Slab Knuckle Wall Neck Cove",
    "Slab Twins Nook",
  ]
}

test "a game that was saved with nine shapes is still dealt the same stones, to the last" {
  text = saved_before_hiding(taken_back_to(nine_shapes.cradle_106, 0))
  expect rounds_dealt(text, 9) == [
    "Triplets Knuckle Slab Wall Twins Cove Nook Ledge Neck",
    "Cove Neck Ledge Knuckle Nook Slab Twins Wall Triplets",
    "Slab Ledge Knuckle Nook Twins Triplets Neck Wall Cove",
  ]
}

test "a game that was saved with nine shapes still plays out the same" {
  game = nine_shapes.cradle_106.replay()
  expect game.shrimp_by_tide
    == [1, 1, 3, 3, 7, 4, 2, 4, 4, 3, 3, 2, 1, 7, 7, 7, 5, 3, 5, 9, 8, 8, 3, 6]
  expect game.is_won() and covers(game) == [46, 62, 33]
}
