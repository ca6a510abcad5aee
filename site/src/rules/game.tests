import random
import ./basin { open_sites }
import ./history { Record }

fn move_to(q: Int, r: Int, slot: Slot = 0) -> Move { Move { slot, turns: 0, site: Hex(q, r) } }

test "every pool begins with all three alive" {
  game = Game(each(Shore.cradle, Shore.islands, Shore.chase), :nine_shapes, 1)
  expect not game.is_over() and game.score() == 0 and game.pool.patches.size == 21
}

test "a stone can't go on another, in open water or outside the basin" {
  var game = Game(:cradle, :nine_shapes, 1)
  expect not game.play(each(move_to(0, 0), move_to(-2, 0), move_to(4, 0)))
  expect game == Game(:cradle, :nine_shapes, 1)
}

test "a stone that's played is replaced, and the other two stay" {
  var game = Game(:cradle, :nine_shapes, 1)
  shapes = Deal.nine_shapes.stones(1)
  expect game.play(move_to(-1, 0, slot: 1)) and game.play(move_to(-2, 0, slot: 2))
  expect game.hand == [shapes[0], shapes[3], shapes[4]]
}

test "README.md's first move scores one point, whichever stone the day brings" {
  var shapes = Set<Shape>()
  for day in 20800..20900 {
    var game = Game(:cradle, :nine_shapes, day)
    shapes.add(game.hand[0])
    expect game.play(move_to(-1, 0)) and game.score() == 1 and not game.is_over()
  }

  expect shapes.size == 9
}

test "any game ends by its last tide, and always has a move until then" (
  shore: Shore,
  deal: Deal,
  seed: Int,
) {
  var game = Game(shore, deal, seed), record = Record { shore, deal, seed }
  var rng = random.new(seed), score = 0
  while not game.is_over() {
    site = rng.choice(open_sites(game.pool)) else panic("there's nowhere to go")
    move = Move { slot: rng.below(3), turns: rng.below(6), site }
    expect game.play(move)
    record.moves.push(move)
    score += shrimp_in(game.pool).size
  }

  expect game.tides() == 24 or (game.tides() < 24 and game.is_lost())
  expect game.score() == score and record.replay() == game
  expect open_sites(game.pool).all(site => not game.allows(site))
}
