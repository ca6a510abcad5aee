// Plays the game and its plain model side by side.
import random
import ./forecast { Forecast }
import ./game { Game, Move, Record }
import ./hex { Hex }
import ./model { Cell, Model, Spot }
import ./pool { Pool }
import ./shore { Shore }
import ./species { Species }

table letter_of(species: Species) -> u8 {
  :sponge  => 's'
  :coral   => 'c'
  :sea_mat => 'm'
}

fn cells_of(pool: Pool) -> Map<Spot, Cell> {
  var cells = Map<Spot, Cell>()
  for place, patch in pool.patches {
    cells[(place.q, place.r)] = Cell {
      rock: match patch.ground {
        :face => '.'
        :crevice => 'o'
        :ridge => '^'
      },
      crust: patch.crust.map(letter_of),
      tides_attacked: patch.siege,
    }
  }

  cells
}

fn expect_the_same(game: Game, model: Model) {
  expect cells_of(game.pool) == model.cells
  for slot, shape in game.hand { expect shape.pattern == model.hand[slot] }
  expect game.shrimp_by_tide == model.shrimp_by_tide
  expect game.is_lost() == model.is_lost() and game.is_over() == model.is_over()
}

// Most of these aren't allowed, and some are outside the basin.
fn any_move(edit rng: random.Rng) -> Move {
  Move {
    slot: rng.below(3),
    turns: rng.below(6),
    site: Hex(rng.between(-4, 4), rng.between(-4, 4)),
  }
}

test "in every pool, any moves do just what they do in the model" (seed: Int) {
  set_time_limit(120s)
  for shore in Shore.all {
    var game = Game(shore, seed), model = Model(shore.name, seed)
    var record = Record { shore, seed }, rng = random.stream(seed, Int(shore))
    expect_the_same(game, model)
    while not model.is_over() {
      move = any_move(edit rng)
      site = (move.site.q, move.site.r)
      expect game.play(move) == model.allows(site)
      if not model.allows(site) { continue }
      model.lay(move.slot, move.turns, site)
      model.bring_tide()
      record.moves.push(move)
      expect_the_same(game, model)
    }

    expect_the_same(record.replay(), model)
  }
}

fn expect_it_comes_true(forecast: Forecast, take model: Model) {
  tides_so_far = model.shrimp_by_tide.size
  var pools = List<Map<Spot, Cell>>()
  while pools.size < 8 and not model.is_over() {
    model.bring_tide()
    pools.push(model.cells)
  }

  expect forecast.pools.map(cells_of) == pools
  expect forecast.raises_alarm() == (model.is_lost() and pools.size <= 4)
  expect forecast.shrimp_by_tide == model.shrimp_by_tide[tides_so_far..]
  expect forecast.doomed == Species.all.filter(species => model.cover(letter_of(species)) == 0)
  expect forecast.least_cover == "scm".bytes.map(crust => model.cover(crust)).min()
}

test "all eight tides of a forecast come true in the model, with a stone or without" {
  set_time_limit(120s)
  (shore, seed) = (each(Shore.cradle, Shore.islands, Shore.chase), each(1..=4))
  var game = Game(shore, seed), model = Model(shore.name, seed), rng = random.new(seed)
  while not model.is_over() {
    move = any_move(edit rng)
    if not game.allows(move.site) { continue }
    expect_it_comes_true(Forecast(game, none), model)
    model.lay(move.slot, move.turns, (move.site.q, move.site.r))
    expect_it_comes_true(Forecast(game, move), model)
    model.bring_tide()
    expect game.play(move)
  }
}
