// Plays the game and its plain model side by side.
import random
import ./deal { Deal }
import ./forecast { Forecast }
import ./game { Game, Move }
import ./glimpse { glimpse_of }
import ./hex { Hex }
import ./history { Record }
import ./marks { marks_for }
import ./model { Cell, Model, Spot }
import ./nine_shapes
import ./pool { Pool }
import ./shore { Shore }
import ./species { Species }

table letter_of(species: Species) -> u8 {
  :sponge  => 's'
  :coral   => 'c'
  :sea_mat => 'm'
}

fn cells_of(pool: Pool) -> Map<Spot, Cell> {
  var cells = Map<Spot, Cell>()
  for place, patch in pool.patches {
    cells[(place.q, place.r)] = Cell {
      rock: match patch.ground {
        :face => '.'
        :crevice => 'o'
        :ridge => '^'
      },
      crust: patch.crust.map(letter_of),
      tides_attacked: patch.siege,
    }
  }

  cells
}

fn expect_the_same(game: Game, model: Model) {
  expect cells_of(game.pool) == model.cells
  for slot, shape in game.hand { expect shape.pattern == model.hand[slot] }
  expect game.shrimp_by_tide == model.shrimp_by_tide
  expect game.is_lost() == model.is_lost() and game.is_over() == model.is_over()
}

// Most of these aren't allowed, and some are outside the basin.
fn any_move(edit rng: random.Rng) -> Move {
  Move {
    slot: rng.below(3),
    turns: rng.below(6),
    site: Hex(rng.between(-4, 4), rng.between(-4, 4)),
  }
}

test "in every pool and deal, any moves do just what they do in the model" (seed: Int) {
  set_time_limit(120s)
  deal = each(Deal.eight_shapes, Deal.nine_shapes)
  for shore in Shore.all {
    var game = Game(shore, deal, seed), model = Model(shore.name, deal.name, seed)
    var record = Record { shore, deal, seed }, rng = random.stream(seed, Int(shore))
    expect_the_same(game, model)
    while not model.is_over() {
      move = any_move(edit rng)
      site = (move.site.q, move.site.r)
      expect game.play(move) == model.allows(site)
      if not model.allows(site) { continue }
      model.lay(move.slot, move.turns, site)
      model.bring_tide()
      record.moves.push(move)
      expect_the_same(game, model)
    }

    expect_the_same(record.replay(), model)
  }
}

test "the sample game with nine shapes does just what it does in the model" {
  var model = Model("cradle", "nine_shapes", nine_shapes.cradle_106.seed)
  for move in nine_shapes.cradle_106.moves {
    model = with_laid(model, move)
    model.bring_tide()
  }

  expect_the_same(nine_shapes.cradle_106.replay(), model)
}

fn expect_it_comes_true(forecast: Forecast, take model: Model) {
  tides_so_far = model.shrimp_by_tide.size
  var pools = List<Map<Spot, Cell>>()
  while pools.size < 8 and not model.is_over() {
    model.bring_tide()
    pools.push(model.cells)
  }

  expect forecast.pools.map(cells_of) == pools
  expect forecast.raises_alarm() == (model.is_lost() and pools.size <= 4)
  expect forecast.shrimp_by_tide == model.shrimp_by_tide[tides_so_far..]
  expect forecast.doomed == Species.all.filter(species => model.cover(letter_of(species)) == 0)
  expect forecast.least_cover == "scm".bytes.map(crust => model.cover(crust)).min()
}

// Plays four games in each pool with each deal, and calls `check` before each move.
fn at_each_random_move(check: fn(Game, Move, Model)) {
  (shore, seed) = (each(Shore.cradle, Shore.islands, Shore.chase), each(1..=4))
  deal = each(Deal.eight_shapes, Deal.nine_shapes)
  var game = Game(shore, deal, seed), model = Model(shore.name, deal.name, seed)
  var rng = random.new(seed)
  while not model.is_over() {
    move = any_move(edit rng)
    if not game.allows(move.site) { continue }
    check(game, move, model)
    model = with_laid(model, move)
    model.bring_tide()
    expect game.play(move)
  }
}

fn with_laid(take model: Model, move: Move) -> Model {
  model.lay(move.slot, move.turns, (move.site.q, move.site.r))
  model
}

test "all eight tides of a forecast come true in the model, with a stone or without" {
  set_time_limit(120s)
  at_each_random_move((game, move, model) => {
    expect_it_comes_true(Forecast(game, none), model)
    expect_it_comes_true(Forecast(game, move), with_laid(model, move))
  })
}

fn expect_the_same_glimpses(game: Game, move: Move, take without: Model) {
  var with_stone = with_laid(without, move)
  for wanted in 1..=8 {
    if not with_stone.is_over() {
      with_stone.bring_tide()
      without.bring_tide()
    }

    glimpse = glimpse_of(game, Forecast(game, move), wanted) else panic("there's no glimpse")
    changed =
      without.cells.keys().filter(it => without.cells[it].crust != with_stone.cells[it].crust)
    expect game.tides() + glimpse.tides_ahead == with_stone.shrimp_by_tide.size
    expect cells_of(glimpse.pool) == with_stone.cells
    expect glimpse.changed.map(it => (it.q, it.r)).sorted() == changed.sorted()
  }
}

test "every glimpse has the model's pool, and its changed patches" {
  set_time_limit(120s)
  at_each_random_move((game, move, model) => expect_the_same_glimpses(game, move, model))
}

// The total of shrimp so far and in the next eight tides, and whether a crust dies within four.
fn prospects(take model: Model) -> (Int, Bool) {
  var alarms = false
  for tide in 1..=8 {
    if not model.is_over() { model.bring_tide() }
    if tide == 4 { alarms = model.is_lost() }
  }

  (model.shrimp_by_tide.sum(), alarms)
}

test "every site has the marks that the model gives it" {
  set_time_limit(120s)
  at_each_random_move((game, move, model) => {
    (idle_total, idle_alarms) = prospects(model)
    marks = marks_for(game, move.slot, move.turns)
    expect marks.has(move.site)
    for site, mark in marks {
      (total, alarms) = prospects(with_laid(model, Move { ..move, site }))
      expect model.allows((site.q, site.r)) and mark.gain == total - idle_total
      expect (mark.omen == :rescue) == (idle_alarms and not alarms)
      expect (mark.omen == :danger) == (alarms and not idle_alarms)
    }
  })
}
