// The whole game again, written plainly from README.md. It imports none of the game's code, and has
// its own copy of every stone and every number.
//
// A saved game is only its moves, so this is also the record of what those moves mean. If the game
// stops agreeing with it, then games that people have in progress have changed.
import random

pub type Spot = (Int, Int)

// The rock is `.`, `o` or `^`, and a crust is `s`, `c` or `m`, as in sketch.tests.
pub data Cell { rock: u8, crust: u8? = none, tides_attacked: Int = 0 }

pub data Model {
  cells: Map<Spot, Cell> = Map(),
  hand: List<Text> = [],
  bag: List<Text> = [],
  shrimp_by_tide: List<Int> = [],
}

const clockwise = [(1, 0), (0, 1), (-1, 1), (-1, 0), (0, -1), (1, -1)]

const older_patterns: List<Text> = [
  ".......", ".o.....", ".o..o..", "^^..^..", ".^^.^^.", ".^o^...", "^......", ".^^.o..",
]

// Three crevices, on every other patch of the rim, starting where the Nook has its own.
const triplets = ".o.o.o."

fn patterns_in(deal: Str) -> List<Text> {
  match deal {
    "eight_shapes" => older_patterns
    "nine_shapes" => older_patterns + [triplets]
    else => panic("the model has no such deal")
  }
}

// The sites and patterns of sponge's stone, coral's and sea mat's.
fn first_stones(shore: Str) -> [(Spot, Str); 3] {
  match shore {
    "cradle" => [((0, 0), "....o^."), ((1, 0), ".^...^o"), ((0, 1), "...^.o.")]
    "islands" => [((1, 0), ".^...o."), ((-1, 1), "...^..o"), ((0, -1), "..o..^.")]
    "chase" => [((-1, 0), ".^...o."), ((0, -1), "...^..o"), ((1, -1), "..o..^.")]
    else => panic("the model has no such pool")
  }
}

pub fn Model.new(shore: Str, deal: Str, seed: Int) -> Model {
  var model = Model {}, rng = random.new(seed)
  for i, (site, pattern) in first_stones(shore) { model.put(site, pattern, 0, "scm"[i]) }
  patterns = patterns_in(deal)
  for _ in 0..4 { model.bag += rng.sample(patterns, patterns.size) }
  for _ in 0..3 { model.hand.push(model.bag.remove(0)) }
  model
}

fn around(spot: Spot) -> List<Spot> { clockwise.map(((q, r)) => (spot.0 + q, spot.1 + r)) }
fn middle_of(site: Spot) -> Spot { (2 * site.0 - site.1, site.0 + 3 * site.1) }

fn Model.put(edit self, site: Spot, pattern: Str, turns: Int, crust: u8?) {
  for i, rock in pattern.bytes {
    spot = if i == 0 { middle_of(site) } else { around(middle_of(site))[(i - 1 + turns) % 6] }
    @cells[spot] = Cell { rock, crust: if rock == '^' { none } else { crust } }
  }
}

pub fn Model.cover(self, crust: u8) -> Int { @cells.count((_, cell) => cell.crust == crust) }
pub fn Model.is_lost(self) -> Bool { "scm".bytes.any(crust => @cover(crust) == 0) }
pub fn Model.is_over(self) -> Bool { @is_lost() or @shrimp_by_tide.size == 24 }

pub fn Model.allows(self, site: Spot) -> Bool {
  [site.0, site.1, site.0 + site.1].all(steps => steps.abs() <= 3)
    and not @cells.has(middle_of(site))
    and around(site).any(other => @cells.has(middle_of(other)))
    and not @is_over()
}

pub fn Model.lay(edit self, slot: Int, turns: Int, site: Spot) {
  pattern = replace(edit @hand[slot], @bag.remove(0))
  @put(site, pattern, turns, none)
}

pub fn Model.bring_tide(edit self) {
  var next = Map<Spot, Cell>()
  for spot, cell in @cells { next[spot] = next_cell(cell, @crusts_at(around(spot))) }
  @cells = next
  @shrimp_by_tide.push(@shrimp_count())
}

fn Model.crusts_at(self, spots: [Spot]) -> List<u8> {
  spots.filter_map(spot => (try @cells.get(spot)).crust)
}

fn next_cell(cell: Cell, touching: [u8]) -> Cell {
  rock = cell.rock
  if rock == '^' { return cell }
  crust = cell.crust else return Cell {
    rock,
    crust: winner(touching.has('s'), touching.has('c'), touching.has('m')),
  }

  rival: u8 = if crust == 'c' { 's' } else if crust == 'm' { 'c' } else { 'm' }
  sides = touching.count(other => other == rival)
  tides = if sides == 0 { 0 } else { cell.tides_attacked + 1 }
  falls = if rock == 'o' { tides == 5 } else { sides >= 2 or tides == 2 }
  if falls { Cell { rock, crust: rival } } else { Cell { rock, crust, tides_attacked: tides } }
}

table winner(has_sponge: Bool, has_coral: Bool, has_sea_mat: Bool) -> u8? {
  true  | _     | false => 's'
  false | true  | _     => 'c'
  _     | false | true  => 'm'
  _     | _     | _     => none
}

// This looks at all six corners of every patch, so it sees each shrimp three times.
fn Model.shrimp_count(self) -> Int {
  var sightings = 0
  for spot, _ in @cells {
    rim = around(spot)
    for i in 0..6 {
      if @crusts_at([spot, rim[i], rim[(i + 1) % 6]]).sorted() == "cms".bytes { sightings += 1 }
    }
  }

  sightings / 3
}
