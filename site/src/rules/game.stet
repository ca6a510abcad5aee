// A whole game: the hand, the moves, the score and the ending.
import json { Json }
import ./basin { is_open, with_stone }
import ./deal { Deal }
import ./hex { Hex }
import ./pool { Pool }
import ./shore { Shore }
import ./shrimp { shrimp_in }
import ./species { Species }
import ./stone { Shape, Stone, Turns, is_under, places_under }
import ./tide { after_tide, changes_fairly }

pub const last_tide = 24
pub const hand_size = 3

pub type Slot = Int where 0 <= it < hand_size
pub data Move { slot: Slot, turns: Turns, site: Hex }
pub Move is Json

pub type Game {
  pub readonly pool: Pool,
  pub readonly hand: [Shape; hand_size],
  pub readonly shrimp_by_tide: List<Int> = [],
  pub readonly last_laid: (Hex, Stone)? = none,
  bag: List<Shape>,
}
  // No game goes past its 24th tide, or runs out of stones before it.
  claim @shrimp_by_tide.size <= 24 <= @bag.size
  claim every count in @shrimp_by_tide { count >= 0 }

// The deal and the seed decide the stones. Nothing else in the game is left to chance.
pub fn Game.new(shore: Shore, deal: Deal, seed: Int) -> Game {
  claim result.pool == shore.first_pool() and result.tides() == 0 and result.score() == 0
  claim result.stones() == deal.stones(seed)

  shapes = deal.stones(seed)
  Game {
    pool: shore.first_pool(),
    hand: [shapes[0], shapes[1], shapes[2]],
    bag: shapes[hand_size..],
  }
}

// Before the first move, this is every stone in the order in which it comes.
pub spec fn Game.stones(self) -> [Shape] { @hand[..] + @bag[..] }

pub fn Game.tides(self) -> Int { @shrimp_by_tide.size }

// Each shrimp is worth a point at every tide that it's there for.
pub fn Game.score(self) -> Int { @shrimp_by_tide.sum() }

spec fn Game.all_three_live(self) -> Bool {
  every species: Species {
    any _, patch in @pool.patches { patch.crust == species }
  }
}

pub fn Game.is_lost(self) -> Bool {
  claim result == not @all_three_live()

  not @pool.missing_species().is_empty()
}

pub fn Game.is_over(self) -> Bool {
  claim result == (@shrimp_by_tide.size == 24 or not @all_three_live())

  @is_lost() or @tides() >= last_tide
}

pub fn Game.is_won(self) -> Bool {
  claim result == (@shrimp_by_tide.size == 24 and @all_three_live())

  @is_over() and not @is_lost()
}

pub fn Game.allows(self, site: Hex) -> Bool { not @is_over() and is_open(@pool, site) }

pub fn Game.stone_for(self, move: Move) -> Stone {
  Stone(@hand[move.slot].pattern, turns: move.turns)
}

// The pool once this move's stone is down, and before the tide comes.
pub fn Game.pool_with(self, move: Move) -> Pool { with_stone(@pool, move.site, @stone_for(move)) }

// Lays a stone and brings one tide. Returns false if the move isn't allowed.
pub fn Game.play(edit self, move: Move) -> Bool {
  claim result == old @allows(move.site)
  claim result == (not old @is_over() and is_open(old @pool, move.site))
  claim if not result { identical(self, old self) }
  claim if result { @pool == after_tide(old @pool_with(move)) }
  claim if result {
    @shrimp_by_tide == old @shrimp_by_tide + [shrimp_in(@pool).size]
  }

  claim if result { @score() == old @score() + shrimp_in(@pool).size }
  claim every place: Hex { changes_fairly(old @pool, @pool, place) }

  // The stone that was picked is laid at the move's site, as it was turned, and no other rock
  // comes.
  spec picked = Stone((old @hand)[move.slot].pattern, turns: move.turns)
  claim if result {
    every i, place in places_under(move.site) {
      @pool.patches.get(place)?.ground == picked.patches[i].ground
    }
  }

  claim every place, _ in @pool.patches {
    (old @pool).patches.has(place) or is_under(place, move.site)
  }

  // The stone that's played is replaced by the next from the bag, and the other two stay.
  claim if result { @hand[move.slot] == old @bag[@tides()] and @bag == old @bag }
  claim every slot in 0..hand_size { slot == move.slot or @hand[slot] == (old @hand)[slot] }

  // No move ever takes away rock, or puts other rock in its place.
  claim every place, patch in old @pool.patches { @pool.patches.get(place)?.ground == patch.ground }

  if not @allows(move.site) { return false }
  @pool = after_tide(@pool_with(move))
  @last_laid = (move.site, @stone_for(move))
  @hand[move.slot] = @bag[@tides()]
  @shrimp_by_tide.push(shrimp_in(@pool).size)
  true
}
