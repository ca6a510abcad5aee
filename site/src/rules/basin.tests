import random
import ./shrimp { shrimp_in }
import ./species { Species }
import ./stone { Shape }
import ./tide { after_tide }

fn pool_of(stones: [(Hex, Stone)]) -> Pool {
  var pool = Pool {}
  for (site, stone) in stones { pool = with_stone(pool, site, stone) }
  pool
}

test "the basin's 37 stones fit together with no overlaps and no gaps" {
  pool = pool_of(sites.map(site => (site, Stone("......."))))
  expect sites.size == 37 and pool.patches.size == 37 * 7
  for site in sites.filter(it => it.ring() < 3) {
    for place in places_under(site) {
      expect place.neighbors().all(other => pool.patches.has(other))
    }
  }
}

test "the open sites are the empty ones beside a stone, inside the basin" {
  pool = with_stone(Pool {}, Hex(3, 0), Stone("......."))
  expect open_sites(pool) == [Hex(3, -1), Hex(2, 0), Hex(2, 1)]
  expect not is_open(pool, Hex(Int.max_value(), Int.min_value()))
}

test "the same stones grow the same way, in whatever order they were laid" {
  var rng = random.new(each(1..=10))
  var stones = List<(Hex, Stone)>()
  for site in sites {
    pattern = Shape.all[rng.below(Shape.all.size)].pattern
    stones.push((site, Stone(pattern, turns: rng.below(6), crust: Species.all.get(rng.below(4)))))
  }

  var in_rows = pool_of(stones)
  rng.shuffle(edit stones)
  var shuffled = pool_of(stones)
  for _ in 0..6 {
    in_rows = after_tide(in_rows)
    shuffled = after_tide(shuffled)
    expect in_rows == shuffled and shrimp_in(in_rows) == shrimp_in(shuffled)
  }
}
