// Every stone of a pool, with all that grows on it.
import browser
import ../rules/basin { laid_sites, sites, with_stone }
import ../rules/hex { Hex }
import ../rules/pool { Pool }
import ../rules/species { Species }
import ../rules/stone { Stone, places_under }
import ./crust { draw_crust, draw_survivor }
import ./layout { site_middle, site_of, stone_radius }
import ./point { Point, average }
import ./rock { draw_crevice, draw_ridge, draw_seam, draw_slab, draw_slab_side }
import ./shapes { Pen, add_box_round, fresh_pen, keep_drawn }

pub fn draw_stones(pen: Pen, pool: Pool) {
  for site in laid_sites(pool) { draw_slab_side(pen, site) }
  draw_tops(pen, pool)
}

// Turns a picture of `drawn` into one of `pool`. An aimed stone only changes a few sites, so this
// is much quicker than starting afresh.
pub fn redraw_stones(pen: Pen, drawn: Pool, pool: Pool) {
  changed = sites.filter(
    site => places_under(site).any(it => drawn.patches.get(it) != pool.patches.get(it))
  )
  near = Set.of(changed + changed.flat_map(site => site.neighbors()))
  var part = pool
  part.patches.retain((place, _) => near.has(site_of(place)))

  // This takes in a stone's side, and the crusts that join it, but no stone beyond its neighbors.
  reach = Point(100.0, 112.0)
  pen.save()
  pen.begin_path()
  for site in changed { add_box_round(pen, site_middle(site), reach) }
  pen.clip()
  pen.clear_rect(-1000, -1000, 2000, 2000)
  draw_stones(pen, part)
  pen.restore()
}

pub fn draw_tops(pen: Pen, pool: Pool) {
  laid = laid_sites(pool)
  for site in laid { draw_slab(pen, site) }
  for species in Species.all { draw_crust(pen, pool, species) }
  for site in laid { draw_seam(pen, site) }
  for place, patch in pool.patches {
    if patch.ground == :ridge { draw_ridge(pen, place) }
    if patch.ground == :crevice {
      draw_crevice(pen, place)
      if patch.crust is some(species) { draw_survivor(pen, place, species, patch.siege) }
    }
  }
}

// Keeps a few stones drawn on a small canvas of their own.
pub fn draw_small_pool(canvas: HTMLCanvasElement, pool: Pool) {
  keep_drawn(canvas, () => draw_to_fit(canvas, pool))
}

fn draw_to_fit(canvas: HTMLCanvasElement, pool: Pool) {
  middles = laid_sites(pool).map(site_middle)
  middle = average(middles) + Point(0.0, 7.0)
  reach = middles.map(it => (it - middle).length()).max() else 0.0
  pen = fresh_pen(canvas, Point(200.0, 200.0), 96.0 / (reach + stone_radius))
  pen.translate(-middle.x, -middle.y)
  draw_stones(pen, pool)
}

pub fn draw_loose_stone(canvas: HTMLCanvasElement, stone: Stone) {
  draw_small_pool(canvas, with_stone(Pool {}, Hex {}, stone))
}
