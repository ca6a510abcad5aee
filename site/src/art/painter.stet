// Puts each frame together. The scenery and the stones take thousands of strokes, so they're kept
// on canvases of their own, and only drawn again when they change.
import browser
import ../rules/advance { advances }
import ../rules/basin { laid_sites, with_stone }
import ../rules/game { Game }
import ../rules/hex { Hex }
import ../rules/marks { Mark }
import ../rules/pool { Pool }
import ../rules/shrimp { Corner, all_three_meet, shrimp_ignore_order, shrimp_in }
import ../rules/stone { Stone }
import ../rules/tide { after_tide }
import ./guides { Guides, draw_outlines, draw_preview }
import ./layout { scale_to_fit, site_middle }
import ./point { Point }
import ./rock { draw_slab_shadow, draw_slab_side }
import ./scenery { draw_scenery }
import ./shapes { Pen, fresh_pen }
import ./shrimp_art { draw_shrimp, draw_shrimp_at }
import ./sites { draw_open_site }
import ./stones { draw_stones, draw_tops, redraw_stones }
import ./surge {
  clip_to_growth, crossings, draw_settling_shrimp, draw_splash, ease, growth_ends, surge_ends,
}
import ./water { draw_sunlight, draw_weed }

// A pool, with what has been worked out and drawn for it.
type Still { pool: Pool, sites: List<Hex>, shrimp: Set<Corner>, layer: Pen }
  claim every corner: Corner { @shrimp.has(corner) == all_three_meet(@pool, corner) }

// The move that leads from the previous still to the current one.
type Surge { site: Hex, stone: Stone, starts: List<Point>, began: F64 }

// A tide ahead has a still of its own, so that looking at one never starts or spoils a surge.
pub type Painter {
  pub readonly size: Point,
  pen: Pen,
  scenery: Pen,
  previous: Still,
  current: Still,
  ahead: Still,
  surge: Surge? = none,
}

// A painter suits one size of canvas, which is in the device's pixels.
pub fn Painter.new(canvas: HTMLCanvasElement, size: Point) -> Painter {
  scenery = new_layer(size)
  draw_scenery(scenery)
  previous = still_of(Pool {}, new_layer(size))
  current = still_of(Pool {}, new_layer(size))
  ahead = still_of(Pool {}, new_layer(size))
  Painter { size, pen: pen_for(canvas, size), scenery, previous, current, ahead }
}

// A browser wipes its canvases when its graphics are reset, and each pen then loses its origin.
pub fn Painter.was_wiped(self) -> Bool {
  [@pen, @scenery, @previous.layer, @current.layer, @ahead.layer].any(
    pen => pen.get_transform().is_identity
  )
}

// The time is in seconds. Without one, nothing moves.
pub fn Painter.paint(edit self, game: Game, guides: Guides, clock: F64?) {
  spec shown = guides.glimpse?.pool else game.pool

  // Every frame draws each of this pool's shrimp, and no others but those that are leaving.
  claim every corner: Corner {
    if all_three_meet(shown, corner) { draw_shrimp_at(_, corner) called }
  }

  claim before draw_shrimp_at(_, corner) { all_three_meet(shown, corner) }
  claim never uses draw_shrimp except [draw_shrimp_at, surge.draw_leaving_shrimp]

  // They're full size, except while a tide is being animated.
  claim before draw_shrimp_at(_, _, size) { size == 1.0 or Painter.paint_growth called }

  if game.pool != @current.pool { @change_to(game, clock) }
  proof shrimp_ignore_order(game.pool, @current.pool)
  if guides.glimpse is some(glimpse) and glimpse.pool != @ahead.pool {
    redraw_stones(@ahead.layer, @ahead.pool, glimpse.pool)
    @ahead = still_of(glimpse.pool, @ahead.layer)
  }

  time = clock else 0.0
  stamp(@pen, @scenery)
  draw_sunlight(@pen, time)
  draw_weed(@pen, time)
  for site in @current.sites { draw_slab_shadow(@pen, site) }
  for site in guides.open_sites {
    draw_open_site(@pen, site, guides.marks.get(site) else Mark {})
  }

  if guides.glimpse is some(glimpse) {
    proof shrimp_ignore_order(glimpse.pool, @ahead.pool)
    stamp(@pen, @ahead.layer)
    draw_outlines(@pen, guides, glimpse)
    draw_settled_shrimp(@pen, @ahead.shrimp, time)
  } else if @surge is some(move) and 0.0 <= time - move.began < surge_ends {
    @paint_growth(move, time - move.began)
    draw_preview(@pen, guides, time)
    draw_settling_shrimp(@pen, @previous.shrimp, @current.shrimp, time - move.began, time)
  } else {
    stamp(@pen, @current.layer)
    draw_preview(@pen, guides, time)
    draw_settled_shrimp(@pen, @current.shrimp, time)
  }
}

fn draw_settled_shrimp(pen: Pen, shrimp: Set<Corner>, time: F64) {
  for corner in shrimp {
    invariant every done in shrimp { _rest.has(done) or draw_shrimp_at(_, done) called }

    draw_shrimp_at(pen, corner, 1.0, time)
  }
}

fn Painter.change_to(edit self, game: Game, clock: F64?) {
  claim identical(@current.pool, game.pool)

  @surge = surge_between(@current.pool, game, clock)
  next = still_of(game.pool, pen_for(@previous.layer.canvas, @size))
  draw_stones(next.layer, next.pool)
  @previous = replace(edit @current, next)
}

// Only a move is animated. Any other change, such as a new game, shows at once.
fn surge_between(before: Pool, game: Game, clock: F64?) -> Surge? {
  (site, stone) = try game.last_laid
  if after_tide(with_stone(before, site, stone)) != game.pool { return none }
  Surge { site, stone, starts: crossings(advances(before, game.pool)), began: try clock }
}

fn Painter.paint_growth(self, move: Surge, age: F64) {
  draw_splash(@pen, site_middle(move.site), age)
  draw_slab_side(@pen, move.site)
  stamp(@pen, @previous.layer)
  draw_tops(@pen, with_stone(Pool {}, move.site, move.stone))

  @pen.save()
  clip_to_growth(@pen, move.starts, age)
  stamp(@pen, @current.layer)
  @pen.restore()

  // Whatever else has changed, such as a crevice's ring, fades in at the end.
  stamp(@pen, @current.layer, opacity: ease(age, growth_ends - 0.25, growth_ends))
}

fn still_of(pool: Pool, layer: Pen) -> Still {
  Still { pool, sites: laid_sites(pool), shrimp: shrimp_in(pool), layer }
}

fn new_layer(size: Point) -> Pen { pen_for(document.create_element("canvas"), size) }

fn pen_for(canvas: HTMLCanvasElement, size: Point) -> Pen {
  fresh_pen(canvas, size, scale_to_fit(size.x, size.y))
}

// Copies a layer pixel for pixel.
fn stamp(pen: Pen, layer: Pen, opacity: F64 = 1.0) {
  pen.save()
  pen.global_alpha = opacity
  pen.reset_transform()
  pen.draw_image(layer.canvas, 0, 0)
  pen.restore()
}
