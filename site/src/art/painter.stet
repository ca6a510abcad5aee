// Puts each frame together. The scenery and the stones take thousands of strokes, so they're kept
// on canvases of their own, and only drawn again when they change.
import browser
import ../rules/pool { Pool }
import ../rules/shrimp { Corner, shrimp_in }
import ./guides { Guides, draw_held_stone, draw_open_site }
import ./layout { corner_point, scale_to_fit }
import ./shapes { Pen, fresh_pen }
import ./point { Point }
import ./scenery { draw_scenery }
import ./shrimp_art { draw_shrimp }
import ./stones { draw_stones }
import ./water { draw_sunlight, draw_weed }

// A pool, with what has been worked out and drawn for it.
type Still { pool: Pool, shrimp: Set<Corner>, layer: Pen }

pub type Painter { pub readonly size: Point, pen: Pen, scenery: Pen, current: Still }

// A painter suits one size of canvas, which is in the device's pixels.
pub fn Painter.new(canvas: HTMLCanvasElement, size: Point, pool: Pool) -> Painter {
  scenery = new_layer(size)
  draw_scenery(scenery)
  Painter { size, pen: pen_for(canvas, size), scenery, current: still_of(pool, new_layer(size)) }
}

pub fn Painter.paint(edit self, pool: Pool, guides: Guides, time: F64) {
  if pool != @current.pool {
    @current = still_of(pool, pen_for(@current.layer.canvas, @size))
  }

  stamp(@pen, @scenery)
  draw_sunlight(@pen, time)
  draw_weed(@pen, time)
  for site in guides.open_sites { draw_open_site(@pen, site) }
  stamp(@pen, @current.layer)
  if guides.held is some((site, stone)) { draw_held_stone(@pen, site, stone) }
  for corner in @current.shrimp { draw_shrimp(@pen, corner_point(corner), 1.0, time) }
}

fn still_of(pool: Pool, layer: Pen) -> Still {
  draw_stones(layer, pool)
  Still { pool, shrimp: shrimp_in(pool), layer }
}

fn new_layer(size: Point) -> Pen { pen_for(document.create_element("canvas"), size) }

fn pen_for(canvas: HTMLCanvasElement, size: Point) -> Pen {
  fresh_pen(canvas, size, scale_to_fit(size.x, size.y))
}

// Copies a layer pixel for pixel.
fn stamp(pen: Pen, layer: Pen) {
  pen.save()
  pen.reset_transform()
  pen.draw_image(layer.canvas, 0, 0)
  pen.restore()
}
