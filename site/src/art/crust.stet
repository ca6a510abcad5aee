// The living crusts. Each has a texture of its own, so that color isn't the only way to tell them
// apart.
import browser
import math { tau }
import ../rules/hex { Hex }
import ../rules/pool { Pool }
import ../rules/species { Species }
import ../rules/tide { crevice_tides }
import ./layout { patch_middle, patch_outline }
import ./shapes {
  Pen, add_circle, add_line, add_polygon, fill, fill_circle, fill_polygon, golden_angle, lump,
  stroke,
}
import ./point { Point }

pub data Colors { body: Literal, light: Literal, dark: Literal }

pub table colors_of(species: Species) -> Colors {
  :sponge  => Colors { body: "#f6bb3c", light: "#ffe391", dark: "#a8620f" }
  :coral   => Colors { body: "#ec5a72", light: "#ffb9bd", dark: "#962448" }
  :sea_mat => Colors { body: "#35b89c", light: "#a5f0d6", dark: "#0f6b63" }
}

// All of a species' patches are filled as one shape, so that touching ones grow together.
pub fn draw_crust(pen: Pen, pool: Pool, species: Species) {
  places = pool.patches.keys().filter(place => pool.crust_at(place) == species)
  colors = colors_of(species)
  pen.begin_path()
  for place in places { add_body(pen, pool, place, 2.0) }
  fill(pen, colors.dark)
  pen.begin_path()
  for place in places { add_body(pen, pool, place, 0.0) }
  fill(pen, colors.body)

  for place in places {
    draw_mound(pen, place)
    match species {
      :sponge => draw_pores(pen, patch_middle(place), colors)
      :coral => draw_polyps(pen, patch_middle(place), colors)
      :sea_mat => draw_lace(pen, patch_middle(place), colors)
    }
  }
}

// A patch reaches right up to its own kind. Elsewhere it stops short, in a frill of lobes.
fn add_body(pen: Pen, pool: Pool, place: Hex, swell: F64) {
  middle = patch_middle(place)
  outline = patch_outline(place)
  is_joined = place.neighbors().map(other => pool.crust_at(other) == pool.crust_at(place))
  body = List.filled_by(6, i => match (is_joined[i], is_joined[(i + 1) % 6]) {
    (true, true) => outline[i]
    (true, false) => outline[i].toward(outline[(i + 5) % 6], 0.28)
    (false, true) => outline[i].toward(outline[(i + 1) % 6], 0.28)
    (false, false) => outline[i].toward(middle, 0.35)
  })

  add_polygon(pen, body)
  for side in 0..6 {
    if is_joined[side] { continue }
    for step in 0..3 {
      lobe = body[(side + 5) % 6].toward(body[side], (F64(step) + 0.3) / 3.0)
      add_circle(pen, lobe, 5.0 + 3.5 * middle.noise(side * 3 + step) + swell)
    }
  }
}

// Each patch is a low mound, so that patches can be counted within a colony.
fn draw_mound(pen: Pen, place: Hex) {
  middle = patch_middle(place)
  mound = patch_outline(place).map(it => it.toward(middle, 0.1))
  fill_polygon(pen, mound, "rgb(255 255 235 / {0.07 + 0.1 * middle.noise(0)})", rounding: 0.5)
  stroke(pen, "rgb(60 20 20 / 0.08)", 2.0)
}

// Spots that are spread evenly over a patch.
fn spots(middle: Point, count: Int) -> List<Point> {
  List.filled_by(count, i => {
    reach = 20.0 * ((F64(i) + 0.4) / F64(count)).sqrt()
    middle + Point.polar(F64(i) * golden_angle + middle.noise(0) * tau, reach)
  })
}

fn draw_pores(pen: Pen, middle: Point, colors: Colors) {
  for i, spot in spots(middle, 8) {
    radius = if i < 3 { 2.4 + 2.2 * spot.noise(0) } else { 1.0 + spot.noise(0) }
    fill_circle(pen, spot - Point(0.5, 0.7), radius * 1.7, colors.light)
    fill_circle(pen, spot, radius, colors.dark)
  }
}

fn draw_polyps(pen: Pen, middle: Point, colors: Colors) {
  for spot in spots(middle, 5) {
    reach = 3.8 + 2.8 * spot.noise(0)
    pen.begin_path()
    for arm in 0..8 {
      add_line(pen, spot, spot + Point.polar(F64(arm) * tau / 8.0 + spot.x, reach))
    }

    stroke(pen, colors.light, 1.6)
    fill_circle(pen, spot, 1.7, colors.dark)
  }
}

fn draw_lace(pen: Pen, middle: Point, colors: Colors) {
  pen.begin_path()
  for spot in spots(middle, 15) {
    along = Point.polar((spot - middle).angle(), 4.0)
    across = Point(-along.y, along.x) * 0.68
    cell = [along + across, across - along, -along - across, along - across]
    add_polygon(pen, cell.map(it => spot + it), rounding: 0.4)
  }

  fill(pen, "#239a86")
  stroke(pen, colors.light, 1.0)
}

// What lives in a crevice.
pub fn draw_survivor(pen: Pen, place: Hex, species: Species, siege: Int) {
  middle = patch_middle(place)
  colors = colors_of(species)
  for bud in lump(middle + Point(0.0, 1.0), 4.5, sides: 3) {
    fill_circle(pen, bud, 4.6, colors.body)
    fill_circle(pen, bud, 1.6, colors.light)
  }

  draw_siege_ring(pen, place, species, siege)
}

// Under siege, a crevice has a ring with a bright piece for each tide that's left until it falls.
pub fn draw_siege_ring(pen: Pen, place: Hex, species: Species, siege: Int) {
  if siege == 0 { return }
  middle = patch_middle(place)
  piece = tau / F64(crevice_tides)
  for i in 0..crevice_tides {
    start = F64(i) * piece - tau / 4.0
    pen.begin_path()
    pen.arc(middle.x, middle.y, 18, start + 0.2, start + piece - 0.2)
    stroke(pen, "#0c1119", 6.0)
    if i >= siege { stroke(pen, colors_of(species).light, 3.0) }
  }
}
