// The canvas that shows the pool.
import browser
import ./aiming
import ./art/guides { Guides }
import ./art/layout { point_under, site_at }
import ./art/painter { Painter }
import ./art/point { Point }
import ./hand
import ./looking_ahead
import ./notices { Notices }
import ./rules/basin { open_sites }
import ./rules/hex { Hex }
import ./session
import ./site_marks
import ./time_lapse

live guides = Guides {
  open_sites: if session.game.is_over() { [] } else { open_sites(session.game.pool) },
  marks: site_marks.shown,
  aimed: aiming.aimed_move.map(move => (move.site, session.game.stone_for(move))),
  forecast: aiming.forecast,
  glimpse: looking_ahead.glimpse,
}

fn size_in_pixels(canvas: HTMLCanvasElement) -> Point {
  // A denser canvas than this costs more than it shows.
  density = min(window.device_pixel_ratio, 2.0)
  Point(F64(canvas.client_width), F64(canvas.client_height)) * density
}

fn animate(canvas: HTMLCanvasElement) {
  var painter = Painter(canvas, size_in_pixels(canvas))
  loop {
    now = await Window.next_frame()
    size = size_in_pixels(canvas)
    if painter.size != size or painter.was_wiped() { painter = Painter(canvas, size) }
    is_calm = Window.matches_media("(prefers-reduced-motion: reduce)")
    painter.paint(time_lapse.shown, @guides, if is_calm { none } else { some(now / 1000.0) })
  }
}

fn site_under(event: PointerEvent) -> Hex? {
  site_at(point_under(Point(event.x, event.y), event.width, event.height))
}

fn follow(event: PointerEvent) {
  claim if event.touch or event.pen { aiming.hover never called } else { aiming.hover called }

  if not event.touch and not event.pen { aiming.hover(site_under(event)) }
}

// A click that no pointer made, as a screen reader's may be, has no real position. Its count is
// 0, or missing altogether in a plain Event.
fn click(event: PointerEvent) {
  claim if event.click_count > 0 { aiming.press called } else { session.lay called }

  if event.click_count > 0 { aiming.press(site_under(event)) } else { session.lay() }
}

// A key may still be down from pressing Hint, which gives the pool the focus.
fn lay_by_key(event: KeyEvent) {
  if not event.repeat { session.lay() }
}

pub view Stage() {
  <div class="stage" class.ahead={looking_ahead.shown_ahead > 0}>
    <canvas
      id="pool"
      class.aiming={aiming.aimed_move is not none}
      role="button"
      tabindex="0"
      aria-label="The pool. Aim with the arrow keys, and press to lay the stone."
      on.mount={await animate(element)}
      on.pointerdown={follow(event)}
      on.pointermove={follow(event)}
      on.pointerleave={aiming.stop_hovering()}
      on.click={click(event)}
      on.keydown.enter={lay_by_key(event)}
      on.keydown.space.prevent={lay_by_key(event)}
      on.contextmenu.prevent={hand.turn(1)}
    ></canvas>
    <Notices/>
    <ShownTide/>
    if aiming.is_pinned {
      <button class="primary confirm" on.click={session.lay()}>"Lay stone"</button>
    }
  </div>
}

// It's there even for now, unseen, so that a screen reader hears each change.
view ShownTide() {
  live ahead = looking_ahead.shown_ahead

  <p id="shown-tide" role="status" class.sr-only={@ahead == 0}>
    if @ahead == 0 {
      "Showing now"
    } else {
      "Looking ahead to tide {session.game.tides() + @ahead}"
    }
  </p>
}
