import browser
import ./art/layout { scale_to_fit }
import ./art/pen { fresh_pen }
import ./art/point { Point }
import ./art/stones { draw_stones }
import ./rules/game { Game }

fn paint(canvas: HTMLCanvasElement) {
  size = Point(F64(canvas.client_width), F64(canvas.client_height)) * window.device_pixel_ratio
  pen = fresh_pen(canvas, size, scale_to_fit(size.x, size.y))
  pool = Game(:cradle, 1).pool
  draw_stones(pen, pool)
}

view Page() {
  <main class="dark">
    <canvas id="pool" role="img" aria-label="The pool" on.mount={paint(element)}></canvas>
  </main>
}
