// The canvas that shows the pool.
import browser
import ./art/painter { Painter }
import ./art/point { Point }
import ./rules/game { Game }

fn size_in_pixels(canvas: HTMLCanvasElement) -> Point {
  // A denser canvas than this costs more than it shows.
  density = min(window.device_pixel_ratio, 2.0)
  Point(F64(canvas.client_width), F64(canvas.client_height)) * density
}

fn animate(canvas: HTMLCanvasElement) {
  loop {
    painter = Painter(canvas, size_in_pixels(canvas), Game(:cradle, 1).pool)
    while painter.size == size_in_pixels(canvas) {
      now = await Window.next_frame()
      painter.paint(now / 1000.0)
    }
  }
}

pub view Stage() {
  <canvas id="pool" role="img" aria-label="The pool" on.mount={await animate(element)}></canvas>
}
