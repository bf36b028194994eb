// The canvas that the stall is shown on, and the loop that keeps it moving.
import browser

import ./fabric { Fabric }
import ./market
import ./picture { Picture }
import ./stage

const most_zoom = 2.0

pub view Scene() {
  <div class="scene">
    <canvas
      class="cloth"
      key={market.seed}
      role="img"
      aria-label="A market stall, with a bolt of cloth at the edge of its counter"
      on.mount={await animate(element)}
    ></canvas>
  </div>
}

fn animate(canvas: HTMLCanvasElement) {
  pen = canvas.get_context("2d") else return
  fabrics = market.designs.map(print => Fabric(print))
  var last_frame = await Window.next_frame(), is_stale = true
  loop {
    if fit(canvas) or is_stale {
      Picture { pen, zoom: zoom_of(canvas), fabrics }.paint(market.trader.stall)
    }

    now = await Window.next_frame()
    is_stale = not market.trader.is_at_rest
    market.advance(now - last_frame)
    last_frame = now
  }
}

// Gives a canvas a pixel for each of the screen's. Returns true if that has wiped it.
fn fit(canvas: HTMLCanvasElement) -> Bool {
  width = min(F64(canvas.client_width) * window.device_pixel_ratio, most_zoom * stage.width)
    .to_int_clamped(1, 4096)
  if width == canvas.width { return false }
  canvas.width = width
  canvas.height = (zoom_of(canvas) * stage.height).to_int_clamped(1, 4096)
  true
}

fn zoom_of(canvas: HTMLCanvasElement) -> F64 { F64(canvas.width) / stage.width }
