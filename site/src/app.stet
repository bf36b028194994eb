import browser

import ./fabric { Fabric }
import ./picture { Picture }
import ./prints
import ./stall { Stall }

fn animate(canvas: HTMLCanvasElement) {
  pen = canvas.get_context("2d") else return
  fabrics = prints.from_seed(4).map(print => Fabric(print))
  var shown = Stall()
  shown.feed = 0.6
  loop {
    _ = await Window.next_frame()
    for _ in 0..8 { shown.step() }
    if not shown.is_attached() { shown.feed = none }
    Picture { pen, zoom: 1.0, fabrics }.paint(shown)
  }
}

view Page() {
  <canvas
    class="cloth"
    width="1280"
    height="680"
    role="img"
    aria-label="A bolt of cloth"
    on.mount={await animate(element)}
  ></canvas>
}
