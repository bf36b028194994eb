// The canvas that the stall is shown on, and the loop that keeps it moving.
import browser

import ./backdrop
import ./brush { Pen }
import ./buyers { Buyers }
import ./caption { Caption }
import ./fabric { Fabric }
import ./market
import ./picking
import ./picture { Picture }
import ./placement { Landmark }
import ./stage
import ./vector { Vector }

const most_zoom = 2.0

// This is none until the cloth's canvas is on the page.
var cloth_pen: Pen? = none

pub view Scene() {
  var is_over_cloth = false

  fn follow(event: PointerEvent) {
    market.drag(event.id, place_of(event))
    if not market.is_holding {
      @is_over_cloth = picking.pick(market.seller.stall, place_of(event)) is not none
    }
  }

  <div class="scene" id={Landmark.picture.id}>
    <canvas class="backdrop" aria-hidden="true" on.mount={await keep_backdrop(element)}></canvas>
    <Buyers/>
    <canvas
      class="cloth"
      role="img"
      aria-label="A market stall, with a bolt of cloth at the edge of its counter"
      class.can-grab={@is_over_cloth}
      class.holding={market.is_holding}
      on.pointerdown={if event.button == 0 { market.press(event.id, place_of(event)) }}
      on.pointermove={follow(event)}
      on.pointerup={market.lift(event.id)}
      on.pointercancel={market.lift(event.id)}
      on.mount={@cloth_pen = element.get_context("2d")}
    ></canvas>
    <Caption/>
  </div>
}

fn place_of(event: PointerEvent) -> Vector {
  Vector(event.x, event.y) * (stage.width / event.width)
}

fn keep_backdrop(canvas: HTMLCanvasElement) {
  pen = canvas.get_context("2d") else return
  brush.keep_painted(canvas, paint_backdrop)
  loop {
    await Window.wait_for(["resize"])
    paint_backdrop(pen)
  }
}

fn paint_backdrop(pen: Pen) {
  _ = fit(pen.canvas)
  zoom = zoom_of(pen.canvas)
  pen.set_transform(zoom, 0, 0, zoom, 0, 0)
  backdrop.paint(pen)
}

// Runs the stall. The cloth is painted in this task's first frame, and then whenever the stall is
// moving or the canvas has been resized. New prints, or a wipe of any canvas here, start it again.
//
// New prints go on the same canvas, since a drag would end with the element that it began on.
task animate_cloth {
  run while @cloth_pen is some(pen)
  restart on market.seed

  fabrics = market.designs.map(print => Fabric(print))
  for canvas in [pen.canvas] + fabrics.map(cloth => cloth.sheet) {
    brush.when_wiped(canvas, () => animate_cloth.restart())
  }

  var is_first_frame = true
  loop {
    now = await Window.next_frame()
    is_moving = not market.seller.is_at_rest
    market.advance_to(now)
    is_resized = fit(pen.canvas)
    if is_first_frame or is_moving or is_resized {
      Picture { pen, zoom: zoom_of(pen.canvas), fabrics }.paint(
        market.seller.stall, market.hand_offset,
      )
    }

    is_first_frame = false
  }
}

// Gives a canvas a pixel for each of the screen's. Returns true if that has wiped it.
fn fit(canvas: HTMLCanvasElement) -> Bool {
  width = min(F64(canvas.client_width) * window.device_pixel_ratio, most_zoom * stage.width)
    .to_int_clamped(1, 4096)
  if width == canvas.width { return false }
  canvas.width = width
  canvas.height = (zoom_of(canvas) * stage.height).to_int_clamped(1, 4096)
  true
}

fn zoom_of(canvas: HTMLCanvasElement) -> F64 { F64(canvas.width) / stage.width }
