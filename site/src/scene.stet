// The canvas that the stall is shown on, and the loop that keeps it moving.
import browser

import ./backdrop
import ./brush { Pen }
import ./buyers { Buyers }
import ./caption { Caption }
import ./fabric { Fabric }
import ./market
import ./picking
import ./picture { Picture }
import ./placement { Landmark }
import ./stage
import ./vector { Vector }

const most_zoom = 2.0

var fabrics = List<Fabric>()

// Whether the cloth has to be painted at the next frame.
var is_stale = true

// How many times the browser has restored the cloth's canvas, or one that it's painted from, blank.
var wipes = 0

task print_fabrics {
  restart on market.seed, @wipes

  (@fabrics, @is_stale) = (market.designs.map(print => Fabric(print)), true)
  for cloth in @fabrics { cloth.sheet.on_contextrestored(_ => @wipes += 1) }
}

pub view Scene() {
  var is_over_cloth = false

  fn follow(event: PointerEvent) {
    market.drag(event.id, place_of(event))
    if not market.is_holding {
      @is_over_cloth = picking.pick(market.seller.stall, place_of(event)) is not none
    }
  }

  <div class="scene" id={Landmark.picture.id}>
    <canvas class="backdrop" aria-hidden="true" on.mount={await keep_backdrop(element)}></canvas>
    <Buyers/>
    <canvas
      class="cloth"
      role="img"
      aria-label="A market stall, with a bolt of cloth at the edge of its counter"
      class.can-grab={@is_over_cloth}
      class.holding={market.is_holding}
      on.pointerdown={if event.button == 0 { market.press(event.id, place_of(event)) }}
      on.pointermove={follow(event)}
      on.pointerup={market.lift(event.id)}
      on.pointercancel={market.lift(event.id)}
      on.mount={await animate(element)}
    ></canvas>
    <Caption/>
  </div>
}

fn place_of(event: PointerEvent) -> Vector {
  Vector(event.x, event.y) * (stage.width / event.width)
}

fn keep_backdrop(canvas: HTMLCanvasElement) {
  pen = canvas.get_context("2d") else return
  canvas.on_contextrestored(_ => paint_backdrop(pen))
  loop {
    _ = fit(canvas)
    paint_backdrop(pen)
    await Window.wait_for(["resize"])
  }
}

fn paint_backdrop(pen: Pen) {
  zoom = zoom_of(pen.canvas)
  pen.set_transform(zoom, 0, 0, zoom, 0, 0)
  backdrop.paint(pen)
}

// New prints go on the same canvas, since a drag would end with the element that it began on.
fn animate(canvas: HTMLCanvasElement) {
  pen = canvas.get_context("2d") else return
  canvas.on_contextrestored(_ => @wipes += 1)
  var last_frame = await Window.next_frame()
  loop {
    if fit(canvas) or @is_stale {
      Picture { pen, zoom: zoom_of(canvas), fabrics: @fabrics }.paint(
        market.seller.stall, market.hand_offset,
      )
      @is_stale = false
    }

    now = await Window.next_frame()
    if not market.seller.is_at_rest { @is_stale = true }
    market.advance(now - last_frame)
    last_frame = now
  }
}

// Gives a canvas a pixel for each of the screen's. Returns true if that has wiped it.
fn fit(canvas: HTMLCanvasElement) -> Bool {
  width = min(F64(canvas.client_width) * window.device_pixel_ratio, most_zoom * stage.width)
    .to_int_clamped(1, 4096)
  if width == canvas.width { return false }
  canvas.width = width
  canvas.height = (zoom_of(canvas) * stage.height).to_int_clamped(1, 4096)
  true
}

fn zoom_of(canvas: HTMLCanvasElement) -> F64 { F64(canvas.width) / stage.width }
