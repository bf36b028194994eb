// What's in view, and what the keyboard reaches, in windows of every size.
import test_tabs { BoundingBox, BrowserTab, css, open_tab, wait }

import ../bolt { Bolt }
import ../helpers/screen { counts, is_painted, note, opened, scale }
import ../helpers/twins { Twins, given_up }
import ../stage
import ../vector { Vector }

with test_tabs

test "the page fits a phone" {
  set_time_limit(120s)
  tab = open_tab("/")
  tab.resize(360, 740)
  expect not tab.overflows_horizontally(css("html"))

  // Both canvases are painted again at their new size.
  wait(100ms)
  expect tab.color_at(css(".backdrop"), 300.0, 100.0).a == 255 and is_painted(tab, 300.0, 326.0)
}

// Where a point of the stage is in the picture's frame, which may crop the canvas.
fn in_frame(tab: BrowserTab, place: Vector) -> Vector {
  (frame, canvas) = (tab.bounding_box(css(".scene")), tab.bounding_box(css(".cloth")))
  Vector(canvas.x - frame.x, canvas.y - frame.y) + place * scale(tab)
}

// Whether all of these points of the stage are at least so many pixels inside the frame.
fn are_in_view(tab: BrowserTab, places: [Vector], margin: F64) -> Bool {
  (frame, corner, zoom) = (tab.bounding_box(css(".scene")), in_frame(tab, Vector {}), scale(tab))
  places.map(place => corner + place * zoom).all(seen => {
    margin <= seen.x <= frame.width - margin and margin <= seen.y <= frame.height - margin
  })
}

test "an upright phone shows all the cloth that's been flung, and a finger can take the furthest" {
  set_time_limit(240s)
  var twins = Twins()
  (width, height) = each((390, 800), (320, 640))
  twins.tab.resize(width, height)
  twins.fling()
  twins.fling()
  (tab, places) = (twins.tab, twins.seller.stall.cloth.points.map(stage.place_of))
  furthest = places.max_by(place => place.x.to_int_clamped()) else panic("no cloth is out")
  expect furthest.x > 1000.0 and are_in_view(tab, places, 0.0)

  (touch, lifted) = (in_frame(tab, furthest), in_frame(tab, furthest - Vector(0.0, 300.0)))
  expect not is_painted(tab, furthest.x, furthest.y - 300.0)
  tab.finger_down(css(".scene"), touch.x, touch.y)
  tab.finger_move(css(".scene"), lifted.x, lifted.y)
  wait(1s)
  expect tab.count(css(".holding")) == 1 and is_painted(tab, furthest.x + 60.0, furthest.y - 290.0)
}

test "at any width, the bolt in use and anywhere that cloth can lie are in view, and big enough" {
  set_time_limit(240s)
  tab = open_tab("/")
  tab.set_frame_rate(4)
  var places = List<Vector>()
  for x in [stage.counter_side, stage.mat_end] {
    places.extend([Vector(x, stage.ground), Vector(x, stage.counter_top)])
  }

  for tenths in 0..32 {
    places.extend(Bolt { flops: 0, tilt: F64(tenths) / 10.0 }.spiral(216))
  }

  // The layout changes after 576 and 896 pixels.
  for width in [320, 344, 360, 390, 430, 500, 576, 577, 700, 896, 897, 1280, 1920] {
    for height in [390, 640, 1000] {
      tab.resize(width, height)
      frame = tab.bounding_box(css(".scene"))
      expect 0.0 <= frame.x and frame.x + frame.width <= F64(width)
      expect not tab.overflows_horizontally(css("html"))

      // This leaves room for a fingertip, and for the frame's round corners.
      expect are_in_view(tab, places, 10.0)

      // On a phone, an inch is at least nine tenths of an 80th of the window, less its margins,
      // unless the picture is as high as the window has room for.
      stage_in_window = if width <= 576 { 800.0 } else { 1280.0 }
      expect scale(tab) >= 0.9 * F64(min(width, 896) - 20) / stage_in_window
        or frame.height >= F64(height - 88) - 0.5
    }
  }
}

fn is_within(inner: BoundingBox, outer: BoundingBox) -> Bool {
  outer.x <= inner.x
    and inner.x + inner.width <= outer.x + outer.width
    and outer.y <= inner.y
    and inner.y + inner.height <= outer.y + outer.height
}

// The buyer is in the picture and behind the cloth, and her order is clear of it and in the window.
fn expect_buyer_in_view(tab: BrowserTab, width: Int, height: Int) {
  (frame, order) = (tab.bounding_box(css(".scene")), tab.bounding_box(css(".order")))
  window = BoundingBox { x: 0.0, y: 0.0, width: F64(width), height: F64(height) }
  buyer = tab.bounding_box(css(".waiting"))
  expect is_within(buyer, frame) and is_within(frame, window) and is_within(order, window)
  expect order.y >= frame.y + frame.height and tab.count(css(".buyers ~ .cloth")) == 1
  expect tab.color_at(css(".waiting"), buyer.width / 2.0, buyer.height * 0.7).a == 255
  expect not tab.overflows_horizontally(css("html"))
}

test "the buyer and her order are in view at any width" {
  set_time_limit(120s)
  tab = open_tab("/")
  tab.set_frame_rate(4)
  for width in [320, 360, 430, 576, 577, 700, 896, 897, 1280, 1920] {
    for height in [640, 1000] {
      tab.resize(width, height)
      expect_buyer_in_view(tab, width, height)
    }
  }
}

// Scrolls until a button is so far from the top of the window, or as near as whole pixels go.
fn scroll_to(tab: BrowserTab, button: Str, y: F64) {
  tab.hover(button)
  tab.scroll_by(button, 0.0, (tab.bounding_box(button).y - y).floor())
  wait(40ms)
}

// The note and the button are both wholly in the window, and the one doesn't cover the other.
fn expect_reason_in_view(tab: BrowserTab, button: Str, width: Int, height: Int) {
  window = BoundingBox { x: 0.0, y: 0.0, width: F64(width), height: F64(height) }
  (reason, pressed) = (tab.bounding_box(css(".refusal")), tab.bounding_box(button))
  expect is_within(reason, window) and is_within(pressed, window)
  expect reason.y + reason.height <= pressed.y or pressed.y + pressed.height <= reason.y
}

test "on a phone, a refusal is in view with its button, however far down that is" {
  set_time_limit(240s)
  tab = test_tabs.open_blank_tab()
  tab.add_touch_screen()
  tab.resize(844, 390)
  tab.visit("/")
  tab.set_frame_rate(30)
  for (button, time) in [("", 3s), ("Cut", 4s), ("Lower", 1s), ("Lower", 4s)] {
    if button != "" { tab.tap(button) }
    wait(time)
  }

  for (width, height) in [(844, 390), (568, 320), (320, 568)] {
    tab.resize(width, height)
    scroll_to(tab, "Sew back", 0.0)
    for (button, reason) in [
      ("Sew back", "It's under other cloth. Pull it free."),
      ("Sell", "She wants 2 yards of Disques."),
    ] {
      tab.tap(button)
      expect note(tab) == reason
      expect_reason_in_view(tab, button, width, height)
    }

    expect tab.bounding_box(css(".scene")).height <= F64(height)
  }
}

// The layout changes after 576 and 896 pixels.
const widths = [320, 400, 576, 577, 700, 896, 897, 1400]
const heights = [320, 360, 430, 640]

test "at any size, and wherever in the window its button is, a reason is in view with it" {
  set_time_limit(480s)
  button = each("Sell", "Lower")
  tab = if button == "Sell" { Twins().tab } else { given_up() }
  for width in widths {
    for height in heights {
      tab.resize(width, height)
      for y in [1, height / 2 - 22, height - 50] {
        scroll_to(tab, button, F64(y))
        if button == "Sell" { tab.click(button) }
        expect_reason_in_view(tab, button, width, height)
      }
    }
  }
}

test "at any size, the picture fits the window's height, and leaves a band where a swipe scrolls" {
  set_time_limit(240s)
  tab = open_tab("/")
  tab.set_frame_rate(4)
  for width in widths {
    for height in heights[..] + [390, 500, 1000] {
      tab.resize(width, height)
      frame = tab.bounding_box(css(".scene"))

      // The band above or below is at its narrowest when the picture is scrolled to the middle.
      (beside, above) = (frame.x, (F64(height) - frame.height) / 2.0)
      expect above >= 0.0 and max(beside, above) >= 44.0
    }
  }

  tab.resize(844, 390)
  top = tab.bounding_box(css(".scene")).y
  tab.finger_down(css("html"), 43.0, 300.0)
  tab.finger_move(css("html"), 43.0, 200.0)
  tab.finger_up()
  expect tab.bounding_box(css(".scene")).y < top - 50.0
}

fn press_by_keyboard(tab: BrowserTab, button: Str, key: Str) {
  for _ in 0..40 {
    if not tab.is_focused(button) { tab.press("tab") }
  }

  expect tab.is_focused(button)
  tab.press(key)
}

test "on a phone, the buyer hides nothing that's been flung, and the keyboard can cut and sell it" {
  set_time_limit(240s)
  var twins = Twins()
  (width, height) = each((390, 800), (320, 640))
  twins.tab.resize(width, height)
  twins.fling()
  twins.fling()
  tab = twins.tab
  expect_buyer_in_view(tab, width, height)
  expect are_in_view(tab, twins.seller.stall.cloth.points.map(stage.place_of), 0.0)

  press_by_keyboard(tab, "Cut", "enter")
  wait(6s)
  press_by_keyboard(tab, "Sell", "space")
  expect tab.is_visible("3,000 F") and tab.is_visible("Buyer 2 of 8 wants")
  press_by_keyboard(tab, "Not today", "enter")
  expect tab.is_visible("Buyer 3 of 8 wants") and not tab.overflows_horizontally(css("html"))
}

test "Sew back is beside Cut at any width, and the keyboard reaches it on a phone" {
  set_time_limit(120s)
  tab = opened()
  for width in [1280, 897, 577, 576, 390, 320] {
    tab.resize(width, 640)
    (cut, sew) = (tab.bounding_box("Cut"), tab.bounding_box("Sew back"))
    expect sew.y == cut.y and 0.0 < sew.x - (cut.x + cut.width) <= 8.5
    expect sew.x + sew.width <= F64(width) and not tab.overflows_horizontally(css("html"))
  }

  press_by_keyboard(tab, "Cut", "enter")
  press_by_keyboard(tab, "Sew back", "space")
  expect counts(tab, 0) == (216, 0)
}
