import random
import test_tabs { BoundingBox, BrowserTab, css, open_tab, wait }

import ./bolt { Bolt }
import ./helpers/screen {
  bolt_button, counts, filled, is_on, is_painted, note, opened, point, scale,
}
import ./helpers/twins { Twins }
import ./stage
import ./vector { Vector }

with test_tabs

// The grams of pull and of friction that the gauge shows.
fn gauge(tab: BrowserTab) -> (Int, Int) {
  [pull, friction] = tab.texts(css(".force")) else panic("the gauge isn't up")
  (grams(pull, "Pull"), grams(friction, "Friction"))
}

fn grams(text: Str, label: Str) -> Int {
  [first, number, "g"] = text.words().list() else panic("not a force")
  expect first == label
  number.replace(",", "").to_int() else panic("not a number")
}

test "the first bolt hangs over the counter, and Lower pays it out until it's pressed again" {
  set_time_limit(120s)
  tab = opened()
  expect 15 <= counts(tab, 0).1 <= 42 and counts(tab, 1) == (216, 0)
  expect is_painted(tab, 520.0, 340.0) and not is_painted(tab, 500.0, 570.0)
  expect tab.is_disabled("Wind back")

  tab.click("Lower")
  wait(2s)
  tab.click("Lower")
  wait(1s)
  stopped = counts(tab, 0)
  wait(1s)
  expect counts(tab, 0) == stopped and 70 <= stopped.1 <= 115
  expect is_painted(tab, 500.0, 570.0)
  expect filled(tab, ".bolt:nth-child(1)").is_near(F64(stopped.0) / 216.0, 0.011)

  tab.click("Wind back")
  wait(4s)
  expect counts(tab, 0).1 <= 42 and tab.is_disabled("Wind back")
}

test "taking another bolt leaves the first one's cloth on the mat, until Start over" {
  set_time_limit(120s)
  tab = opened()
  tab.click("Washed soft")
  tab.click(each("Fling", "Snap"))
  wait(2s)
  tab.click(bolt_button(2))
  wait(3s)
  expect counts(tab, 0).1 > 54 and counts(tab, 2).1 >= 15
  expect is_on(tab, bolt_button(2))

  tab.click("Start over")
  expect counts(tab, 0).0 > 190 and counts(tab, 2) == (216, 0)
  expect is_on(tab, "Washed soft")
}

test "looking at each bolt of a fresh stall costs no cloth, even when it's washed" {
  set_time_limit(240s)
  tab = open_tab("/")
  tab.set_frame_rate(30)
  tab.click("Washed soft")
  tab.click("Start over")
  wait(10s)
  expect 15 <= counts(tab, 0).1 <= 54
  for bolt in 1..4 {
    tab.click(bolt_button(bolt))
    wait(8s)
  }

  expect tab.texts(css(".count"))[..3].all(text => text == "216 wound + 0 out")
  expect 15 <= counts(tab, 3).1 <= 54
}

test "a number brings back its prints" {
  set_time_limit(120s)
  tab = open_tab("/")
  names = tab.texts(css(".bolt strong"))
  expect names == ["Disques", "Feuilles de gombo", "Hirondelles", "L'œil de ma rivale"]
  tab.click("New prints")
  expect tab.texts(css(".bolt strong")) != names and tab.value("Prints no.") != "4"

  for typed in ["4", "0", "wax"] {
    tab.type("Prints no.", typed)
    tab.press("enter")
    expect tab.texts(css(".bolt strong")) == names
  }

  for bolt, ground in ["e3256b", "1c9a48", "ffc013", "f2571b"] {
    color = tab.color_at(css(".bolt:nth-child({bolt + 1}) .swatch"), 0.0, 20.0)
    expect "{color.r.hex(2)}{color.g.hex(2)}{color.b.hex(2)}" == ground
  }
}

test "a number that has no prints is refused, with the range that there is" {
  set_time_limit(120s)
  tab = open_tab("/")
  for typed in ["1", "9999"] {
    tab.type("Prints no.", typed)
    tab.press("enter")
    expect tab.value("Prints no.") == typed
      and not tab.is_visible("Choose a number from 1 to 9999.")
  }

  tab.type("Prints no.", each("0", "10000", "wax", ""))
  tab.press("enter")
  expect tab.is_visible("Choose a number from 1 to 9999.") and tab.value("Prints no.") == "9999"
}

test "the page fits a phone" {
  set_time_limit(120s)
  tab = open_tab("/")
  tab.resize(360, 740)
  expect not tab.overflows_horizontally(css("html"))

  // Both canvases are painted again at their new size.
  wait(100ms)
  expect tab.color_at(css(".backdrop"), 300.0, 100.0).a == 255 and is_painted(tab, 300.0, 326.0)
}

// Where a point of the stage is in the picture's frame, which may crop the canvas.
fn in_frame(tab: BrowserTab, place: Vector) -> Vector {
  (frame, canvas) = (tab.bounding_box(css(".scene")), tab.bounding_box(css(".cloth")))
  Vector(canvas.x - frame.x, canvas.y - frame.y) + place * scale(tab)
}

// Whether all of these points of the stage are at least so many pixels inside the frame.
fn are_in_view(tab: BrowserTab, places: [Vector], margin: F64) -> Bool {
  (frame, corner, zoom) = (tab.bounding_box(css(".scene")), in_frame(tab, Vector {}), scale(tab))
  places.map(place => corner + place * zoom).all(seen => {
    margin <= seen.x <= frame.width - margin and margin <= seen.y <= frame.height - margin
  })
}

test "an upright phone shows all the cloth that's been flung, and a finger can take the furthest" {
  set_time_limit(240s)
  var twins = Twins()
  (width, height) = each((390, 800), (320, 640))
  twins.tab.resize(width, height)
  twins.fling()
  twins.fling()
  (tab, places) = (twins.tab, twins.seller.stall.cloth.points.map(stage.place_of))
  furthest = places.max_by(place => place.x.to_int_clamped()) else panic("no cloth is out")
  expect furthest.x > 1000.0 and are_in_view(tab, places, 0.0)

  (touch, lifted) = (in_frame(tab, furthest), in_frame(tab, furthest - Vector(0.0, 300.0)))
  expect not is_painted(tab, furthest.x, furthest.y - 300.0)
  tab.finger_down(css(".scene"), touch.x, touch.y)
  tab.finger_move(css(".scene"), lifted.x, lifted.y)
  wait(1s)
  expect tab.count(css(".holding")) == 1 and is_painted(tab, furthest.x + 60.0, furthest.y - 290.0)
}

test "at any width, the bolt in use and anywhere that cloth can lie are in view, and big enough" {
  set_time_limit(240s)
  tab = open_tab("/")
  tab.set_frame_rate(4)
  var places = List<Vector>()
  for x in [stage.counter_side, stage.mat_end] {
    places.extend([Vector(x, stage.ground), Vector(x, stage.counter_top)])
  }

  for tenths in 0..32 {
    places.extend(Bolt { flops: 0, tilt: F64(tenths) / 10.0 }.spiral(216))
  }

  // The layout changes after 576 and 896 pixels.
  for width in [320, 344, 360, 390, 430, 500, 576, 577, 700, 896, 897, 1280, 1920] {
    for height in [390, 640, 1000] {
      tab.resize(width, height)
      frame = tab.bounding_box(css(".scene"))
      expect 0.0 <= frame.x and frame.x + frame.width <= F64(width)
      expect not tab.overflows_horizontally(css("html"))

      // This leaves room for a fingertip, and for the frame's round corners.
      expect are_in_view(tab, places, 10.0)

      // On a phone, an inch is at least nine tenths of an 80th of the window, less its margins,
      // unless the picture is as high as the window has room for.
      stage_in_window = if width <= 576 { 800.0 } else { 1280.0 }
      expect scale(tab) >= 0.9 * F64(min(width, 896) - 20) / stage_in_window
        or frame.height >= F64(height - 88) - 0.5
    }
  }
}

fn is_within(inner: BoundingBox, outer: BoundingBox) -> Bool {
  outer.x <= inner.x
    and inner.x + inner.width <= outer.x + outer.width
    and outer.y <= inner.y
    and inner.y + inner.height <= outer.y + outer.height
}

// The buyer is in the picture and behind the cloth, and her order is clear of it and in the window.
fn expect_buyer_in_view(tab: BrowserTab, width: Int, height: Int) {
  (frame, order) = (tab.bounding_box(css(".scene")), tab.bounding_box(css(".order")))
  window = BoundingBox { x: 0.0, y: 0.0, width: F64(width), height: F64(height) }
  buyer = tab.bounding_box(css(".waiting"))
  expect is_within(buyer, frame) and is_within(frame, window) and is_within(order, window)
  expect order.y >= frame.y + frame.height and tab.count(css(".buyers ~ .cloth")) == 1
  expect tab.color_at(css(".waiting"), buyer.width / 2.0, buyer.height * 0.7).a == 255
  expect not tab.overflows_horizontally(css("html"))
}

test "the buyer and her order are in view at any width" {
  set_time_limit(120s)
  tab = open_tab("/")
  tab.set_frame_rate(4)
  for width in [320, 360, 430, 576, 577, 700, 896, 897, 1280, 1920] {
    for height in [640, 1000] {
      tab.resize(width, height)
      expect_buyer_in_view(tab, width, height)
    }
  }
}

// Scrolls until a button is so far from the top of the window, or as near as whole pixels go.
fn scroll_to(tab: BrowserTab, button: Str, y: F64) {
  tab.hover(button)
  tab.scroll_by(button, 0.0, (tab.bounding_box(button).y - y).floor())
  wait(40ms)
}

// The note and the button are both wholly in the window, and the one doesn't cover the other.
fn expect_reason_in_view(tab: BrowserTab, button: Str, width: Int, height: Int) {
  window = BoundingBox { x: 0.0, y: 0.0, width: F64(width), height: F64(height) }
  (reason, pressed) = (tab.bounding_box(css(".refusal")), tab.bounding_box(button))
  expect is_within(reason, window) and is_within(pressed, window)
  expect reason.y + reason.height <= pressed.y or pressed.y + pressed.height <= reason.y
}

test "on a phone, a refusal is in view with its button, however far down that is" {
  set_time_limit(240s)
  tab = test_tabs.open_blank_tab()
  tab.add_touch_screen()
  tab.resize(844, 390)
  tab.visit("/")
  tab.set_frame_rate(30)
  for (button, time) in [("", 3s), ("Cut", 4s), ("Lower", 1s), ("Lower", 4s)] {
    if button != "" { tab.tap(button) }
    wait(time)
  }

  for (width, height) in [(844, 390), (568, 320), (320, 568)] {
    tab.resize(width, height)
    scroll_to(tab, "Sew back", 0.0)
    for (button, reason) in [
      ("Sew back", "It's under other cloth. Pull it free."),
      ("Sell", "She wants 2 yards of Disques."),
    ] {
      tab.tap(button)
      expect note(tab) == reason
      expect_reason_in_view(tab, button, width, height)
    }

    expect tab.bounding_box(css(".scene")).height <= F64(height)
  }
}

// The layout changes after 576 and 896 pixels.
const widths = [320, 400, 576, 577, 700, 896, 897, 1400]
const heights = [320, 360, 430, 640]

test "at any size, and wherever in the window its button is, a reason is in view with it" {
  set_time_limit(480s)
  button = each("Sell", "Lower")
  tab = if button == "Sell" { Twins().tab } else { given_up() }
  for width in widths {
    for height in heights {
      tab.resize(width, height)
      for y in [1, height / 2 - 22, height - 50] {
        scroll_to(tab, button, F64(y))
        if button == "Sell" { tab.click(button) }
        expect_reason_in_view(tab, button, width, height)
      }
    }
  }
}

test "at any size, the picture fits the window's height, and leaves a band where a swipe scrolls" {
  set_time_limit(240s)
  tab = open_tab("/")
  tab.set_frame_rate(4)
  for width in widths {
    for height in heights[..] + [390, 500, 1000] {
      tab.resize(width, height)
      frame = tab.bounding_box(css(".scene"))

      // The band above or below is at its narrowest when the picture is scrolled to the middle.
      (beside, above) = (frame.x, (F64(height) - frame.height) / 2.0)
      expect above >= 0.0 and max(beside, above) >= 44.0
    }
  }

  tab.resize(844, 390)
  top = tab.bounding_box(css(".scene")).y
  tab.finger_down(css("html"), 43.0, 300.0)
  tab.finger_move(css("html"), 43.0, 200.0)
  tab.finger_up()
  expect tab.bounding_box(css(".scene")).y < top - 50.0
}

fn press_by_keyboard(tab: BrowserTab, button: Str, key: Str) {
  for _ in 0..40 {
    if not tab.is_focused(button) { tab.press("tab") }
  }

  expect tab.is_focused(button)
  tab.press(key)
}

test "on a phone, the buyer hides nothing that's been flung, and the keyboard can cut and sell it" {
  set_time_limit(240s)
  var twins = Twins()
  (width, height) = each((390, 800), (320, 640))
  twins.tab.resize(width, height)
  twins.fling()
  twins.fling()
  tab = twins.tab
  expect_buyer_in_view(tab, width, height)
  expect are_in_view(tab, twins.seller.stall.cloth.points.map(stage.place_of), 0.0)

  press_by_keyboard(tab, "Cut", "enter")
  wait(6s)
  press_by_keyboard(tab, "Sell", "space")
  expect tab.is_visible("3,000 F") and tab.is_visible("Buyer 2 of 8 wants")
  press_by_keyboard(tab, "Not today", "enter")
  expect tab.is_visible("Buyer 3 of 8 wants") and not tab.overflows_horizontally(css("html"))
}

test "Sew back is beside Cut at any width, and the keyboard reaches it on a phone" {
  set_time_limit(120s)
  tab = opened()
  for width in [1280, 897, 577, 576, 390, 320] {
    tab.resize(width, 640)
    (cut, sew) = (tab.bounding_box("Cut"), tab.bounding_box("Sew back"))
    expect sew.y == cut.y and 0.0 < sew.x - (cut.x + cut.width) <= 8.5
    expect sew.x + sew.width <= F64(width) and not tab.overflows_horizontally(css("html"))
  }

  press_by_keyboard(tab, "Cut", "enter")
  press_by_keyboard(tab, "Sew back", "space")
  expect counts(tab, 0) == (216, 0)
}

test "dragging the cloth pulls it off the bolt, and it falls when it's let go" {
  set_time_limit(120s)
  tab = opened()
  point(tab, 500.0, 420.0)
  tab.pointer_down()
  point(tab, 1100.0, 200.0)
  wait(2s)
  expect counts(tab, 0).1 > 65 and is_painted(tab, 1090.0, 215.0)
  tab.pointer_up()
  wait(2s)
  expect not is_painted(tab, 1090.0, 215.0) and is_painted(tab, 750.0, 580.0)

  point(tab, 90.0, 232.0)
  tab.pointer_down()
  tab.pointer_up()
  expect is_on(tab, bolt_button(2))
}

// Presses, moves straight to another point of the stage, and lets go after half a second.
fn drag_and_hold(tab: BrowserTab, from: Vector, to: Vector) {
  point(tab, from.x, from.y)
  tab.pointer_down()
  point(tab, to.x, to.y)
  wait(500ms)
  expect tab.count(css(".holding")) == 1
  tab.pointer_up()
  wait(2s)
}

test "a press on top of a full bolt that moves a pixel unwinds nothing" {
  set_time_limit(240s)
  var twins = Twins()
  if each(false, true) { twins.wash() }
  for place in [Vector(310.0, 268.0), Vector(380.0, 234.0), Vector(440.0, 217.0)] {
    drag_and_hold(twins.tab, place, place + Vector(0.0, 1.0))
    expect counts(twins.tab, 0) == (180, 36)
  }
}

test "from the top of the bolt, a drag backward draws no cloth, and one forward does" {
  set_time_limit(240s)
  tab = Twins().tab
  (top, far) = (Vector(310.0, 268.0), Vector(800.0, 200.0))
  drag_and_hold(tab, top, Vector(290.0, 268.0))
  expect counts(tab, 0).1 <= 38

  tab.click("Start over")
  wait(5s)
  point(tab, top.x, top.y)
  tab.pointer_down()
  for tenths in 1..=10 {
    place = top.toward(far, F64(tenths) / 10.0)
    point(tab, place.x, place.y)
    wait(100ms)
  }

  expect counts(tab, 0).1 > 50
}

test "the cloth can be dragged straight after typing a number for the prints" {
  set_time_limit(120s)
  tab = opened()
  tab.type("Prints no.", "7")
  point(tab, 500.0, 420.0)
  tab.pointer_down()
  point(tab, 1100.0, 200.0)
  wait(1s)
  expect tab.value("Prints no.") == "7" and counts(tab, 0).1 > 65
}

test "a drag outlasts a change of prints, cotton or size, and ends wherever it's let go" {
  set_time_limit(240s)
  (tab, is_finger) = (opened(), each(false, true))
  if is_finger {
    tab.finger_down(css(".cloth"), 500.0 * scale(tab), 420.0 * scale(tab))
  } else {
    point(tab, 500.0, 420.0)
    tab.pointer_down()
  }

  each(
    tab.press_in("New prints", "enter"),
    tab.press_in("Washed soft", "enter"),
    tab.resize(1000, 700),
  )
  wait(100ms)
  expect tab.count(css(".holding")) == 1
  if is_finger {
    tab.finger_move(css("h1"), 5.0, 5.0)
    tab.finger_up()
  } else {
    tab.point_at(css("h1"), 5.0, 5.0)
    tab.pointer_up()
  }

  wait(100ms)
  expect tab.count(css(".holding")) == 0
}

test "a second finger doesn't take the cloth, and an interruption lets it go" {
  set_time_limit(120s)
  tab = opened()
  zoom = scale(tab)
  tab.finger_down(css(".cloth"), 500.0 * zoom, 420.0 * zoom)
  tab.finger_down(css(".cloth"), 90.0 * zoom, 232.0 * zoom, finger: 2)
  tab.finger_up(finger: 2)
  expect tab.count(css(".holding")) == 1 and is_on(tab, bolt_button(0))
  each(
    tab.cancel_touch(),
    tab.press_in("Start over", "enter"),
    tab.press_in(bolt_button(1), "enter"),
  )
  wait(200ms)
  expect tab.count(css(".holding")) == 0
}

test "the gauge shows a buried fold holding, and then giving to a harder pull" {
  set_time_limit(240s)
  tab = opened()
  expect tab.is_disabled("Tug a fold")
  tab.click("Lower")
  wait(9s)
  expect counts(tab, 0) == (0, 216) and tab.is_disabled("Lower")
  expect tab.is_visible("That board is bare. Take another bolt, or tug a fold.")

  // This is the bottom of the pile. The hand pulls with 20 grams for each pixel that it moves.
  point(tab, 410.0, 630.0)
  tab.pointer_down()
  point(tab, 413.0, 630.0)
  wait(500ms)
  expect tab.texts(css(".force"))[0] == "Pull 60 g"
    and tab.is_visible("Friction is holding this fold.")
  expect not is_painted(tab, 900.0, 600.0)
  point(tab, 900.0, 630.0)
  expect test_tabs.becomes_true(1s, () => tab.is_visible("The pull wins, and the fold gives."))
  wait(2s)
  tab.pointer_up()
  expect is_painted(tab, 900.0, 600.0) and tab.count(css(".force")) == 0
}

test "the gauge's friction is the pull that it takes, and is less once the cotton is washed" {
  set_time_limit(240s)
  tab = opened()
  tab.click("Lower")
  wait(9s)
  point(tab, 410.0, 630.0)
  tab.pointer_down()
  wait(500ms)
  friction = gauge(tab).1

  // The hand gets there over several frames, so the pull rises past the friction.
  var has_given = false
  for tenths in 8..=14 {
    point(tab, 410.0 + F64(friction * tenths) / 200.0, 630.0)
    for _ in 0..3 {
      wait(34ms)
      (pull, limit) = gauge(tab)
      has_given = has_given or pull > limit
    }
  }

  expect has_given

  // A full bar is 2,000 grams.
  expect filled(tab, ".force:nth-child(1)").is_near(F64(gauge(tab).0) / 2000.0, 0.011)
  expect filled(tab, ".force:nth-child(2)").is_near(F64(gauge(tab).1) / 2000.0, 0.011)

  // No time passes here, so the load is the same. The two grips are 45 and 16 per cent.
  stiff = gauge(tab).1
  tab.press_in("Washed soft", "enter")
  expect stiff > 100 and (gauge(tab).1 - stiff * 16 / 45).abs() <= 1
}

test "a fold that's under light layers of washed cotton brings up the gauge" {
  set_time_limit(240s)
  var twins = Twins()
  twins.wash()
  twins.lower()
  (tab, joint) = (twins.tab, each(145, 175))
  var pile = copy twins.seller.stall
  pile.pinch(joint)
  tug = pile.tug() else panic("the fold isn't buried")
  point(tab, pile.place(joint).x, pile.place(joint).y)
  tab.pointer_down()
  expect gauge(tab) == (0, tug.load * 16 / 100)
  point(tab, pile.place(joint).x + 1.0, pile.place(joint).y)
  wait(500ms)
  expect gauge(tab).0 == 20 and tab.is_visible("Friction is holding this fold.")
}

// Two flings of washed cotton, with the pointer down on the buried fold that's nearest to a spot
// at the mat's end. Returns where that fold is.
fn pinched_at_mat_end() -> (BrowserTab, Vector) {
  var twins = Twins()
  twins.wash()
  twins.fling()
  twins.fling()
  (tab, places) = (twins.tab, twins.seller.stall.cloth.points.map(stage.place_of))
  fold = places.min_by(place => (place - Vector(1030.0, 628.0)).length().to_int_clamped())
    else panic("no cloth is out")
  point(tab, fold.x, fold.y)
  tab.pointer_down()
  (tab, fold)
}

test "the note says when something's in the way of a fold, until the fold is lifted out" {
  set_time_limit(240s)
  (tab, fold) = pinched_at_mat_end()
  point(tab, fold.x + 60.0, fold.y)
  wait(800ms)
  expect note(tab) == "The pull wins, and the fold gives."
  wait(700ms)
  expect note(tab) == "Something's in the way. Try lifting it." and gauge(tab).0 > gauge(tab).1

  point(tab, fold.x - 40.0, fold.y - 10.0)
  expect test_tabs.becomes_true(500ms, () => note(tab) == "The pull wins, and the fold gives.")
  point(tab, fold.x - 200.0, fold.y - 200.0)
  wait(1500ms)
  expect note(tab) == "Pinch a buried fold by its pale edge, and tug."
  expect is_painted(tab, fold.x - 140.0, fold.y - 190.0)
}

test "a fold that friction is holding says so, for as long as it's held" {
  set_time_limit(240s)
  (tab, fold) = pinched_at_mat_end()
  point(tab, fold.x + 2.0, fold.y)
  wait(100ms)
  always(() => note(tab) == "Friction is holding this fold.", () => wait(5s))
  expect 30 < gauge(tab).0 < gauge(tab).1
}

const caught = "The cloth is caught on the bolt. Pull it free, or cut it."

test "after the end is dragged back over the bolt, Wind back and Lower finish, or say why not" {
  set_time_limit(480s)
  (up, back) = each(
    (Vector(500.0, 170.0), Vector(250.0, 260.0)),
    (Vector(500.0, 130.0), Vector(250.0, 280.0)),
    (Vector(520.0, 170.0), Vector(250.0, 260.0)),
  )
  var twins = Twins()
  tab = twins.tab
  tab.resize(1312, 1000)
  twins.keep_in_step()
  twins.press("Lower", :lower)
  twins.play(4)
  tab.click("Lower")
  twins.seller.stop()
  twins.settle()
  expect scale(tab) == 1.0 and counts(tab, 0) == (166, 50)

  point(tab, 372.0, 634.0)
  tab.pointer_down()
  for (place, time) in [(up, 600ms), (back, 900ms)] {
    point(tab, place.x, place.y)
    wait(time)
  }

  tab.pointer_up()

  // A small picture is quicker to paint.
  tab.resize(390, 844)
  wait(6s)
  tab.click("Wind back")
  expect test_tabs.becomes_true(15s, () => not is_on(tab, "Wind back"))
  expect counts(tab, 0).1 <= 42 or note(tab) == caught
  tab.click("Lower")
  expect test_tabs.becomes_true(20s, () => not is_on(tab, "Lower"))
  expect counts(tab, 0).1 == 216 or note(tab) == caught
}

// A small page, five seconds after its bolt has jammed.
fn given_up() -> BrowserTab {
  var twins = Twins()
  tab = twins.tab
  tab.resize(390, 844)
  twins.jam()
  wait(4900ms)
  expect is_on(tab, "Lower") and note(tab) != caught
  wait(300ms)
  expect not is_on(tab, "Lower") and note(tab) == caught and tab.count(css(".refusal")) == 1
  tab
}

test "she says for six seconds that the cloth is caught, and again if a second try fails" {
  set_time_limit(240s)
  tab = given_up()
  tab.click(bolt_button(0))
  wait(5700ms)
  expect note(tab) == caught
  wait(300ms)
  expect note(tab) != caught
  tab.click("Lower")
  wait(5100ms)
  expect not is_on(tab, "Lower") and note(tab) == caught
}

test "a move, another bolt or a pinch clears that from the note" {
  set_time_limit(240s)
  tab = given_up()
  target = each("Lower", "Snap", bolt_button(1), "")
  if target == "" {
    point(tab, 450.0, 240.0)
    tab.pointer_down()
  } else {
    tab.click(target)
  }

  wait(100ms)
  expect note(tab) != caught
}

test "the note never says that a free bolt is caught" {
  set_time_limit(240s)
  tab = opened()
  tab.resize(390, 844)
  always(
    () => note(tab) != caught,
    () => {
      tab.click("Lower")
      wait(2s)
      tab.click("Lower")
      tab.click("Wind back")
      expect test_tabs.becomes_true(5s, () => not is_on(tab, "Wind back"))
      tab.click("Lower")
      expect test_tabs.becomes_true(10s, () => tab.is_disabled("Lower"))
      wait(6s)
    },
  )
}

test "as the seller tugs a fold, the note says that it holds and then that it gives, in good time" {
  set_time_limit(480s)
  var twins = Twins()
  tab = twins.tab
  tab.resize(390, 844)
  twins.lower_to(152)
  twins.cut()
  tab.set_frame_rate(40)
  var notes: List<Text> = [note(tab)], changed_at = -20
  tab.click("Tug a fold")
  for frame in 0..200 {
    wait(25ms)
    if not is_on(tab, "Tug a fold") { break }
    if notes.last() == note(tab) { continue }
    expect frame - changed_at >= 20
    notes.push(note(tab))
    changed_at = frame
  }

  expect notes[1] == "Friction is holding this fold."
  expect notes.has("The pull wins, and the fold gives.")
  expect note(tab) == "Pinch a buried fold by its pale edge, and tug."
}

// The sentences that the gauge bears out, as it stands.
fn sentences_for_gauge(tab: BrowserTab) -> List<Text> {
  if tab.count(css(".force")) == 0 { return ["Pinch a buried fold by its pale edge, and tug."] }
  (pull, friction) = gauge(tab)
  if friction >= 2000 { return ["It's too deep to shift. Try higher up."] }
  if pull <= friction { return ["Friction is holding this fold."] }
  ["The pull wins, and the fold gives.", "Something's in the way. Try lifting it."]
}

test "however a fold is pulled, each sentence stays half a second, and is never a second late" {
  set_time_limit(480s)
  var rng = random.new(each(0..2)), twins = Twins()
  tab = twins.tab
  tab.resize(390, 844)
  twins.lower_to(116)
  twins.cut()
  tab.set_frame_rate(40)
  pile = twins.seller.stall
  buried = List.filled_by(116, at => Size(at)).filter(joint => pile.is_covered(joint))
  fold = pile.place(buried[rng.below(buried.size)])
  point(tab, fold.x, fold.y)
  tab.pointer_down()

  // There are 40 frames to the second.
  var shown = note(tab)
  var changed_at = 0
  var changes = 0
  var due: List<List<Text>> = [sentences_for_gauge(tab)]
  for frame in 1..=240 {
    if rng.below(8) == 0 {
      point(tab, fold.x + [0.0, 4.0, 12.0, 40.0][rng.below(4)], fold.y)
    }

    wait(25ms)
    due.push(sentences_for_gauge(tab))
    if note(tab) != shown {
      expect frame - changed_at >= 20
      (shown, changed_at, changes) = (note(tab), frame, changes + 1)
    }

    expect due[max(frame - 39, 0)..].any(sentences => sentences.has(shown))
  }

  expect changes >= 2
}

test "letting go of a fold, or a refusal, changes the note at once" {
  set_time_limit(240s)
  (tab, _) = pinched_at_mat_end()
  expect note(tab) == "Friction is holding this fold."
  tab.pointer_up()
  expect note(tab) == "Pinch a buried fold by its pale edge, and tug."
  tab.pointer_down()
  expect note(tab) == "Friction is holding this fold."
  tab.press_in("Sell", "enter")
  expect note(tab) == "Cut it off the bolt first." and tab.count(css(".force")) == 2
  wait(6100ms)
  expect note(tab) == "Friction is holding this fold."
}

// How much redder than green the hanging cloth is, on the whole.
fn redness(tab: BrowserTab) -> Int {
  zoom = scale(tab)
  colors = List.filled_by(
    24,
    at => tab.color_at(
      css(".cloth"),
      (440.0 + 7.0 * F64(at)) * zoom,
      (300.0 + 3.0 * F64(at)) * zoom,
    ),
  )
  colors.sum(color => color.r - color.g) / 24
}

test "the cloth is painted in the print of the bolt that it comes from" {
  set_time_limit(120s)
  tab = opened()
  expect redness(tab) > 20
  tab.click(bolt_button(1))
  wait(4s)
  expect redness(tab) < 0
}

test "cloth that's at rest is painted again when the prints change" {
  set_time_limit(120s)
  tab = Twins().tab
  expect redness(tab) > 20

  // The first bolt of these is green.
  tab.type("Prints no.", "1")
  tab.press("enter")
  wait(100ms)
  expect redness(tab) < 0
}
