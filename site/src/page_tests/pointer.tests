// Pressing and dragging the cloth, with a mouse or a finger.
import test_tabs { BrowserTab, css, wait }

import ../helpers/screen { bolt_button, counts, is_on, is_painted, opened, point, scale }
import ../helpers/twins { Twins }
import ../vector { Vector }

with test_tabs

test "dragging the cloth pulls it off the bolt, and it falls when it's let go" {
  set_time_limit(120s)
  tab = opened()
  point(tab, 500.0, 420.0)
  tab.pointer_down()
  point(tab, 1100.0, 200.0)
  wait(2s)
  expect counts(tab, 0).1 > 65 and is_painted(tab, 1090.0, 215.0)
  tab.pointer_up()
  wait(2s)
  expect not is_painted(tab, 1090.0, 215.0) and is_painted(tab, 750.0, 580.0)

  point(tab, 90.0, 232.0)
  tab.pointer_down()
  tab.pointer_up()
  expect is_on(tab, bolt_button(2))
}

// Presses, moves straight to another point of the stage, and lets go after half a second.
fn drag_and_hold(tab: BrowserTab, from: Vector, to: Vector) {
  point(tab, from.x, from.y)
  tab.pointer_down()
  point(tab, to.x, to.y)
  wait(500ms)
  expect tab.count(css(".holding")) == 1
  tab.pointer_up()
  wait(2s)
}

test "a press on top of a full bolt that moves a pixel unwinds nothing" {
  set_time_limit(240s)
  var twins = Twins()
  if each(false, true) { twins.wash() }
  for place in [Vector(310.0, 268.0), Vector(380.0, 234.0), Vector(440.0, 217.0)] {
    drag_and_hold(twins.tab, place, place + Vector(0.0, 1.0))
    expect counts(twins.tab, 0) == (180, 36)
  }
}

test "from the top of the bolt, a drag backward draws no cloth, and one forward does" {
  set_time_limit(240s)
  tab = Twins().tab
  (top, far) = (Vector(310.0, 268.0), Vector(800.0, 200.0))
  drag_and_hold(tab, top, Vector(290.0, 268.0))
  expect counts(tab, 0).1 <= 38

  tab.click("Start over")
  wait(5s)
  point(tab, top.x, top.y)
  tab.pointer_down()
  for tenths in 1..=10 {
    place = top.toward(far, F64(tenths) / 10.0)
    point(tab, place.x, place.y)
    wait(100ms)
  }

  expect counts(tab, 0).1 > 50
}

test "the cloth can be dragged straight after typing a number for the prints" {
  set_time_limit(120s)
  tab = opened()
  tab.type("Prints no.", "7")
  point(tab, 500.0, 420.0)
  tab.pointer_down()
  point(tab, 1100.0, 200.0)
  wait(1s)
  expect tab.value("Prints no.") == "7" and counts(tab, 0).1 > 65
}

test "a drag outlasts a change of prints, cotton or size, and ends wherever it's let go" {
  set_time_limit(240s)
  (tab, is_finger) = (opened(), each(false, true))
  if is_finger {
    tab.finger_down(css(".cloth"), 500.0 * scale(tab), 420.0 * scale(tab))
  } else {
    point(tab, 500.0, 420.0)
    tab.pointer_down()
  }

  each(
    tab.press_in("New prints", "enter"),
    tab.press_in("Washed soft", "enter"),
    tab.resize(1000, 700),
  )
  wait(100ms)
  expect tab.count(css(".holding")) == 1
  if is_finger {
    tab.finger_move(css("h1"), 5.0, 5.0)
    tab.finger_up()
  } else {
    tab.point_at(css("h1"), 5.0, 5.0)
    tab.pointer_up()
  }

  wait(100ms)
  expect tab.count(css(".holding")) == 0
}

test "a second finger doesn't take the cloth, and an interruption lets it go" {
  set_time_limit(120s)
  tab = opened()
  zoom = scale(tab)
  tab.finger_down(css(".cloth"), 500.0 * zoom, 420.0 * zoom)
  tab.finger_down(css(".cloth"), 90.0 * zoom, 232.0 * zoom, finger: 2)
  tab.finger_up(finger: 2)
  expect tab.count(css(".holding")) == 1 and is_on(tab, bolt_button(0))
  each(
    tab.cancel_touch(),
    tab.press_in("Start over", "enter"),
    tab.press_in(bolt_button(1), "enter"),
  )
  wait(200ms)
  expect tab.count(css(".holding")) == 0
}

test "switching to another tab takes the cloth out of the hand, though the button stays down" {
  set_time_limit(240s)
  tab = Twins().tab
  point(tab, 500.0, 420.0)
  tab.pointer_down()
  point(tab, 1100.0, 200.0)
  wait(1s)
  expect tab.count(css(".holding")) == 1
  tab.hide()
  tab.show()
  expect tab.count(css(".holding")) == 0
  wait(6s)
  settled = counts(tab, 0)
  point(tab, 600.0, 100.0)
  wait(1s)
  expect counts(tab, 0) == settled
}

test "a bolt that has been touched stays still as it's washed, and a fling then unwinds it" {
  set_time_limit(240s)
  tab = Twins().tab
  drag_and_hold(tab, Vector(310.0, 268.0), Vector(310.0, 269.0))
  tab.click("Washed soft")
  wait(6s)
  expect counts(tab, 0) == (180, 36)
  tab.click("Fling")
  wait(6s)
  expect counts(tab, 0).1 > 100
}
