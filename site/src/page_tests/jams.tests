// What the page shows when the bolt is stuck.
import test_tabs { wait }

import ../helpers/screen { bolt_button, caught, counts, is_on, note, opened, point, scale }
import ../helpers/twins { Twins, given_up }
import ../vector { Vector }

with test_tabs

test "after the end is dragged back over the bolt, Wind back and Lower finish, or say why not" {
  set_time_limit(480s)
  (up, back) = each(
    (Vector(500.0, 170.0), Vector(250.0, 260.0)),
    (Vector(500.0, 130.0), Vector(250.0, 280.0)),
    (Vector(520.0, 170.0), Vector(250.0, 260.0)),
  )
  var twins = Twins()
  tab = twins.tab
  tab.resize(1312, 1000)
  twins.keep_in_step()
  twins.press("Lower", :lower)
  twins.play(4)
  tab.click("Lower")
  twins.seller.stop()
  twins.settle()
  expect scale(tab) == 1.0 and counts(tab, 0) == (166, 50)

  point(tab, 372.0, 634.0)
  tab.pointer_down()
  for (place, time) in [(up, 600ms), (back, 900ms)] {
    point(tab, place.x, place.y)
    wait(time)
  }

  tab.pointer_up()

  // A small picture is quicker to paint.
  tab.resize(390, 844)
  wait(6s)
  tab.click("Wind back")
  expect test_tabs.becomes_true(15s, () => not is_on(tab, "Wind back"))
  expect counts(tab, 0).1 <= 42 or note(tab) == caught
  tab.click("Lower")
  expect test_tabs.becomes_true(20s, () => not is_on(tab, "Lower"))
  expect counts(tab, 0).1 == 216 or note(tab) == caught
}

test "she says for six seconds that the cloth is caught, and again if a second try fails" {
  set_time_limit(240s)
  tab = given_up()
  tab.click(bolt_button(0))
  wait(5700ms)
  expect note(tab) == caught
  wait(300ms)
  expect note(tab) != caught
  tab.click("Lower")
  wait(5100ms)
  expect not is_on(tab, "Lower") and note(tab) == caught
}

test "a move, another bolt or a pinch clears that from the note" {
  set_time_limit(240s)
  tab = given_up()
  target = each("Lower", "Snap", bolt_button(1), "")
  if target == "" {
    point(tab, 450.0, 240.0)
    tab.pointer_down()
  } else {
    tab.click(target)
  }

  wait(100ms)
  expect note(tab) != caught
}

test "the note never says that a free bolt is caught" {
  set_time_limit(240s)
  tab = opened()
  tab.resize(390, 844)
  always(
    () => note(tab) != caught,
    () => {
      tab.click("Lower")
      wait(2s)
      tab.click("Lower")
      tab.click("Wind back")
      expect test_tabs.becomes_true(5s, () => not is_on(tab, "Wind back"))
      tab.click("Lower")
      expect test_tabs.becomes_true(10s, () => tab.is_disabled("Lower"))
      wait(6s)
    },
  )
}

test "a pull frees a bolt that she has given up on, and Lower then takes all of it off" {
  set_time_limit(480s)
  tab = given_up()
  expect counts(tab, 0) == (153, 63)
  wait(2s)
  point(tab, 450.0, 240.0)
  tab.pointer_down()
  point(tab, 900.0, 150.0)
  wait(1s)
  tab.pointer_up()
  wait(6s)
  tab.click("Lower")
  expect test_tabs.becomes_true(15s, () => not is_on(tab, "Lower"))
  expect counts(tab, 0) == (0, 216)
}
