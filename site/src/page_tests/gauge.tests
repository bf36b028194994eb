// The gauge that sets the pull on a buried fold against its friction.
import test_tabs { css, wait }

import ../helpers/screen { counts, filled, gauge, is_painted, opened, point }
import ../helpers/twins { Twins }

with test_tabs

test "the gauge shows a buried fold holding, and then giving to a harder pull" {
  set_time_limit(240s)
  tab = opened()
  expect tab.is_disabled("Tug a fold")
  tab.click("Lower")
  wait(9s)
  expect counts(tab, 0) == (0, 216) and tab.is_disabled("Lower")
  expect tab.is_visible("That board is bare. Take another bolt, or tug a fold.")

  // This is the bottom of the pile. The hand pulls with 20 grams for each pixel that it moves.
  point(tab, 410.0, 630.0)
  tab.pointer_down()
  point(tab, 413.0, 630.0)
  wait(500ms)
  expect tab.texts(css(".force"))[0] == "Pull 60 g"
    and tab.is_visible("Friction is holding this fold.")
  expect not is_painted(tab, 900.0, 600.0)
  point(tab, 900.0, 630.0)
  expect test_tabs.becomes_true(1s, () => tab.is_visible("The pull wins, and the fold gives."))
  wait(2s)
  tab.pointer_up()
  expect is_painted(tab, 900.0, 600.0) and tab.count(css(".force")) == 0
}

test "the gauge's friction is the pull that it takes, and is less once the cotton is washed" {
  set_time_limit(240s)
  tab = opened()
  tab.click("Lower")
  wait(9s)
  point(tab, 410.0, 630.0)
  tab.pointer_down()
  wait(500ms)
  friction = gauge(tab).1

  // The hand gets there over several frames, so the pull rises past the friction.
  var has_given = false
  for tenths in 8..=14 {
    point(tab, 410.0 + F64(friction * tenths) / 200.0, 630.0)
    for _ in 0..3 {
      wait(34ms)
      (pull, limit) = gauge(tab)
      has_given = has_given or pull > limit
    }
  }

  expect has_given

  // A full bar is 2,000 grams.
  expect filled(tab, ".force:nth-child(1)").is_near(F64(gauge(tab).0) / 2000.0, 0.011)
  expect filled(tab, ".force:nth-child(2)").is_near(F64(gauge(tab).1) / 2000.0, 0.011)

  // No time passes here, so the load is the same. The two grips are 45 and 16 per cent.
  stiff = gauge(tab).1
  tab.press_in("Washed soft", "enter")
  expect stiff > 100 and (gauge(tab).1 - stiff * 16 / 45).abs() <= 1
}

test "a fold that's under light layers of washed cotton brings up the gauge" {
  set_time_limit(240s)
  var twins = Twins()
  twins.wash()
  twins.lower()
  (tab, joint) = (twins.tab, each(145, 175))
  var pile = copy twins.seller.stall
  pile.pinch(joint)
  tug = pile.tug() else panic("the fold isn't buried")
  point(tab, pile.place(joint).x, pile.place(joint).y)
  tab.pointer_down()
  expect gauge(tab) == (0, tug.load * 16 / 100)
  point(tab, pile.place(joint).x + 1.0, pile.place(joint).y)
  wait(500ms)
  expect gauge(tab).0 == 20 and tab.is_visible("Friction is holding this fold.")
}
