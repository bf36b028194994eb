// The buttons for the seller's moves, the bolts and Start over.
import test_tabs { css, open_tab, wait }

import ../helpers/screen { bolt_button, counts, filled, is_on, is_painted, opened }

with test_tabs

test "the first bolt hangs over the counter, and Lower pays it out until it's pressed again" {
  set_time_limit(120s)
  tab = opened()
  expect 15 <= counts(tab, 0).1 <= 42 and counts(tab, 1) == (216, 0)
  expect is_painted(tab, 520.0, 340.0) and not is_painted(tab, 500.0, 570.0)
  expect tab.is_disabled("Wind back")

  tab.click("Lower")
  wait(2s)
  tab.click("Lower")
  wait(1s)
  stopped = counts(tab, 0)
  wait(1s)
  expect counts(tab, 0) == stopped and 70 <= stopped.1 <= 115
  expect is_painted(tab, 500.0, 570.0)
  expect filled(tab, ".bolt:nth-child(1)").is_near(F64(stopped.0) / 216.0, 0.011)

  tab.click("Wind back")
  wait(4s)
  expect counts(tab, 0).1 <= 42 and tab.is_disabled("Wind back")
}

test "taking another bolt leaves the first one's cloth on the mat, until Start over" {
  set_time_limit(120s)
  tab = opened()
  tab.click("Washed soft")
  tab.click(each("Fling", "Snap"))
  wait(2s)
  tab.click(bolt_button(2))
  wait(3s)
  expect counts(tab, 0).1 > 54 and counts(tab, 2).1 >= 15
  expect is_on(tab, bolt_button(2))

  tab.click("Start over")
  expect counts(tab, 0).0 > 190 and counts(tab, 2) == (216, 0)
  expect is_on(tab, "Washed soft")
}

test "looking at each bolt of a fresh stall costs no cloth, even when it's washed" {
  set_time_limit(240s)
  tab = open_tab("/")
  tab.set_frame_rate(30)
  tab.click("Washed soft")
  tab.click("Start over")
  wait(10s)
  expect 15 <= counts(tab, 0).1 <= 54
  for bolt in 1..4 {
    tab.click(bolt_button(bolt))
    wait(8s)
  }

  expect tab.texts(css(".count"))[..3].all(text => text == "216 wound + 0 out")
  expect 15 <= counts(tab, 3).1 <= 54
}
