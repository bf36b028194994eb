import test_tabs { BrowserTab, css, open_tab, wait }

import ./helpers { Twins }

with test_tabs

fn figure(tab: BrowserTab, label: Str) -> Text {
  at = tab.texts(css(".figures dt")).find(label) else panic("{label} isn't shown")
  tab.texts(css(".figures dd"))[at]
}

fn count(tab: BrowserTab, bolt: Int) -> Text { tab.texts(css(".count"))[bolt] }

test "the measure follows the attached end, and Cut is off while there's none" {
  set_time_limit(240s)
  var twins = Twins()
  expect figure(twins.tab, "Measure") == "1 yd 0 in"
  twins.lower_to(77)
  tab = twins.tab
  expect figure(tab, "Measure") == "2 yd 5 in" and not tab.is_disabled("Cut")
  tab.click("Cut")
  expect figure(tab, "Measure") == "0 yd 0 in" and count(tab, 0) == "139 wound + 77 out"
  expect tab.is_disabled("Cut") and tab.attribute("Lower", "aria-pressed") == "false"
  tab.set_frame_rate(30)
  wait(3s)
  expect figure(tab, "Measure") == "0 yd 27 in" and count(tab, 0) == "112 wound + 104 out"
  expect not tab.is_disabled("Cut")
}
