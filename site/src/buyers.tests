import test_tabs { BrowserTab, css, open_tab, wait }

import ./helpers/screen { scale }

with test_tabs

// The color at a place on a buyer's canvas, which is 150 by 360 of the stage's pixels.
fn color_on(tab: BrowserTab, buyer: Str, x: F64, y: F64) -> Text {
  zoom = scale(tab)
  color = tab.color_at(css(buyer), x * zoom, y * zoom)
  if color.a == 0 { "none" } else { "{color.r.hex(2)}{color.g.hex(2)}{color.b.hex(2)}" }
}

test "a buyer who's served walks off with her print, and one who's sent off with nothing" {
  set_time_limit(120s)
  tab = open_tab("/")
  tab.set_frame_rate(30)
  tab.click("Lower")
  wait(3s)
  tab.click("Cut")
  wait(1s)
  first_blouse = color_on(tab, ".waiting", 75.0, 150.0)
  expect color_on(tab, ".waiting", 115.0, 47.0) == "none"

  button = each("Sell", "Not today")
  tab.click(button)
  expect color_on(tab, ".leaving", 75.0, 150.0) == first_blouse
  expect color_on(tab, ".leaving", 115.0, 47.0) == if button == "Sell" { "e3256b" } else { "none" }
  expect color_on(tab, ".waiting", 75.0, 150.0) != first_blouse
  wait(3s)
  expect tab.count(css(".leaving")) == 0 and tab.count(css(".waiting")) == 1
}

test "nobody is left at closing, and Start over brings back just the first buyer" {
  set_time_limit(120s)
  tab = open_tab("/")
  for _ in 0..8 { tab.click("Not today") }
  expect tab.count(css(".waiting")) == 0
  tab.click("Start over")
  expect tab.count(css(".buyer")) == 1 and tab.count(css(".waiting")) == 1
  tab.click("Not today")
  expect tab.count(css(".leaving")) == 1
}
