// The Prints no., and the prints that it puts on the swatches and the cloth.
import test_tabs { BrowserTab, css, open_tab, wait }

import ../helpers/screen { bolt_button, opened, scale }
import ../helpers/twins { Twins }

with test_tabs

test "a number brings back its prints" {
  set_time_limit(120s)
  tab = open_tab("/")
  names = tab.texts(css(".bolt strong"))
  expect names == ["Disques", "Feuilles de gombo", "Hirondelles", "L'œil de ma rivale"]
  tab.click("New prints")
  expect tab.texts(css(".bolt strong")) != names and tab.value("Prints no.") != "4"

  for typed in ["4", "0", "wax"] {
    tab.type("Prints no.", typed)
    tab.press("enter")
    expect tab.texts(css(".bolt strong")) == names
  }

  for bolt, ground in ["e3256b", "1c9a48", "ffc013", "f2571b"] {
    color = tab.color_at(css(".bolt:nth-child({bolt + 1}) .swatch"), 0.0, 20.0)
    expect "{color.r.hex(2)}{color.g.hex(2)}{color.b.hex(2)}" == ground
  }
}

test "a number that has no prints is refused, with the range that there is" {
  set_time_limit(120s)
  tab = open_tab("/")
  for typed in ["1", "9999"] {
    tab.type("Prints no.", typed)
    tab.press("enter")
    expect tab.value("Prints no.") == typed
      and not tab.is_visible("Choose a number from 1 to 9999.")
  }

  tab.type("Prints no.", each("0", "10000", "wax", ""))
  tab.press("enter")
  expect tab.is_visible("Choose a number from 1 to 9999.") and tab.value("Prints no.") == "9999"
}

// How much redder than green the hanging cloth is, on the whole.
fn redness(tab: BrowserTab) -> Int {
  zoom = scale(tab)
  colors = List.filled_by(
    24,
    at => tab.color_at(
      css(".cloth"),
      (440.0 + 7.0 * F64(at)) * zoom,
      (300.0 + 3.0 * F64(at)) * zoom,
    ),
  )
  colors.sum(color => color.r - color.g) / 24
}

test "the cloth is painted in the print of the bolt that it comes from" {
  set_time_limit(120s)
  tab = opened()
  expect redness(tab) > 20
  tab.click(bolt_button(1))
  wait(4s)
  expect redness(tab) < 0
}

test "cloth that's at rest is painted again when the prints change" {
  set_time_limit(120s)
  tab = Twins().tab
  expect redness(tab) > 20

  // The first bolt of these is green.
  tab.type("Prints no.", "1")
  tab.press("enter")
  wait(100ms)
  expect redness(tab) < 0
}
