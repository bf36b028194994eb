// What takes a reason out of the note, and what leaves it there.
import test_tabs { wait }

import ../helpers/screen { bolt_button, is_on, note }
import ../helpers/twins { Twins }

with test_tabs

test "Start over clears a reason at once, and keeps the Prints no. and the cotton" {
  set_time_limit(240s)
  tab = Twins().tab
  tab.click("Washed soft")
  tab.type("Prints no.", " 29 ")
  tab.press("enter")
  tab.click("Sell")
  expect note(tab) == "She wants 2 yards of Hirondelles."
  tab.click("Start over")
  expect note(tab) == "Take hold of the cloth. Pull it, flick it or let it down."
  expect tab.value("Prints no.") == "29" and is_on(tab, "Washed soft")
}

test "a buyer's reason outlasts a move and a change of bolts, and goes after six seconds" {
  set_time_limit(240s)
  var twins = Twins()
  tab = twins.tab
  tab.resize(390, 844)
  twins.take_bolt(1)
  tab.click("Lower")
  wait(2s)
  tab.click("Lower")
  wait(4s)
  wanted = "She wants 2 yards of Disques."
  for button in ["Sell", "Fling", bolt_button(2)] {
    tab.click(button)
    expect note(tab) == wanted
    if button != "Sell" { wait(500ms) }
  }

  expect note(tab) == wanted
  wait(6s)
  expect note(tab) != wanted
}
