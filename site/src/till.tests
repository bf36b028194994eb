import test_tabs { BrowserTab, css, open_tab, wait }

import ./helpers/screen { bolt_button, count_text, is_painted, note, point, scale }
import ./helpers/twins { Twins }

with test_tabs

fn figure(tab: BrowserTab, label: Str) -> Text {
  at = tab.texts(css(".figures dt")).find(label) else panic("{label} isn't shown")
  tab.texts(css(".figures dd"))[at]
}

fn order(tab: BrowserTab) -> Text { tab.texts(css(".order p")).join("") }
fn money(tab: BrowserTab) -> (Text, Text) { (figure(tab, "Takings"), figure(tab, "Given away")) }

// What Sell or Sew back says. It mustn't change a figure.
fn refused(tab: BrowserTab, button: Str = "Sell") -> Text {
  before = tab.texts(css(".till, .count"))
  tab.click(button)
  expect tab.texts(css(".till, .count")) == before
  note(tab)
}

test "the measure follows the attached end, and Cut is off while there's none" {
  set_time_limit(240s)
  var twins = Twins()
  expect figure(twins.tab, "Measure") == "1 yd 0 in"
  twins.lower_to(77)
  tab = twins.tab
  expect figure(tab, "Measure") == "2 yd 5 in" and not tab.is_disabled("Cut")
  tab.click("Cut")
  expect figure(tab, "Measure") == "0 yd 0 in" and count_text(tab, 0) == "139 wound + 77 out"
  expect tab.is_disabled("Cut") and tab.attribute("Lower", "aria-pressed") == "false"
  tab.set_frame_rate(30)
  wait(3s)
  expect figure(tab, "Measure") == "0 yd 15 in" and count_text(tab, 0) == "124 wound + 92 out"
  expect not tab.is_disabled("Cut")
}

test "the first buyer turns down a yard and an uncut end, and pays for 77 strips once they're cut" {
  set_time_limit(240s)
  var twins = Twins()
  tab = twins.tab
  expect order(tab) == "Buyer 1 of 8 wants 2 yards of Disques" and money(tab) == ("0 F", "0 in")
  expect refused(tab) == "She wants 2 yards of Disques."
  wait(7s)
  expect note(tab) == "Take hold of the cloth. Pull it, flick it or let it down."
  twins.lower_to(77)
  expect refused(tab) == "Cut it off the bolt first."
  twins.cut()
  expect note(tab) != "Cut it off the bolt first." and is_on_mat(tab)
  tab.click("Sell")
  expect money(tab) == ("3,000 F", "5 in") and order(tab).starts_with("Buyer 2 of 8 wants")
  expect count_text(tab, 0) == "124 wound + 15 out + 77 sold"
    and count_text(tab, 1) == "216 wound + 0 out"
  wait(100ms)
  expect not is_on_mat(tab)

  tab.click("Start over")
  expect order(tab) == "Buyer 1 of 8 wants 2 yards of Disques" and money(tab) == ("0 F", "0 in")
  expect count_text(tab, 0) == "216 wound + 0 out"
}

// Whether cloth is painted on the mat, under the counter's lip.
fn is_on_mat(tab: BrowserTab) -> Bool { is_painted(tab, 480.0, 580.0) }

test "Sell says when her length is under other cloth" {
  set_time_limit(240s)
  tab = open_tab("/")
  tab.set_frame_rate(30)
  for bolt in 0..2 {
    tab.click(bolt_button(bolt))
    tab.click("Lower")
    wait(3s)
  }

  expect refused(tab) == "It's under other cloth. Pull it free."
}

test "a drag goes on through the sale of other cloth, and ends with the sale of its own" {
  set_time_limit(240s)
  var twins = Twins()
  twins.lower_to(77)
  twins.cut()
  (tab, is_on_sold) = (twins.tab, each(false, true))
  held = twins.seller.stall.place(if is_on_sold { 77 } else { 80 })
  point(tab, held.x, held.y)
  tab.pointer_down()
  expect tab.count(css(".holding")) == 1
  tab.press_in("Sell", "enter")
  expect money(tab) == ("3,000 F", "5 in")
  expect tab.count(css(".holding")) == if is_on_sold { 0 } else { 1 }
  point(tab, 900.0, 200.0)
  wait(1s)
  expect figure(tab, "Measure").starts_with(if is_on_sold { "0 yd 15 in" } else { "1 yd" })
}

test "a remnant that's all out is still measured, and its board isn't bare until it's lowered off" {
  set_time_limit(240s)
  var twins = Twins()
  twins.lower_to(210)
  twins.cut()
  tab = twins.tab
  tab.click("Sell")
  expect money(tab) == ("3,000 F", "138 in") and count_text(tab, 0) == "0 wound + 6 out + 210 sold"
  expect figure(tab, "Measure") == "0 yd 6 in" and not tab.is_disabled("Cut")
  expect note(tab) == "Take hold of the cloth. Pull it, flick it or let it down."
  tab.click("Lower")
  wait(2s)
  expect count_text(tab, 0) == "0 wound + 6 out + 210 sold" and tab.is_disabled("Cut")
  expect note(tab) == "That board is bare. Take another bolt, or tug a fold."
}

// Sends everyone off, and returns what they wanted.
fn eight_orders(tab: BrowserTab) -> List<Text> {
  List.filled_by(8, at => {
    wanted = order(tab)
    expect wanted.starts_with("Buyer {at + 1} of 8 wants")
    tab.click("Not today")
    wanted
  })
}

// The orders with each print's name replaced by its bolt's number.
fn by_bolt(tab: BrowserTab, wanted: [Text]) -> List<Text> {
  names = tab.texts(css(".bolt strong"))
  wanted.map(words => {
    bolt = names.find_where(name => words.ends_with(name)) else panic("no bolt has that print")
    words.replace(names[bolt], "bolt {bolt + 1}")
  })
}

test "eight who are sent off end the day, and the same Prints no. brings the same eight again" {
  set_time_limit(240s)
  tab = open_tab("/")
  tab.set_frame_rate(30)
  wait(2s)
  first_day = by_bolt(tab, eight_orders(tab))
  expect order(tab)
    == "The day is over. 0 buyers served, 0 F taken, 0 inches given, 864 inches unsold."
  expect tab.is_disabled("Sell") and tab.is_disabled("Not today")
  tab.click("Fling")
  wait(2s)
  expect count_text(tab, 0) == "111 wound + 105 out" and order(tab).ends_with("864 inches unsold.")

  tab.click("Start over")
  expect by_bolt(tab, eight_orders(tab)) == first_day
  tab.type("Prints no.", "5")
  tab.press("enter")
  tab.click("Start over")
  other_day = by_bolt(tab, eight_orders(tab))
  expect other_day[0] == "Buyer 1 of 8 wants 2 yards of bolt 1" and other_day[1..] != first_day[1..]
}

// The color at the edge of a swatch, which is its print's ground.
fn ground_of(tab: BrowserTab, within: Str) -> (Int, Int, Int) {
  color = tab.color_at(css("{within} .swatch"), 0.0, 20.0)
  (color.r, color.g, color.b)
}

test "an order keeps its bolt and yards when the prints change, and shows that bolt's swatch" {
  set_time_limit(240s)
  tab = open_tab("/")
  for seed in ["5", "77", "9999", "4", "4", "4"] {
    tab.click("Not today")
    before = by_bolt(tab, [order(tab)])
    tab.type("Prints no.", seed)
    tab.press("enter")
    expect by_bolt(tab, [order(tab)]) == before
    number = before[0].words().list().last() else panic("there's no order")
    expect ground_of(tab, ".order") == ground_of(tab, ".bolt:nth-child({number})")
  }
}

test "four whole bolts end the day with nothing unsold" {
  set_time_limit(300s)
  tab = open_tab("/")
  tab.set_frame_rate(30)
  var yards = 0
  for served in 0..4 {
    numbers = by_bolt(tab, [order(tab)])[0].words().list().filter_map(word => word.to_int())
    [_, _, wanted, bolt] = numbers else panic("that isn't an order")
    yards += wanted
    tab.click(bolt_button(bolt - 1))
    tab.click("Lower")
    expect test_tabs.becomes_true(15s, () => tab.is_disabled("Lower"))
    tab.click("Sell")
    expect count_text(tab, bolt - 1) == "0 wound + 0 out + 216 sold"
    expect served > 0 or money(tab) == ("3,000 F", "144 in")
    expect served == 3 or note(tab) == "That board is bare. Take another bolt."
  }

  (takings, given) = ((1500 * yards).with_commas(), 864 - 36 * yards)
  expect order(tab)
    == "The day is over. 4 buyers served, {takings} F taken, {given} inches given, 0 inches unsold."
  expect tab.is_disabled("Sell") and note(tab) == "Every inch is sold. Start over for a new day."
}

test "Sew back mends a cut that was too short, and the buyer then pays for a longer one" {
  set_time_limit(240s)
  var twins = Twins()
  if each(false, true) { twins.wash() }
  tab = twins.tab
  expect tab.is_disabled("Sew back")
  twins.lower_to(63)
  twins.cut()
  expect refused(tab) == "She wants 2 yards of Disques." and is_on_mat(tab)
  tab.click("Sew back")
  expect count_text(tab, 0) == "216 wound + 0 out" and tab.is_disabled("Sew back")
  expect note(tab) == "Take hold of the cloth. Pull it, flick it or let it down."
  wait(100ms)
  expect not is_on_mat(tab)
  twins.seller.sew_back()
  twins.settle()
  expect count_text(tab, 0) == "180 wound + 36 out" and figure(tab, "Measure") == "1 yd 0 in"
  expect order(tab) == "Buyer 1 of 8 wants 2 yards of Disques" and money(tab) == ("0 F", "0 in")

  twins.lower_to(77)
  twins.cut()
  tab.click("Sell")
  expect money(tab) == ("3,000 F", "5 in")
}

test "Sew back works once the day is over, and leaves the summary as it was" {
  set_time_limit(240s)
  var twins = Twins()
  if each(false, true) { twins.wash() }
  twins.lower_to(63)
  twins.cut()
  _ = eight_orders(twins.tab)
  twins.sew_back()
  expect count_text(twins.tab, 0) == "180 wound + 36 out"
  expect order(twins.tab)
    == "The day is over. 0 buyers served, 0 F taken, 0 inches given, 864 inches unsold."
}

test "Sew back is for the chosen print, and says when that's covered, with or without a buyer" {
  set_time_limit(240s)
  tab = open_tab("/")
  tab.set_frame_rate(30)
  wait(2s)
  tab.click("Cut")
  expect not tab.is_disabled("Sew back")
  tab.click(bolt_button(1))
  expect tab.is_disabled("Sew back")
  tab.click("Lower")
  wait(3s)
  tab.click(bolt_button(0))
  expect refused(tab, button: "Sew back") == "It's under other cloth. Pull it free."
  _ = eight_orders(tab)
  expect tab.count(css(".refusal")) == 0
  expect refused(tab, button: "Sew back") == "It's under other cloth. Pull it free."
}

test "Sew back says when the cloth between is sold, for as long as Sell would" {
  set_time_limit(240s)
  var twins = Twins()
  tab = twins.tab
  for strips in [63, 77] {
    twins.lower_to(strips)
    twins.cut()
  }

  tab.click("Sell")
  unmatched = "The print wouldn't match. The cloth between is sold."
  expect refused(tab, button: "Sew back") == unmatched
  wait(5900ms)
  expect note(tab) == unmatched
  wait(200ms)
  expect note(tab) != unmatched
  for button in ["Not today", "Cut"] {
    expect refused(tab, button: "Sew back") == unmatched
    tab.click(button)
    expect note(tab) != unmatched and money(tab) == ("3,000 F", "5 in")
  }
}

test "Sew back takes the cloth out of the player's hand" {
  set_time_limit(240s)
  var twins = Twins()
  twins.cut()
  tab = twins.tab
  held = twins.seller.stall.place(0)
  point(tab, held.x, held.y)
  tab.pointer_down()
  expect tab.count(css(".holding")) == 1
  tab.press_in("Sew back", "enter")
  expect tab.count(css(".holding")) == 0 and count_text(tab, 0) == "216 wound + 0 out"
}

test "a press on a remnant that moves a pixel leaves it on its board, and the sale goes ahead" {
  set_time_limit(480s)
  var twins = Twins()
  twins.tab.resize(390, 844)
  twins.lower_to(196)
  twins.cut()
  tab = twins.tab
  for (is_finger, time) in [(true, 500ms), (true, 3s), (false, 500ms), (false, 3s)] {
    if not is_finger { tab.resize(1280, 800) }
    (x, y) = (336.0 * scale(tab), 297.0 * scale(tab))
    if is_finger {
      tab.finger_down(css(".cloth"), x, y)
      tab.finger_move(css(".cloth"), x, y + 1.0)
    } else {
      tab.point_at(css(".cloth"), x, y)
      tab.pointer_down()
      tab.point_at(css(".cloth"), x, y + 1.0)
    }

    wait(time)
    expect tab.count(css(".holding")) == 1
    if is_finger { tab.finger_up() } else { tab.pointer_up() }
    wait(2s)
    expect figure(tab, "Measure") == "0 yd 20 in"
  }

  tab.click("Sell")
  expect money(tab) == ("3,000 F", "124 in")
}

test "with one bolt sold and the others lowered off, the note says that what's left is on the mat" {
  set_time_limit(480s)
  tab = Twins().tab
  tab.resize(390, 844)
  for bolt in 0..4 {
    tab.click(bolt_button(bolt))
    tab.click("Lower")
    expect test_tabs.becomes_true(15s, () => tab.is_disabled("Lower"))
    if bolt == 0 { tab.click("Sell") }
  }

  expect note(tab) == "All that's left is on the mat. Rummage in the pile, or start over."
  expect money(tab) == ("3,000 F", "144 in")
}

test "the rest of a bolt is sold from on top of a cut length, which then goes on the bare board" {
  set_time_limit(480s)
  var twins = Twins()
  tab = twins.tab
  tab.resize(390, 844)
  twins.lower_to(78)
  twins.cut()
  twins.lower()
  tab.click("Sell")
  expect money(tab) == ("3,000 F", "66 in") and count_text(tab, 0) == "0 wound + 78 out + 138 sold"
  tab.click("Sew back")
  wait(6s)
  expect count_text(tab, 0) == "52 wound + 26 out + 138 sold"
}

test "a new Prints no. renames a waiting buyer's print, and draws the next buyer's order" {
  set_time_limit(240s)
  var twins = Twins()
  twins.lower_to(78)
  twins.cut()
  tab = twins.tab
  tab.type("Prints no.", "29")
  tab.press("enter")
  expect order(tab) == "Buyer 1 of 8 wants 2 yards of Hirondelles"
  tab.click("Sell")
  expect money(tab) == ("3,000 F", "6 in")
  expect order(tab) == "Buyer 2 of 8 wants 3 yards of Hirondelles"
}
