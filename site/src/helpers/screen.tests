// Ways to read the page, and to point at its picture. A place is in the stage's 1280 by 680 pixels.
import test_tabs { BrowserTab, css, open_tab, wait }

pub const caught = "The cloth is caught on the bolt. Pull it free, or cut it."

// A page whose first bolt has been laid out.
pub fn opened() -> BrowserTab {
  tab = open_tab("/")
  tab.set_frame_rate(30)
  wait(3s)
  tab
}

pub fn note(tab: BrowserTab) -> Text { tab.texts(css(".caption p")).join("") }

pub fn is_on(tab: BrowserTab, button: Str) -> Bool {
  tab.attribute(button, "aria-pressed") == "true"
}

pub fn bolt_button(bolt: Int) -> Text { css(".bolt:nth-child({bolt + 1})") }

// What a bolt's button says about its strips.
pub fn count_text(tab: BrowserTab, bolt: Int) -> Text { tab.texts(css(".count"))[bolt] }

// A bolt's wound and unwound strips, as its button gives them. They have to add up to six yards.
pub fn counts(tab: BrowserTab, bolt: Int) -> (Int, Int) {
  [wound, unwound] = count_text(tab, bolt).words().list().filter_map(word => word.to_int())
    else panic("not two numbers")
  expect wound + unwound == 216
  (wound, unwound)
}

// The grams of pull and of friction that the gauge shows.
pub fn gauge(tab: BrowserTab) -> (Int, Int) {
  [pull, friction] = tab.texts(css(".force")) else panic("the gauge isn't up")
  (grams(pull, "Pull"), grams(friction, "Friction"))
}

fn grams(text: Str, label: Str) -> Int {
  [first, number, "g"] = text.words().list() else panic("not a force")
  expect first == label
  number.replace(",", "").to_int() else panic("not a number")
}

// How much of one of the page's bars is filled, from 0 to 1.
pub fn filled(tab: BrowserTab, row: Str) -> F64 {
  tab.bounding_box(css("{row} .bar span")).width / tab.bounding_box(css("{row} .bar")).width
}

// The window's pixels to each of the stage's.
pub fn scale(tab: BrowserTab) -> F64 { tab.bounding_box(css(".cloth")).width / 1280.0 }

pub fn point(tab: BrowserTab, x: F64, y: F64) {
  zoom = scale(tab)
  tab.point_at(css(".cloth"), x * zoom, y * zoom)
}

// Whether any cloth is painted at a place.
pub fn is_painted(tab: BrowserTab, x: F64, y: F64) -> Bool {
  zoom = scale(tab)
  tab.color_at(css(".cloth"), x * zoom, y * zoom).a == 255
}
