import test_tabs { BrowserTab, css, open_tab, wait }

import ../seller { Move, Seller }
import ../stage
import ../stock { BoltId }
import ./playing
import ./screen { bolt_button, caught, is_on, note }

// The page, and a seller of the test's own who is told to do the same. The physics is exact, so as
// long as each move starts from rest, she knows where all the page's cloth lies.
pub data Twins { tab: BrowserTab, seller: Seller }

pub fn Twins.new() -> Twins {
  var twins = Twins { tab: open_tab("/"), seller: Seller() }
  twins.tab.set_frame_rate(30)
  twins.settle()
  twins
}

pub fn Twins.settle(edit self) {
  var steps = 0
  while not @seller.is_at_rest {
    @seller.step()
    steps += 1
  }

  wait(1s * steps / stage.steps_per_second + 200ms)
}

// At 40 frames a second, each frame is just 12 steps, so she can also keep up with moving cloth.
pub fn Twins.keep_in_step(self) {
  @tab.set_frame_rate(40)
  wait(100ms)
}

pub fn Twins.press(edit self, button: Str, move: Move) {
  @tab.click(button)
  @seller.start(move)
}

pub fn Twins.play(edit self, tenths: Int) {
  for _ in 0..tenths * stage.steps_per_second / 10 { @seller.step() }
  wait(100ms * tenths)
}

pub fn Twins.wash(edit self) {
  @tab.click("Washed soft")
  @seller.set_finish(:washed)
  @settle()
}

pub fn Twins.lower(edit self) {
  @press("Lower", :lower)
  @settle()
}

pub fn Twins.fling(edit self) {
  @press("Fling", :fling)
  @settle()
}

// Presses Lower, and goes on a frame at a time until just so many strips are attached.
pub fn Twins.lower_to(edit self, strips: Int) {
  @keep_in_step()
  @tab.click("Lower")
  playing.lower_to(edit @seller, strips, advance: one_frame)
  expect @seller.stall.attached_strips() == strips
}

fn one_frame(edit seller: Seller) {
  for _ in 0..12 { seller.step() }
  wait(25ms)
}

// Whips the end back over the bolt so that it jams, and leaves Lower on.
pub fn Twins.jam(edit self) {
  @keep_in_step()
  for (button, move, tenths) in [("Fling", Move.fling, 6), ("Wind back", :wind_back, 5)] {
    @press(button, move)
    @play(tenths)
  }

  @press("Lower", :lower)
}

pub fn Twins.cut(edit self) {
  @tab.click("Cut")
  @seller.cut()
  @tab.set_frame_rate(30)
  @settle()
}

pub fn Twins.sew_back(edit self) {
  @tab.click("Sew back")
  @seller.sew_back() catch _ { panic("she hasn't sewn it") }
  @settle()
}

pub fn Twins.take_bolt(edit self, bolt: BoltId) {
  @tab.click(bolt_button(bolt))
  @seller.take_bolt(bolt)
  @settle()
}

// A small page, five seconds after its bolt has jammed.
pub fn given_up() -> BrowserTab {
  var twins = Twins()
  tab = twins.tab
  tab.resize(390, 844)
  twins.jam()
  wait(4900ms)
  expect is_on(tab, "Lower") and note(tab) != caught
  wait(300ms)
  expect not is_on(tab, "Lower") and note(tab) == caught and tab.count(css(".refusal")) == 1
  tab
}
