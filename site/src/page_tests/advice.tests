// What the note says while a fold is held, and how long each sentence stays.
import random
import test_tabs { BrowserTab, css, wait }

import ../helpers/screen { gauge, is_on, is_painted, note, point }
import ../helpers/twins { Twins }
import ../stage
import ../vector { Vector }

with test_tabs

// Two flings of washed cotton, with the pointer down on the buried fold that's nearest to a spot
// at the mat's end. Returns where that fold is.
fn pinched_at_mat_end() -> (BrowserTab, Vector) {
  var twins = Twins()
  twins.wash()
  twins.fling()
  twins.fling()
  (tab, places) = (twins.tab, twins.seller.stall.cloth.points.map(stage.place_of))
  fold = places.min_by(place => (place - Vector(1030.0, 628.0)).length().to_int_clamped())
    else panic("no cloth is out")
  point(tab, fold.x, fold.y)
  tab.pointer_down()
  (tab, fold)
}

test "the note says when something's in the way of a fold, until the fold is lifted out" {
  set_time_limit(240s)
  (tab, fold) = pinched_at_mat_end()
  point(tab, fold.x + 60.0, fold.y)
  wait(800ms)
  expect note(tab) == "The pull wins, and the fold gives."
  wait(700ms)
  expect note(tab) == "Something's in the way. Try lifting it." and gauge(tab).0 > gauge(tab).1

  point(tab, fold.x - 40.0, fold.y - 10.0)
  expect test_tabs.becomes_true(500ms, () => note(tab) == "The pull wins, and the fold gives.")
  point(tab, fold.x - 200.0, fold.y - 200.0)
  wait(1500ms)
  expect note(tab) == "Pinch a buried fold by its pale edge, and tug."
  expect is_painted(tab, fold.x - 140.0, fold.y - 190.0)
}

test "a fold that friction is holding says so, for as long as it's held" {
  set_time_limit(240s)
  (tab, fold) = pinched_at_mat_end()
  point(tab, fold.x + 2.0, fold.y)
  wait(100ms)
  always(() => note(tab) == "Friction is holding this fold.", () => wait(5s))
  expect 30 < gauge(tab).0 < gauge(tab).1
}

test "as the seller tugs a fold, the note says that it holds and then that it gives, in good time" {
  set_time_limit(480s)
  var twins = Twins()
  tab = twins.tab
  tab.resize(390, 844)
  twins.lower_to(152)
  twins.cut()
  tab.set_frame_rate(40)
  var notes: List<Text> = [note(tab)], changed_at = -20
  tab.click("Tug a fold")
  for frame in 0..200 {
    wait(25ms)
    if not is_on(tab, "Tug a fold") { break }
    if notes.last() == note(tab) { continue }
    expect frame - changed_at >= 20
    notes.push(note(tab))
    changed_at = frame
  }

  expect notes[1] == "Friction is holding this fold."
  expect notes.has("The pull wins, and the fold gives.")
  expect note(tab) == "Pinch a buried fold by its pale edge, and tug."
}

// The sentences that the gauge bears out, as it stands.
fn sentences_for_gauge(tab: BrowserTab) -> List<Text> {
  if tab.count(css(".force")) == 0 { return ["Pinch a buried fold by its pale edge, and tug."] }
  (pull, friction) = gauge(tab)
  if friction >= 2000 { return ["It's too deep to shift. Try higher up."] }
  if pull <= friction { return ["Friction is holding this fold."] }
  ["The pull wins, and the fold gives.", "Something's in the way. Try lifting it."]
}

test "however a fold is pulled, each sentence stays half a second, and is never a second late" {
  set_time_limit(480s)
  var rng = random.new(each(0..2)), twins = Twins()
  tab = twins.tab
  tab.resize(390, 844)
  twins.lower_to(116)
  twins.cut()
  tab.set_frame_rate(40)
  pile = twins.seller.stall
  buried = List.filled_by(116, at => Size(at)).filter(joint => pile.is_covered(joint))
  fold = pile.place(buried[rng.below(buried.size)])
  point(tab, fold.x, fold.y)
  tab.pointer_down()

  // There are 40 frames to the second.
  var shown = note(tab)
  var changed_at = 0
  var changes = 0
  var due: List<List<Text>> = [sentences_for_gauge(tab)]
  for frame in 1..=240 {
    if rng.below(8) == 0 {
      point(tab, fold.x + [0.0, 4.0, 12.0, 40.0][rng.below(4)], fold.y)
    }

    wait(25ms)
    due.push(sentences_for_gauge(tab))
    if note(tab) != shown {
      expect frame - changed_at >= 20
      (shown, changed_at, changes) = (note(tab), frame, changes + 1)
    }

    expect due[max(frame - 39, 0)..].any(sentences => sentences.has(shown))
  }

  expect changes >= 2
}

test "letting go of a fold, or a refusal, changes the note at once" {
  set_time_limit(240s)
  (tab, _) = pinched_at_mat_end()
  expect note(tab) == "Friction is holding this fold."
  tab.pointer_up()
  expect note(tab) == "Pinch a buried fold by its pale edge, and tug."
  tab.pointer_down()
  expect note(tab) == "Friction is holding this fold."
  tab.press_in("Sell", "enter")
  expect note(tab) == "Cut it off the bolt first." and tab.count(css(".force")) == 2
  wait(6100ms)
  expect note(tab) == "Friction is holding this fold."
}
