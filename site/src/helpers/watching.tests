// Watches the cloth as it moves, with a model of the bolt that shares nothing with the code's.
import math { tau }

import ../counter
import ../seller { Seller }
import ../stage { steps_per_second }
import ../stall { Stall }
import ../vector { Vector }

// Plays, and checks sixty times a second that no cloth is in the bolt or the furniture, or torn.
pub fn watch(edit seller: Seller, seconds: F64) {
  for step in 0..(seconds * F64(steps_per_second)).to_int_clamped() {
    seller.step()
    if step % 8 != 0 or seller.is_at_rest { continue }
    turn = outer_turn(seller.stall)
    for at, joint in seller.stall.cloth.stock.joints {
      place = seller.stall.place(at)
      expect stage.Solid.all.all(solid => solid.clearing(place).distance > -0.01)
      if place.y < stage.counter_top { expect depth_inside(turn, place) <= 2.5 }
      if joint is :hem { continue }
      expect (place - seller.stall.place(at - 1)).length() < 60.0
      expect not is_under_root(seller.stall, at)
    }
  }
}

pub fn expect_to_settle(take seller: Seller) {
  seller.stop()
  watch(edit seller, 20.0)
  expect seller.is_at_rest
  for at, joint in seller.stall.cloth.stock.joints {
    place = seller.stall.place(at)
    expect stage.Solid.all.all(solid => solid.clearing(place).distance > 0.0)
    expect seller.stall.pose().clearing(place).distance > -1.0
    if joint is not :hem {
      expect (place - seller.stall.place(at - 1)).length().is_near(10.0, 0.3)
    }
  }
}

// The outer turn of the chosen bolt, just as it's painted.
fn outer_turn(shown: Stall) -> List<Vector> {
  bolt = counter.shown_bolts(shown).last() else panic("the chosen bolt is always shown")
  middle = bolt.back.toward(bolt.front, 0.5)
  var turn = List<Vector>(), angle = 0.0
  for place in reverse bolt.spiral {
    if turn.last() is some(last) {
      angle += (last - middle).cross(place - middle)
        .atan2((last - middle).dot(place - middle))
        .abs()
    }

    if angle > tau { return turn }
    turn.push(place)
  }

  // Less than a turn is left, and it has no inside.
  []
}

// How far a place is inside a turn. This shares nothing with the core that the code keeps clear.
fn depth_inside(turn: [Vector], place: Vector) -> F64 {
  var is_inside = false, least = F64.infinity()
  for at, start in turn {
    end = turn[(at + 1) % turn.size]
    spans = (start.y > place.y) != (end.y > place.y)
    if spans and (place - start).cross(end - start) * (end.y - start.y) < 0.0 {
      is_inside = not is_inside
    }

    nearest = start.toward(end, place.share_along(start, end).clamp(0.0, 1.0))
    least = min(least, (place - nearest).length())
  }

  if is_inside { least } else { 0.0 }
}

// Whether a strip runs between the chosen bolt's board and the joint that's coming off it.
fn is_under_root(shown: Stall, strip: Size) -> Bool {
  last = shown.cloth.points.size - 1
  if not shown.is_attached() or strip == last { return false }
  (root, pose) = (shown.place(last), shown.pose())
  foot = pose.back.toward(pose.front, root.share_along(pose.back, pose.front).clamp(0.0, 1.0))
  (start, end) = (shown.place(strip - 1), shown.place(strip))
  (foot - root).cross(start - root) * (foot - root).cross(end - root) < 0.0
    and (end - start).cross(root - start) * (end - start).cross(foot - start) < 0.0
}
