// A press that hardly moves, or that moves backward, draws no cloth.
import math { tau }
import random

import ../friction { Finish }
import ../helpers/playing { after_move, fresh, lower_to, play, sell_last_length }
import ../seller { Move, Seller }
import ../vector { Vector }

// Any amount is out, of a bolt of any size and in either cotton, and the stall is at rest.
fn settled_at_random(edit rng: random.Rng) -> Seller {
  var seller = fresh(Finish.all[rng.below(2)])
  if rng.below(3) > 0 {
    lower_to(edit seller, if rng.below(2) == 0 { 176 + rng.below(40) } else { 1 + rng.below(175) })
    seller.cut()
    sell_last_length(edit seller)
  }

  play(edit seller, 3.0)
  if seller.stall.wound() > 60 {
    seller.start([Move.lay_out, :lower, :fling][rng.below(3)])
    play(edit seller, 0.6 * rng.float())
    seller.stop()
  }

  play(edit seller, 20.0)
  expect seller.is_at_rest
  seller
}

test "a press on a settled bolt that moves half an inch or less unwinds nothing, and drops nothing" {
  set_time_limit(300s)
  var rng = random.new(each(0..24)), seller = settled_at_random(edit rng)
  (wound, attached) = (seller.stall.wound(), seller.stall.attached_strips())
  for _ in 0..8 {
    // Half of the presses are on the cloth that still lies on the bolt.
    count = seller.stall.cloth.points.size
    joint = count - 1 - rng.below(if rng.below(2) == 0 { min(count, 10) } else { count })
    pinch = seller.stall.place(joint)
    seller.hand_over(joint)
    for _ in 0..=rng.below(6) {
      angle = rng.float() * tau
      seller.guide_hand(pinch + Vector(angle.cos(), angle.sin()) * [1.0, 4.99][rng.below(2)])
      play(edit seller, [0.1, 0.1, 0.5, 1.5][rng.below(4)])
    }

    seller.stop()
    play(edit seller, [0.1, 3.0][rng.below(2)])
    expect (seller.stall.wound(), seller.stall.attached_strips()) == (wound, attached)
  }
}

test "wherever cloth is pinched and taken, a drag backward never sends the hand forward" {
  set_time_limit(120s)
  var rng = random.new(each(0..4)), seller = after_move(:lower, 3.0 * rng.float())
  for joint in 0..seller.stall.cloth.points.size {
    var pointer = seller.stall.place(joint)
    seller.hand_over(joint)
    for _ in 0..20 {
      before = seller.stall.hand?.target else panic("the hand has let go")
      way = Vector(rng.float() - 0.5, rng.float() - 0.5) * [2.0, 40.0, 600.0][rng.below(3)]
      pointer += way
      seller.guide_hand(pointer)
      after = seller.stall.hand?.target else panic("the hand has let go")
      expect way.x > 0.0 or after.x <= before.x
    }
  }
}
