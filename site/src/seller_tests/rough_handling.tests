// Cloth that's whipped and jerked about stays whole and out of the bolt, and then settles.
import random

import ../friction { Finish }
import ../helpers/playing { after_move, fresh, play, ready }
import ../helpers/watching { expect_to_settle, watch }
import ../seller { Move, Seller }
import ../vector { Vector }

// Presses buttons and jerks the cloth about at random, for some twenty seconds.
fn handled_roughly(seed: Int) -> Seller {
  var rng = random.new(seed), seller = ready()
  for _ in 0..60 {
    count = seller.stall.cloth.points.size
    match rng.below(8) {
      0 => seller.take_bolt(rng.below(4))
      1 => seller.set_finish(Finish.all[rng.below(2)])
      2 | 3 => seller.start(Move.all[rng.below(Move.all.size)])
      4 | 5 if count > 0 => seller.hand_over(rng.below(count))
      else => {}
    }

    seller.guide_hand(Vector(rng.float() * 1600.0 - 200.0, rng.float() * 900.0 - 100.0))
    watch(edit seller, rng.float() * 0.7)
  }

  seller
}

test "after rough handling, the cloth settles with every strip its own length" {
  set_time_limit(300s)
  expect_to_settle(handled_roughly(each(0..6)))
}

// These once stretched strips to many yards, and sent them through the mat.
test "cloth that's jerked into a jam doesn't tear itself apart" {
  set_time_limit(300s)
  expect_to_settle(handled_roughly(each(4, 82, 118, 169, 353)))
}

// These once pushed cloth deep into a turning bolt, and into one that was arriving.
test "cloth that's thrown against a bolt stays outside its turns" {
  set_time_limit(300s)
  expect_to_settle(handled_roughly(each(102, 216, 362)))
}

// Each of these once left loose cloth some 20 pixels inside the bolt.
test "winding back over another bolt's cloth takes no loose cloth into the turns" {
  set_time_limit(300s)
  var rng = random.new(each(30, 387, 1177)), seller = fresh(Finish.all[rng.below(2)])
  play(edit seller, 2.0)
  seller.start([Move.lower, :fling, :snap][rng.below(3)])
  play(edit seller, 1.0 + rng.float() * 6.0)
  seller.take_bolt(1)
  play(edit seller, 0.5 + rng.float() * 2.0)
  for _ in 0..3 {
    for _ in 0..=rng.below(3) {
      seller.start([Move.lower, :fling, :snap, :fling, :tug][rng.below(5)])
      play(edit seller, 0.2 + rng.float() * 1.5)
    }

    seller.start(:wind_back)
    for _ in 0..8 {
      if seller.move == :wind_back { watch(edit seller, 0.5) }
    }
  }
}

test "a fling in the middle of winding back leaves a bolt that can still be lowered" {
  set_time_limit(120s)
  var seller = fresh(:washed)
  play(edit seller, 3.0)
  for (move, seconds) in [(Move.lower, 4.0), (:wind_back, 1.0), (:fling, 2.0), (:lower, 5.0)] {
    seller.start(move)
    watch(edit seller, seconds)
  }

  expect seller.stall.wound() == 0
}

test "a bolt that's fetched while cloth is thrown across the counter still gets to the lip" {
  set_time_limit(120s)
  var seller = after_move(:lower, 3.0)
  seller.hand_over(seller.stall.cloth.points.size - 20)
  seller.guide_hand(Vector(400.0, 100.0))
  watch(edit seller, 0.2)
  seller.take_bolt(1)
  seller.hand_over(seller.stall.cloth.points.size - 1)
  seller.guide_hand(Vector(392.0, 290.0))
  watch(edit seller, 2.0)
  seller.stop()
  watch(edit seller, 3.0)
  expect seller.stall.has_bolt() and seller.stall.attached_strips() > 15
}
