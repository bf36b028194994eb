// A bolt that's stuck is freed, or else she gives up on it.
import random

import ../friction { Finish }
import ../helpers/playing { fresh, lower_to, play, ready }
import ../helpers/watching { expect_to_settle, watch }
import ../seller { Move, Seller }
import ../vector { Vector }

test "a cut length that's thrown onto the bolt and wound in doesn't stop it for good" {
  set_time_limit(300s)
  var rng = random.new(each(0..40)), seller = fresh(Finish.all[rng.below(2)])
  lower_to(edit seller, 10 + rng.below(30))
  seller.cut()
  play(edit seller, 2.0)
  lower_to(edit seller, 50 + rng.below(60))
  seller.hand_over(rng.below(4))
  seller.guide_hand(Vector(700.0, 500.0))
  play(edit seller, 0.6)
  seller.guide_hand(Vector(700.0, 100.0 + rng.float() * 150.0))
  play(edit seller, 0.6)
  seller.guide_hand(Vector(0.0, 100.0 + rng.float() * 150.0))
  play(edit seller, 0.15 + rng.float() * 0.3)
  seller.stop()
  play(edit seller, rng.float())
  seller.start(:wind_back)
  watch(edit seller, 5.0)
  expect_to_settle(copy seller)

  wound = seller.stall.wound()
  seller.start(:lower)
  watch(edit seller, 3.0)
  expect seller.stall.wound() < wound - 30
}

// Lowers or winds back until the move is off, and returns whether she finished it. If she didn't,
// she has to have given up just five seconds after the bolt last got any further.
fn finishes(edit seller: Seller, move: Move) -> Bool {
  way = if move == :lower { -1 } else { 1 }
  var furthest = way * seller.stall.wound(), stuck = 0
  seller.start(move)
  if seller.move != move { return true }
  while seller.move == move {
    expect stuck < 2400
    arrival = seller.stall.arrival.progress
    seller.step()
    stuck += 1
    if way * seller.stall.wound() > furthest or seller.stall.arrival.progress != arrival {
      (furthest, stuck) = (max(furthest, way * seller.stall.wound()), 0)
    }
  }

  if seller.stall.is_bare() or (move == :wind_back and seller.stall.attached_strips() <= 26) {
    expect seller.care.stilled is none
    return true
  }

  expect stuck == 2400 and seller.has_given_up()
  var left = copy seller
  watch(edit left, 20.0)
  expect left.is_at_rest and left.move is none
  false
}

test "she nearly always winds back and lowers an end that has been dragged back over its bolt" {
  set_time_limit(480s)
  var rng = random.new(29), unfinished = 0
  for _ in 0..80 {
    var seller = ready()
    seller.set_finish(if rng.below(4) == 0 { :washed } else { :stiff })
    lower_to(edit seller, 45 + rng.below(20))
    seller.stop()
    play(edit seller, 3.0)
    seller.hand_over(0)
    seller.guide_hand(Vector(480.0 + 60.0 * rng.float(), 120.0 + 70.0 * rng.float()))
    play(edit seller, 0.6)
    seller.guide_hand(Vector(250.0, 240.0 + 60.0 * rng.float()))
    play(edit seller, 0.9)
    seller.stop()
    play(edit seller, 3.0)
    if not finishes(edit seller, :wind_back) { unfinished += 1 }
    if not finishes(edit seller, :lower) { unfinished += 1 }
  }

  expect unfinished <= 1
}

// Cuts, whips the cloth about and throws it at the bolt, for some four seconds.
fn tangled(seed: Int) -> Seller {
  var rng = random.new(seed), seller = fresh(Finish.all[rng.below(2)])
  play(edit seller, 2.0)
  for _ in 0..12 {
    count = seller.stall.cloth.points.size
    match rng.below(10) {
      0 => seller.cut()
      1 | 2 | 3 => seller.start([Move.fling, :snap, :wind_back, :wind_back][rng.below(4)])
      4 | 5 | 6 if count > 0 => seller.hand_over(rng.below(count))
      else => {}
    }

    seller.guide_hand(Vector(rng.float() * 800.0, rng.float() * 400.0))
    play(edit seller, rng.float() * 0.6)
  }

  seller.stop()
  seller
}

// About one tangle in 400 jams the bolt for good. These seeds do.
const jams = [581, 837, 1115, 1455, 2407]

test "however the cloth is tangled, Lower and Wind back finish, or go off and let the stall rest" {
  set_time_limit(480s)
  var seller = tangled(each(each(0..12), jams[each(0..jams.size)]))
  _ = finishes(edit seller, each(Move.lower, Move.wind_back))
}

test "a bolt that she has given up on turns again once its end is cut off" {
  set_time_limit(240s)
  var seller = tangled(jams[each(0..jams.size)])
  expect not finishes(edit seller, :lower)
  seller.cut()
  watch(edit seller, 5.0)
  expect finishes(edit seller, :lower)
}

test "she never gives up on a bolt that's free, even one that's still being fetched" {
  set_time_limit(240s)
  var seller = fresh(each(Finish.stiff, Finish.washed))
  play(edit seller, 3.0)
  each({}, seller.cut(), seller.take_bolt(1))
  seller.start(:lower)
  play(edit seller, 2.0)
  seller.stop()
  expect finishes(edit seller, :wind_back) and finishes(edit seller, :lower)
}
