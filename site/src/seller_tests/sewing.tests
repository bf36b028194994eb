// Sewing a length back, and what that does to her move and to the other cloth.
import random

import ../cover
import ../friction { Finish }
import ../helpers/playing { after_move, lower_to, play, ready }
import ../helpers/watching { expect_to_settle, watch }
import ../seller { Move, Seller }
import ../stage
import ../stall { Hitch }
import ../vector { Vector }

// Sews, and checks that the last length and the end are wound on, and that no other cloth moves.
fn expect_clean_sewing(edit seller: Seller) {
  (before, bolt) = (copy seller.stall, seller.stall.chosen)
  lengths = before.cloth.stock.cut_lengths()
  sewn = lengths.last_where(length => length.bolt == bolt) else panic("none of that print is cut")
  seller.sew_back()
  expect seller.move == :lay_out and seller.stall.hand is none and not seller.can_cut()
  expect seller.stall.wound() == before.wound() + sewn.strips + before.attached_strips()
  expect seller.stall.cloth.stock.sold == before.cloth.stock.sold
  expect seller.stall.cloth.points == lengths
    .filter(length => length != sewn)
    .flat_map(length => before.cloth.points[length.hem..length.end()])
}

test "sewing stops any move or hand, and she lays the bolt out as after a change of bolts" {
  set_time_limit(120s)
  var seller = after_move(:lower, 1.0)
  seller.cut()
  play(edit seller, each(0.0, 0.3, 3.0))
  each(
    seller.start(:lower),
    seller.start(:snap),
    seller.hand_over(0),
    seller.hand_over(seller.stall.cloth.points.size - 1),
  )
  play(edit seller, 0.05)
  expect_clean_sewing(edit seller)
  expect seller.stall.cloth.points.is_empty() and not seller.stall.has_bolt()
  watch(edit seller, 4.0)
  expect seller.move is none and seller.stall.attached_strips() == 36
}

test "there's nothing to sew until a length of the chosen print is cut, and trying stops no move" {
  var seller = ready()
  seller.cut()
  seller.take_bolt(1)
  seller.start(:lower)
  before = copy seller
  seller.sew_back()
  expect not seller.can_sew() and seller == before
}

fn carry(edit seller: Seller, joint: Size, places: [Vector]) {
  seller.hand_over(joint)
  for place in places {
    seller.guide_hand(place)
    play(edit seller, 1.0)
  }

  seller.stop()
  play(edit seller, 5.0)
}

// A yard of the first bolt has been carried to the mat's far end. A yard of the second, which was
// cut later, lies under the counter's lip.
fn two_yards_apart() -> Seller {
  var seller = ready()
  seller.cut()
  play(edit seller, 3.0)
  carry(edit seller, 18, [Vector(700.0, 300.0), Vector(980.0, 300.0), Vector(980.0, 600.0)])
  seller.take_bolt(1)
  lower_to(edit seller, 36)
  seller.cut()
  seller.take_bolt(0)
  play(edit seller, 10.0)
  seller
}

test "a length that was cut before another print's is sewn back, and that one lies still" {
  set_time_limit(120s)
  var seller = two_yards_apart()
  expect_clean_sewing(edit seller)
  left = seller.stall.cloth.points.map(stage.place_of)
  watch(edit seller, 3.0)
  expect left.size == 37
    and left.size.all_below(at => (seller.stall.place(at) - left[at]).length() < 1.0)
}

test "she doesn't sew a length that lies free, while another is over the attached end" {
  set_time_limit(120s)
  var seller = two_yards_apart()
  lower_to(edit seller, 51)
  seller.stop()
  play(edit seller, 3.0)
  expect seller.stall.hitch(seller.stall.cloth.stock.cut_lengths()[0]) is none

  carry(edit seller, 37, [Vector(620.0, 600.0), Vector(640.0, 480.0), Vector(470.0, 500.0)])
  before = copy seller
  cloth = before.stall.cloth
  expect not cover.is_under_another(cloth.stock.joints, cloth.points, cloth.stock.cut_lengths()[0])
  expect seller.sew_back() fails Hitch.covered
  expect seller == before
}

test "cloth that's cut, sewn and jerked about at random settles, with every strip its own length" {
  set_time_limit(300s)
  var rng = random.new(each(0..6)), seller = ready(), seams = 0
  for _ in 0..60 {
    count = seller.stall.cloth.points.size
    match rng.below(8) {
      0 => seller.take_bolt(rng.below(2))
      1 => seller.set_finish(Finish.all[rng.below(2)])
      2 | 3 => seller.start(Move.all[rng.below(Move.all.size)])
      4 if count > 0 => seller.hand_over(rng.below(count))
      5 => seller.cut()
      else => if seller.stall.last_cut() is some(length) and seller.stall.hitch(length) is none {
        expect_clean_sewing(edit seller)
        seams += 1
      }
    }

    seller.guide_hand(Vector(rng.float() * 1600.0 - 200.0, rng.float() * 900.0 - 100.0))
    watch(edit seller, rng.float() * 0.7)
  }

  expect seams > 0
  expect_to_settle(seller)
}
