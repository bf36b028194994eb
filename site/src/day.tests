import random

import ./friction { Finish }
import ./helpers/playing
import ./seller { Move }
import ./stage
import ./stall { Hitch }
import ./stock { BoltId, Strip }
import ./vector { Vector }

// A player waits about this many seconds between presses, though the new end may still be swinging.
const pause = 5.0

// A fresh stall, and its Prints no.
data Game { today: Day = Day(), seller: Seller = Seller(), seed: Int = 4 }

fn opened(finish: Finish, seed: Int = 4) -> Game {
  var game = Game { seller: playing.fresh(finish), seed }
  game.settle()
  game
}

fn Game.play(edit self, seconds: F64) { playing.play(edit @seller, seconds) }
fn Game.lower_to(edit self, strips: Int) { playing.lower_to(edit @seller, strips) }

fn Game.settle(edit self) {
  @play(30.0)
  expect @seller.is_at_rest
}

fn Game.cut(edit self, strips: Int, waits_for_rest: Bool = false) {
  @lower_to(strips)
  @seller.cut()
  if waits_for_rest { @settle() } else { @play(pause) }
}

fn Game.change_to(edit self, bolt: BoltId) {
  @seller.take_bolt(bolt)
  @play(pause)
}

fn Game.sew(edit self) {
  expect @seller.can_sew()
  @seller.sew_back()
  @play(pause)
}

fn Game.sell(edit self) { @today.sell(edit @seller, @seed) }

// The reason that Sell gives. It has to change nothing.
fn Game.refusal(edit self) -> Refusal {
  before = copy self
  @sell() catch reason {
    expect @today == before.today and @seller.stall.cloth == before.seller.stall.cloth
    return reason
  }

  panic("she has bought it")
}

// The reason that Sew back gives. It has to change nothing.
fn Game.hitch(edit self) -> Hitch {
  before = copy @seller
  @seller.sew_back() catch reason {
    expect @seller == before
    return reason
  }

  panic("she has sewn it")
}

// Takes a joint through these places, and lets it go.
fn Game.drag(edit self, joint: Size, places: [Vector]) {
  @seller.hand_over(joint)
  for place in places {
    from = @seller.stall.place(joint)
    for hundredths in 1..=150 {
      @seller.guide_hand(from.toward(place, min(F64(hundredths) / 100.0, 1.0)))
      @play(0.01)
    }
  }

  @seller.stop()
  @settle()
}

fn Game.figures(self) -> (Int, Int) { (@today.takings(), @today.inches_given()) }

fn Game.counts(self, bolt: BoltId) -> (Int, Int, Int) {
  count = @seller.stall.cloth.stock
  (count.wound[bolt], count.unwound(bolt), count.sold_from(bolt))
}

fn Game.cut_sizes(self) -> List<Int> {
  @seller.stall.cloth.stock.cut_lengths().map(length => Int(length.strips))
}

test "an attached end has to be cut first, if it's her print and long enough" {
  var game = Game {}
  bolt = each(0, 1)
  game.seller.take_bolt(bolt)
  game.lower_to(71)
  expect game.refusal() == :lacking
  game.lower_to(72)
  expect game.refusal() == if bolt == 0 { Refusal.uncut } else { :lacking }
}

test "77 strips fetch 3,000 F in either cotton, and the bolt goes on from its 78th" {
  set_time_limit(120s)
  var game = opened(each(Finish.stiff, Finish.washed))
  game.cut(77, waits_for_rest: true)
  game.sell()
  (wound, out, sold) = game.counts(0)
  expect game.figures() == (3000, 5) and game.today.buyer == 2 and (wound + out, sold) == (139, 77)
  expect game.cut_sizes().is_empty() and game.seller.stall.attached_strips() == out
  expect game.seller.stall.cloth.stock.joints[1] == :after(Strip { bolt: 0, number: 77 })
}

test "71 strips aren't two yards, and 72 are" {
  set_time_limit(120s)
  var short = Game {}, exact = Game {}
  short.cut(71, waits_for_rest: true)
  expect short.refusal() == :lacking
  exact.cut(72, waits_for_rest: true)
  exact.sell()
  expect exact.figures() == (3000, 0)
}

// Lengths of 90 and 80, with the first drawn off to the far end of the mat before the second is
// cut.
fn two_lengths() -> Game {
  var game = Game {}
  game.cut(90, waits_for_rest: true)
  game.drag(45, [Vector(700.0, 300.0), Vector(980.0, 150.0), Vector(980.0, 600.0)])
  game.cut(80, waits_for_rest: true)
  expect game.cut_sizes() == [90, 80]
  game
}

test "of a 90 and an 80 that lie apart, she takes the 80" {
  set_time_limit(120s)
  var game = two_lengths()
  game.sell()
  expect game.figures() == (3000, 8) and game.cut_sizes() == [90]
}

test "with the 90 dragged over the 80, she takes the 90, and the 80 stays" {
  set_time_limit(120s)
  var game = two_lengths()
  game.drag(0, [Vector(700.0, 480.0), Vector(390.0, 540.0), Vector(390.0, 590.0)])
  before = copy game.seller.stall.cloth.points
  game.sell()
  expect game.figures() == (3000, 18) and game.cut_sizes() == [80]
  expect game.seller.stall.cloth.points == before[91..]
}

test "a length that's under the second bolt's end has to be pulled free" {
  set_time_limit(120s)
  var game = Game {}
  game.cut(77, waits_for_rest: true)
  game.seller.take_bolt(1)
  game.lower_to(100)
  game.seller.stop()
  game.settle()
  expect game.refusal() == :covered

  game.drag(38, [Vector(1000.0, 620.0), Vector(1000.0, 150.0), Vector(1000.0, 600.0)])
  second = game.counts(1)
  game.sell()
  expect game.figures() == (3000, 5) and game.counts(1) == second
  game.seller.start(:wind_back)
  game.settle()
  expect second.1 >= 100 and game.counts(1).1 <= 42
}

test "a covered length is the reason that's given, though the attached end would do too" {
  set_time_limit(120s)
  var game = Game {}
  game.cut(77, waits_for_rest: true)
  game.lower_to(100)
  expect game.refusal() == :covered
}

test "a length that was left by a change of bolts can be sold" {
  set_time_limit(120s)
  var game = Game {}
  game.lower_to(80)
  game.seller.take_bolt(1)
  game.settle()
  game.sell()
  expect game.figures() == (3000, 8)
}

test "a remnant of 24 stays with its bolt through a sale and a change, until it's lowered off" {
  set_time_limit(120s)
  var game = opened(each(Finish.stiff, Finish.washed), seed: 29)
  game.cut(80)
  game.sell()
  expect game.today.order == Order { bolt: 0, yards: 3 }
  game.cut(112)
  game.sell()
  (wound, out, sold) = game.counts(0)
  expect game.figures() == (7500, 12) and (wound + out, sold) == (24, 192)
  expect game.cut_sizes().is_empty()

  game.seller.take_bolt(1)
  game.play(each(0.0, 3.0))
  game.seller.take_bolt(0)
  game.play(10.0)
  expect game.cut_sizes().is_empty() and game.seller.is_at_rest

  game.seller.start(:lower)
  game.settle()
  expect game.counts(0) == (0, 24, 192) and game.cut_sizes() == [24] and not game.seller.can_cut()
}

test "210 strips are sold, and the last 6 stay with their bolt" {
  set_time_limit(120s)
  var game = opened(each(Finish.stiff, Finish.washed))
  game.cut(210)
  game.sell()
  game.settle()
  expect game.figures() == (3000, 138) and game.cut_sizes().is_empty()
  expect game.seller.stall.wound() + game.seller.stall.attached_strips() == 6
}

test "151 strips of the fourth bolt are sold, though its new end hangs above them" {
  set_time_limit(120s)
  var game = opened(each(Finish.stiff, Finish.washed))
  game.cut(77)
  game.sell()
  expect game.today.order == Order { bolt: 3, yards: 4 }
  game.seller.take_bolt(3)
  game.play(each(0.0, 3.0))
  game.cut(151)
  game.sell()
  (wound, out, sold) = game.counts(3)
  expect game.figures() == (9000, 12) and game.today.buyer == 3 and (wound + out, sold) == (65, 151)
}

test "any one length from 72 to 215 can be cut and sold, and leaves no other on the mat" {
  set_time_limit(300s)
  var lowering = opened(each(Finish.stiff, Finish.washed))
  shortest = each(72, 120, 168)
  for strips in shortest..shortest + 48 {
    lowering.lower_to(strips)
    var game = copy lowering
    game.cut(strips)
    game.sell()
    expect game.figures() == (3000, strips - 72) and game.cut_sizes().is_empty()
  }
}

test "a length that's alone on the mat can be sold, however it was handled and came to be cut" {
  set_time_limit(300s)
  var rng = random.new(each(0..40)), game = opened(Finish.all[rng.below(2)])
  game.lower_to(72 + rng.below(140))
  if rng.below(2) == 0 {
    game.seller.start([Move.fling, :snap, :tug][rng.below(3)])
  } else {
    game.seller.hand_over(rng.below(72))
    game.seller.guide_hand(Vector(rng.float() * 1280.0, rng.float() * 680.0))
  }

  for _ in 0..rng.below(300) {
    if game.seller.stall.wound() > 0 { game.seller.step() }
  }

  // A change of bolts cuts a long end off too, and lays another out above it.
  if rng.below(3) == 0 { game.seller.take_bolt(1) } else { game.seller.cut() }
  game.settle()
  if rng.below(2) == 0 { game.seller.take_bolt(2) }
  game.seller.set_finish(Finish.all[rng.below(2)])
  game.settle()
  game.sell()
  expect game.today.takings() == 3000 and game.cut_sizes().is_empty()
}

test "a whole day's orders are sold, when each is cut with up to 8 inches to spare" {
  set_time_limit(300s)
  seed = each(1..13)
  var rng = random.new(seed), game = opened(Finish.all[seed % 2], seed: seed)
  while game.today.order is some(order) {
    game.seller.take_bolt(order.bolt)
    game.play(3.0)
    (wound, out, _) = game.counts(order.bolt)
    game.cut(min(order.strips() + rng.below(9), wound + out))
    game.sell()
    expect game.cut_sizes().is_empty()
  }
}

test "cloth that the player lowers onto a length stops its sale, until it's wound back" {
  set_time_limit(120s)
  var game = opened(each(Finish.stiff, Finish.washed))
  game.cut(77, waits_for_rest: true)
  game.lower_to(100)
  game.seller.stop()
  game.settle()
  expect game.refusal() == :covered
  game.seller.start(:wind_back)
  while game.seller.move is not none { game.seller.step() }
  game.sell()
  expect game.figures() == (3000, 5)
}

test "four whole bolts serve four buyers, and end the day" {
  set_time_limit(120s)
  var game = Game {}, yards = 0, bolts = List<Int>()
  while game.today.order is some(order) {
    (yards, bolts) = (yards + order.yards, bolts + [Int(order.bolt)])
    game.seller.take_bolt(order.bolt)
    game.seller.start(:lower)
    game.settle()
    game.sell()
    expect game.counts(bolts[bolts.size - 1]) == (0, 0, 216)
    expect bolts.size > 1 or game.figures() == (3000, 144)
  }

  expect bolts.sorted() == [0, 1, 2, 3] and game.today.sales.size == 4
  expect game.figures() == (1500 * yards, 864 - 36 * yards)
}

// The orders of a day on which everyone is sent off.
fn orders_at(seed: Int) -> List<Order> {
  var today = Day(), asked = List<Order>()
  while today.order is some(order) {
    asked.push(order)
    today.send_off(Stall(), seed)
  }

  expect today.takings() == 0 and today.inches_given() == 0
  asked
}

test "every day has eight buyers, and all but the first vary with the Prints no." {
  days = List.filled_by(100, at => orders_at(at + 1))
  expect days.all(asked => asked.size == 8 and asked[0] == Order { bolt: 0, yards: 2 })
  expect Set.of(days).size == 100 and orders_at(4) == days[3]
  for buyer in 1..8 { expect Set.of(days.map(asked => asked[buyer])).size >= 14 }
}

// Presses every button and jerks the cloth about at random, and tries for a sale after each go.
fn traded_roughly(seed: Int) -> Game {
  var rng = random.new(seed), game = Game {}
  for _ in 0..60 {
    count = game.seller.stall.cloth.points.size
    match rng.below(10) {
      0 => game.seller.take_bolt(game.today.order?.bolt else 0)
      1 => game.seller.set_finish(Finish.all[rng.below(2)])
      2 | 3 | 7 => game.seller.start(Move.all[rng.below(Move.all.size)])
      4 | 5 if count > 0 => game.seller.hand_over(rng.below(count))
      6 => game.seller.cut()
      else => {}
    }

    game.seller.guide_hand(Vector(rng.float() * 1600.0 - 200.0, rng.float() * 900.0 - 100.0))
    for _ in 0..rng.below(480) { game.seller.step() }
    if game.today.order is not none {
      game.today.sell(edit game.seller, seed) catch _ {}
    }
  }

  game
}

// In the last of these, a length was cut while it was caught under the bolt, and once stayed there.
test "after rough trading, the books add up, the cut cloth is down and the bolt is laid out" {
  set_time_limit(300s)
  var game = traded_roughly(each(0, 1, 2, 167))
  game.seller.stop()
  game.settle()
  (stall, sold) = (game.seller.stall, 864 - game.seller.stall.cloth.stock.unsold())
  expect sold > 0 and sold == game.today.takings() / 1500 * 36 + game.today.inches_given()
  expect stall.has_bolt() and (stall.attached_strips() >= 13 or stall.wound() == 0)
  for length in stall.cloth.stock.cut_lengths() {
    for at in length.hem + 1..length.end() {
      expect stall.place(at).y > stage.counter_top + stage.slab_thickness
      expect (stall.place(at) - stall.place(at - 1)).length().is_near(10.0, 0.3)
    }
  }
}

test "63 strips that are too few are sewn back, and then cut and sold as part of 77" {
  set_time_limit(120s)
  var game = opened(each(Finish.stiff, Finish.washed))
  expect not game.seller.can_sew()
  game.cut(63)
  expect game.refusal() == :lacking
  game.sew()
  expect game.counts(0) == (180, 36, 0) and game.seller.stall.attached_strips() == 36
  expect game.cut_sizes().is_empty() and not game.seller.can_sew()
  game.cut(77)
  game.sell()
  expect game.figures() == (3000, 5)
}

test "of a 60 and a 50, she sews the 50 back first, and then the 60" {
  set_time_limit(120s)
  var game = opened(each(Finish.stiff, Finish.washed))
  game.cut(60)
  game.cut(50)
  game.sew()
  expect game.cut_sizes() == [60]
  expect game.seller.stall.wound() + game.seller.stall.attached_strips() == 156
  game.sew()
  expect game.counts(0) == (180, 36, 0)
}

test "a length that's cut after a sale is sewn back, and the books and the order stay" {
  set_time_limit(120s)
  var game = opened(each(Finish.stiff, Finish.washed))
  game.cut(77)
  game.sell()
  game.cut(50)
  game.sew()
  (wound, out, sold) = game.counts(0)
  expect game.cut_sizes().is_empty() and (wound + out, sold) == (139, 77)
  expect game.figures() == (3000, 5) and game.today.buyer == 2
  expect game.today.order == Order { bolt: 3, yards: 4 }
  expect game.seller.stall.cloth.stock.joints[1] == :after(Strip { bolt: 0, number: 77 })
}

test "a whole bolt that has slipped off is sewn back, and is then as good as a fresh one" {
  set_time_limit(120s)
  var fresh = opened(each(Finish.stiff, Finish.washed)), game = copy fresh
  game.seller.start(:lower)
  while game.seller.stall.is_attached() { game.seller.step() }
  expect game.counts(0) == (0, 216, 0)
  game.play(each(0.0, 5.0))
  game.sew()
  expect game.counts(0) == (180, 36, 0)

  move = each(Move.fling, Move.lower)
  game.seller.start(move)
  fresh.seller.start(move)
  game.play(2.0)
  fresh.play(2.0)
  expect game.counts(0).1 > 80 and game.counts(0) == fresh.counts(0)
}

test "a length that's under another bolt's is sewn back once that one has been" {
  set_time_limit(120s)
  var game = opened(each(Finish.stiff, Finish.washed))
  game.cut(77)
  game.change_to(1)
  expect not game.seller.can_sew()
  game.cut(100)
  game.change_to(0)
  expect game.hitch() == :covered
  for bolt in [1, 0] {
    game.change_to(bolt)
    game.sew()
  }

  expect game.counts(0) == (180, 36, 0) and game.counts(1) == (216, 0, 0)
}

test "she doesn't sew across cloth that has been sold, and the length can still be sold" {
  set_time_limit(120s)
  var game = opened(each(Finish.stiff, Finish.washed))
  game.cut(63)
  game.cut(77)
  game.sell()
  expect game.seller.can_sew() and game.hitch() == :unmatched
  expect orders.length_for(game.seller.stall.cloth, Order { bolt: 0, yards: 1 })?.strips == 63

  // Cover is the reason that's given, where both would do.
  game.lower_to(60)
  expect game.hitch() == :covered and game.seller.move == :lower
}

test "she doesn't sew a length that her own end is over, until that's wound back" {
  set_time_limit(120s)
  var game = opened(each(Finish.stiff, Finish.washed))
  game.cut(63)
  game.lower_to(100)
  expect game.hitch() == :covered
  game.seller.start(:wind_back)
  game.settle()
  game.sew()
  expect game.counts(0) == (180, 36, 0)
}

test "she doesn't pass over a covered length for an earlier one that's free" {
  set_time_limit(120s)
  var game = two_lengths()
  game.drag(0, [Vector(700.0, 480.0), Vector(390.0, 540.0), Vector(390.0, 590.0)])
  expect game.hitch() == :covered
}

test "later buyers may ask for all of a bolt that has been sewn together" {
  set_time_limit(120s)
  var game = Game {}
  game.cut(108)
  expect not orders.is_in_stock(game.seller.stall, Order { bolt: 0, yards: 4 })
  game.sew()
  expect orders.is_in_stock(game.seller.stall, Order { bolt: 0, yards: 4 })
}

test "any one length from 1 to 216 is sewn back, and its bolt is laid out to a yard again" {
  set_time_limit(300s)
  var lowering = Game {}
  lowering.seller.set_finish(each(Finish.stiff, Finish.washed))
  shortest = each(1, 55, 109, 163)
  for strips in shortest..shortest + 54 {
    lowering.lower_to(strips)
    var game = copy lowering
    game.cut(strips)
    game.sew()
    expect game.counts(0) == (180, 36, 0)
  }
}

test "all four bolts are sewn back from one pile, from the top down" {
  set_time_limit(300s)
  var game = opened(each(Finish.stiff, Finish.washed))
  for bolt in 0..4 {
    game.seller.take_bolt(bolt)
    game.seller.start(:lower)
    game.play(10.0)
  }

  expect game.cut_sizes() == [216, 216, 216, 216]
  for bolt in reverse 0..4 {
    game.change_to(bolt)
    game.sew()
  }

  expect game.seller.stall.cloth.stock.wound == [180, 216, 216, 216]
}
