import random

fn play(edit seller: Seller, seconds: F64) {
  for _ in 0..(seconds * F64(steps_per_second)).to_int_clamped() { seller.step() }
}

fn ready() -> Seller {
  var seller = Seller()
  play(edit seller, 3.0)
  seller
}

fn after_move(move: Move, seconds: F64) -> Seller {
  var seller = ready()
  seller.start(move)
  play(edit seller, seconds)
  seller
}

test "a fling or a snap sends the free end far out, above the mat" {
  seller = after_move(each(Move.fling, Move.snap), 0.8)
  expect seller.stall.place(0).x > 850.0 and seller.stall.place(0).y < 400.0
}

test "at a steady feed, the bolt flops faster and faster as it thins" {
  var seller = after_move(:lower, 0.0), times = List<Int>()
  while seller.stall.wound() > 0 {
    flops = seller.stall.bolt.flops
    seller.step()
    if seller.stall.bolt.flops > flops { times.push(seller.steps) }
  }

  expect times.size > 12
  for at in 2..times.size {
    expect times[at] - times[at - 1] < times[at - 1] - times[at - 2]
  }
}

test "winding back leaves only a short end hanging" {
  var seller = after_move(:lower, 4.0)
  expect seller.stall.wound() < 80
  seller.start(:wind_back)
  play(edit seller, 8.0)
  expect seller.move is none and seller.stall.wound() >= 174 and not seller.can_make(:wind_back)
}

test "changing bolts tucks a short end back, and cuts a long one off" {
  var seller = ready()
  seller.take_bolt(1)
  expect seller.stall.cloth.points.is_empty()
  seller.start(:lower)
  play(edit seller, 4.0)
  left = seller.stall.wound()
  seller.take_bolt(2)
  play(edit seller, 3.0)
  expect left < 130 and seller.stall.cloth.stock.wound[1] == left
  expect seller.stall.cloth.stock.open == 2 and seller.stall.attached_strips() > 15
}

test "all four bolts can be lowered onto one pile, which comes to rest" {
  set_time_limit(300s)
  var seller = Seller()
  seller.set_finish(each(Finish.stiff, Finish.washed))
  for bolt in 0..4 {
    seller.take_bolt(bolt)
    seller.start(:lower)
    play(edit seller, 10.0)
  }

  play(edit seller, 15.0)
  expect seller.stall.cloth.stock.wound == [0, 0, 0, 0] and seller.is_at_rest

  // The bottom of this pile is too heavy to shift, so she has to choose a fold that isn't.
  seller.start(:tug)
  play(edit seller, 0.1)
  joint = seller.stall.hand?.joint else panic("she has found no fold")
  start = seller.stall.place(joint)
  play(edit seller, 3.0)
  expect seller.stall.place(joint).x > start.x + 50.0
}

// Presses buttons and jerks the cloth about at random, for some twenty seconds.
fn handled_roughly(seed: Int, moves: [Move]) -> Seller {
  var rng = random.new(seed), seller = ready()
  for _ in 0..60 {
    count = seller.stall.cloth.points.size
    match rng.below(8) {
      0 => seller.take_bolt(rng.below(4))
      1 => seller.set_finish(Finish.all[rng.below(2)])
      2 | 3 => seller.start(moves[rng.below(moves.size)])
      4 | 5 if count > 0 => seller.hand_over(rng.below(count))
      else => {}
    }

    seller.guide_hand(Vector(rng.float() * 1600.0 - 200.0, rng.float() * 900.0 - 100.0))
    play(edit seller, rng.float() * 0.7)
  }

  seller
}

fn expect_to_settle(take seller: Seller) {
  seller.stop()
  play(edit seller, 20.0)
  expect seller.is_at_rest
  for at, joint in seller.stall.cloth.stock.joints {
    place = seller.stall.place(at)
    expect stage.Solid.all.all(solid => solid.clearing(place).distance > 0.0)
    expect seller.stall.pose().clearing(place).distance > -1.0
    if joint is not :hem {
      expect (place - seller.stall.place(at - 1)).length().is_near(10.0, 0.3)
    }
  }
}

test "after rough handling, the cloth settles with every strip its own length" {
  set_time_limit(300s)
  expect_to_settle(handled_roughly(each(0..6), Move.all[..5]))
}

// These once stretched strips to many yards, and sent them through the mat.
test "cloth that's jerked into a jam doesn't tear itself apart" {
  set_time_limit(300s)
  expect_to_settle(handled_roughly(each(4, 82), Move.all))
}

test "the fold that she tugs stays put while her pull is light, and then comes out" {
  set_time_limit(120s)
  var seller = after_move(:lower, 10.0), held_steps = 0
  seller.start(:tug)
  seller.step()
  joint = seller.stall.hand?.joint else panic("she has found no fold")
  start = seller.stall.place(joint)
  while seller.move == :tug {
    before = seller.stall.place(joint)
    seller.step()
    if seller.stall.tug() is some(tug) and tug.pull < tug.friction() / 2 {
      expect seller.stall.place(joint) == before
      held_steps += 1
    }
  }

  expect held_steps > 200 and seller.stall.place(joint).x > start.x + 150.0
}

test "a bolt that she's stopped from laying out still ends up with an end to hold" {
  var seller = ready()
  seller.take_bolt(3)
  seller.stop()
  play(edit seller, 3.0)
  expect seller.stall.attached_strips() > 15
}
