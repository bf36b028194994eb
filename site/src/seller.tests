// Her moves, and how a bolt stops or runs on after them. The other topics are in seller_tests.
import random

import ./helpers/playing { after_move, finish_move, fresh, lower_to, play }
import ./helpers/watching { watch }

test "a fling or a snap sends the free end far out, above the mat" {
  seller = after_move(each(Move.fling, Move.snap), 0.8)
  expect seller.stall.place(0).x > 850.0 and seller.stall.place(0).y < 400.0
}

test "at a steady feed, the bolt flops faster and faster as it thins" {
  var seller = after_move(:lower, 0.0), times = List<Int>()
  while seller.stall.wound() > 0 {
    flops = seller.stall.bolt.flops
    seller.step()
    if seller.stall.bolt.flops > flops { times.push(seller.steps) }
  }

  expect times.size > 12
  for at in 2..times.size {
    expect times[at] - times[at - 1] < times[at - 1] - times[at - 2]
  }
}

// How many more strips come off the bolt in the ten seconds after she stops.
fn run_on(take seller: Seller) -> Int {
  seller.stop()
  wound = seller.stall.wound()
  play(edit seller, 10.0)
  wound - seller.stall.wound()
}

test "no more than 18 strips come off after Lower is stopped" {
  set_time_limit(120s)
  var seller = fresh(each(Finish.stiff, Finish.washed))
  lower_to(edit seller, each(37, 64, 106, 165))
  expect run_on(seller) <= 18
}

test "wherever in a flop she stops turning a bolt, and however thin it is, it soon stops too" {
  set_time_limit(300s)
  var seller = fresh(each(Finish.stiff, Finish.washed))
  lower_to(edit seller, 26)
  while seller.stall.wound() > 0 {
    play(edit seller, 0.17)
    expect run_on(copy seller) <= 18

    var winding = copy seller
    winding.start(:wind_back)
    play(edit winding, 0.3)
    expect run_on(winding) <= 18
  }
}

test "a bolt that's laid out stops with a short end, whatever is on the mat or is touched" {
  set_time_limit(300s)
  var rng = random.new(each(0..12)), seller = fresh(Finish.all[rng.below(2)])
  play(edit seller, 2.0)
  seller.start([Move.lower, :fling, :snap][rng.below(3)])
  play(edit seller, 1.0 + rng.float() * 3.0)
  for bolt in [1, 0, 2] {
    seller.take_bolt(bolt)
    play(edit seller, 0.5 + rng.float())

    // A finger rests on any cloth, or drags a length that has been cut off.
    joint = rng.below(seller.stall.cloth.points.size)
    is_cut_off = joint < (seller.stall.free_end() else 0)
    seller.hand_over(joint)
    seller.guide_hand(seller.stall.place(joint) + Vector(if is_cut_off { 60.0 } else { 2.0 }, 0.0))
    play(edit seller, 0.2)
    seller.stop()
    play(edit seller, 5.0)
    expect seller.stall.attached_strips() <= 54
  }
}

// How many strips are out when the cloth is let go, and once the bolt has stopped.
fn out_after(pull: fn(edit Seller), finish: Finish, seconds_after_laying_out: F64) -> (Int, Int) {
  var seller = Seller()
  while seller.move == :lay_out { seller.step() }
  play(edit seller, seconds_after_laying_out)
  seller.set_finish(finish)
  pull(edit seller)
  out = seller.stall.attached_strips()
  (out, out + run_on(seller))
}

fn jerk_the_end(edit seller: Seller) {
  seller.hand_over(0)
  seller.guide_hand(Vector(1000.0, 200.0))
  play(edit seller, 0.4)
}

test "a bolt that's flung, snapped or pulled runs on, however soon after it was laid out" {
  set_time_limit(120s)
  (finish, least) = each((Finish.stiff, 10), (Finish.washed, 20))
  seconds = each(0.1, 0.5, 3.0)
  (flung, after_fling) =
    out_after((edit seller) => finish_move(edit seller, :fling), finish, seconds)
  (pulled, after_pull) = out_after(jerk_the_end, finish, seconds)
  expect flung >= 90 and after_fling >= flung + least
  expect pulled >= 50 and after_pull >= pulled + least

  // A stiff bolt has stopped by the time that a snap ends.
  (snapped, after_snap) =
    out_after((edit seller) => finish_move(edit seller, :snap), finish, seconds)
  expect snapped >= 75 and (finish == :stiff or after_snap >= snapped + least)
}

test "winding back leaves only a short end hanging" {
  var seller = after_move(:lower, 4.0)
  expect seller.stall.wound() < 80
  seller.start(:wind_back)
  watch(edit seller, 8.0)
  expect seller.move is none and seller.stall.wound() >= 174 and not seller.can_make(:wind_back)
}
