import random

import ./counter
import ./helpers/playing { after_move, finish_move, fresh, lower_to, play, ready, sell_last_length }

// The outer turn of the chosen bolt, just as it's painted.
fn outer_turn(shown: Stall) -> List<Vector> {
  bolt = counter.shown_bolts(shown).last() else panic("the chosen bolt is always shown")
  middle = bolt.back.toward(bolt.front, 0.5)
  var turn = List<Vector>(), angle = 0.0
  for place in reverse bolt.spiral {
    if turn.last() is some(last) {
      angle += (last - middle).cross(place - middle)
        .atan2((last - middle).dot(place - middle))
        .abs()
    }

    if angle > tau { return turn }
    turn.push(place)
  }

  // Less than a turn is left, and it has no inside.
  []
}

// How far a place is inside a turn. This shares nothing with the core that the code keeps clear.
fn depth_inside(turn: [Vector], place: Vector) -> F64 {
  var is_inside = false, least = F64.infinity()
  for at, start in turn {
    end = turn[(at + 1) % turn.size]
    spans = (start.y > place.y) != (end.y > place.y)
    if spans and (place - start).cross(end - start) * (end.y - start.y) < 0.0 {
      is_inside = not is_inside
    }

    nearest = start.toward(end, place.share_along(start, end).clamp(0.0, 1.0))
    least = min(least, (place - nearest).length())
  }

  if is_inside { least } else { 0.0 }
}

// Whether a strip runs between the chosen bolt's board and the joint that's coming off it.
fn is_under_root(shown: Stall, strip: Size) -> Bool {
  last = shown.cloth.points.size - 1
  if not shown.is_attached() or strip == last { return false }
  (root, pose) = (shown.place(last), shown.pose())
  foot = pose.back.toward(pose.front, root.share_along(pose.back, pose.front).clamp(0.0, 1.0))
  (start, end) = (shown.place(strip - 1), shown.place(strip))
  (foot - root).cross(start - root) * (foot - root).cross(end - root) < 0.0
    and (end - start).cross(root - start) * (end - start).cross(foot - start) < 0.0
}

// Plays, and checks sixty times a second that no cloth is in the bolt or the furniture, or torn.
fn watch(edit seller: Seller, seconds: F64) {
  for step in 0..(seconds * F64(steps_per_second)).to_int_clamped() {
    seller.step()
    if step % 8 != 0 or seller.is_at_rest { continue }
    turn = outer_turn(seller.stall)
    for at, joint in seller.stall.cloth.stock.joints {
      place = seller.stall.place(at)
      expect stage.Solid.all.all(solid => solid.clearing(place).distance > -0.01)
      if place.y < stage.counter_top { expect depth_inside(turn, place) <= 2.5 }
      if joint is :hem { continue }
      expect (place - seller.stall.place(at - 1)).length() < 60.0
      expect not is_under_root(seller.stall, at)
    }
  }
}

test "a fling or a snap sends the free end far out, above the mat" {
  seller = after_move(each(Move.fling, Move.snap), 0.8)
  expect seller.stall.place(0).x > 850.0 and seller.stall.place(0).y < 400.0
}

test "at a steady feed, the bolt flops faster and faster as it thins" {
  var seller = after_move(:lower, 0.0), times = List<Int>()
  while seller.stall.wound() > 0 {
    flops = seller.stall.bolt.flops
    seller.step()
    if seller.stall.bolt.flops > flops { times.push(seller.steps) }
  }

  expect times.size > 12
  for at in 2..times.size {
    expect times[at] - times[at - 1] < times[at - 1] - times[at - 2]
  }
}

// How many more strips come off the bolt in the ten seconds after she stops.
fn run_on(take seller: Seller) -> Int {
  seller.stop()
  wound = seller.stall.wound()
  play(edit seller, 10.0)
  wound - seller.stall.wound()
}

test "no more than 18 strips come off after Lower is stopped" {
  set_time_limit(120s)
  var seller = fresh(each(Finish.stiff, Finish.washed))
  lower_to(edit seller, each(37, 64, 106, 165))
  expect run_on(seller) <= 18
}

test "wherever in a flop she stops turning a bolt, and however thin it is, it soon stops too" {
  set_time_limit(300s)
  var seller = fresh(each(Finish.stiff, Finish.washed))
  lower_to(edit seller, 26)
  while seller.stall.wound() > 0 {
    play(edit seller, 0.17)
    expect run_on(copy seller) <= 18

    var winding = copy seller
    winding.start(:wind_back)
    play(edit winding, 0.3)
    expect run_on(winding) <= 18
  }
}

test "a bolt that's laid out stops with a short end, whatever is on the mat or is touched" {
  set_time_limit(300s)
  var rng = random.new(each(0..12)), seller = fresh(Finish.all[rng.below(2)])
  play(edit seller, 2.0)
  seller.start([Move.lower, :fling, :snap][rng.below(3)])
  play(edit seller, 1.0 + rng.float() * 3.0)
  for bolt in [1, 0, 2] {
    seller.take_bolt(bolt)
    play(edit seller, 0.5 + rng.float())

    // A finger rests on any cloth, or drags a length that has been cut off.
    joint = rng.below(seller.stall.cloth.points.size)
    is_cut_off = joint < (seller.stall.free_end() else 0)
    seller.hand_over(joint)
    seller.guide_hand(seller.stall.place(joint) + Vector(if is_cut_off { 60.0 } else { 2.0 }, 0.0))
    play(edit seller, 0.2)
    seller.stop()
    play(edit seller, 5.0)
    expect seller.stall.attached_strips() <= 54
  }
}

// How many strips are out when the cloth is let go, and once the bolt has stopped.
fn out_after(pull: fn(edit Seller), finish: Finish, seconds_after_laying_out: F64) -> (Int, Int) {
  var seller = Seller()
  while seller.move == :present { seller.step() }
  play(edit seller, seconds_after_laying_out)
  seller.set_finish(finish)
  pull(edit seller)
  out = seller.stall.attached_strips()
  (out, out + run_on(seller))
}

fn jerk_the_end(edit seller: Seller) {
  seller.hand_over(0)
  seller.guide_hand(Vector(1000.0, 200.0))
  play(edit seller, 0.4)
}

test "a bolt that's flung, snapped or pulled runs on, however soon after it was laid out" {
  set_time_limit(120s)
  (finish, least) = each((Finish.stiff, 10), (Finish.washed, 20))
  seconds = each(0.1, 0.5, 3.0)
  (flung, after_fling) =
    out_after((edit seller) => finish_move(edit seller, :fling), finish, seconds)
  (pulled, after_pull) = out_after(jerk_the_end, finish, seconds)
  expect flung >= 90 and after_fling >= flung + least
  expect pulled >= 50 and after_pull >= pulled + least

  // A stiff bolt has stopped by the time that a snap ends.
  (snapped, after_snap) =
    out_after((edit seller) => finish_move(edit seller, :snap), finish, seconds)
  expect snapped >= 75 and (finish == :stiff or after_snap >= snapped + least)
}

test "winding back leaves only a short end hanging" {
  var seller = after_move(:lower, 4.0)
  expect seller.stall.wound() < 80
  seller.start(:wind_back)
  watch(edit seller, 8.0)
  expect seller.move is none and seller.stall.wound() >= 174 and not seller.can_make(:wind_back)
}

test "changing bolts tucks a short end back, and cuts a long one off" {
  var seller = ready()
  seller.take_bolt(1)
  expect seller.stall.cloth.points.is_empty()
  seller.start(:lower)
  play(edit seller, 4.0)
  left = seller.stall.wound()
  seller.take_bolt(2)
  play(edit seller, 3.0)
  expect left < 130 and seller.stall.cloth.stock.wound[1] == left
  expect seller.stall.cloth.stock.open == 2 and seller.stall.attached_strips() > 15
}

// The first bolt's cloth is cut off, and 51 strips of the second have come down on top of it.
fn second_end_on_first() -> Seller {
  var seller = after_move(:lower, 3.0)
  seller.take_bolt(1)
  play(edit seller, 3.0)
  lower_to(edit seller, 51)
  seller.stop()
  play(edit seller, 3.0)
  expect seller.stall.attached_strips() == 51
  seller
}

// Whether a joint of the first bolt's cloth lies close above one of the second's.
fn is_first_over_second(shown: Stall) -> Bool {
  first_joints = shown.cloth.stock.unwound(0) + 1
  first_joints.any_below(upper => (shown.cloth.stock.unwound(1) + 1).any_below(lower => {
    offset = shown.place(first_joints + lower) - shown.place(upper)
    offset.x.abs() < 5.0 and 2.0 < offset.y < 20.0
  }))
}

test "a short end that's under another length is cut off, and stays under it" {
  set_time_limit(120s)
  var seller = second_end_on_first()
  seller.hand_over(0)
  for place in [Vector(620.0, 600.0), Vector(640.0, 480.0), Vector(470.0, 500.0)] {
    seller.guide_hand(place)
    play(edit seller, 0.6)
  }

  seller.stop()
  play(edit seller, 3.0)
  before = copy seller.stall.cloth
  expect seller.stall.attached_strips() <= 54 and is_first_over_second(seller.stall)
  seller.take_bolt(2)
  expect seller.stall.cloth.stock.wound == before.stock.wound
  expect seller.stall.cloth.points == before.points
  watch(edit seller, 3.0)
  expect seller.stall.cloth.stock.wound[..2] == before.stock.wound[..2]
  expect is_first_over_second(seller.stall)
}

test "a short end that's on top of another length is wound back" {
  set_time_limit(120s)
  var seller = second_end_on_first()
  first = seller.stall.cloth.stock.wound[0]
  seller.take_bolt(2)
  expect first < 160 and seller.stall.cloth.stock.wound[..2] == [first, 216]
}

test "all four bolts can be lowered onto one pile, which comes to rest" {
  set_time_limit(300s)
  var seller = fresh(each(Finish.stiff, Finish.washed))
  for bolt in 0..4 {
    seller.take_bolt(bolt)
    seller.start(:lower)
    play(edit seller, 10.0)
  }

  play(edit seller, 15.0)
  expect seller.stall.cloth.stock.wound == [0, 0, 0, 0] and seller.is_at_rest

  // The bottom of this pile is too heavy to shift, so she has to choose a fold that isn't.
  seller.start(:tug)
  play(edit seller, 0.1)
  joint = seller.stall.hand?.joint else panic("she has found no fold")
  start = seller.stall.place(joint)
  play(edit seller, 3.0)
  expect seller.stall.place(joint).x > start.x + 50.0
}

// Presses buttons and jerks the cloth about at random, for some twenty seconds.
fn handled_roughly(seed: Int, moves: [Move]) -> Seller {
  var rng = random.new(seed), seller = ready()
  for _ in 0..60 {
    count = seller.stall.cloth.points.size
    match rng.below(8) {
      0 => seller.take_bolt(rng.below(4))
      1 => seller.set_finish(Finish.all[rng.below(2)])
      2 | 3 => seller.start(moves[rng.below(moves.size)])
      4 | 5 if count > 0 => seller.hand_over(rng.below(count))
      else => {}
    }

    seller.guide_hand(Vector(rng.float() * 1600.0 - 200.0, rng.float() * 900.0 - 100.0))
    watch(edit seller, rng.float() * 0.7)
  }

  seller
}

fn expect_to_settle(take seller: Seller) {
  seller.stop()
  watch(edit seller, 20.0)
  expect seller.is_at_rest
  for at, joint in seller.stall.cloth.stock.joints {
    place = seller.stall.place(at)
    expect stage.Solid.all.all(solid => solid.clearing(place).distance > 0.0)
    expect seller.stall.pose().clearing(place).distance > -1.0
    if joint is not :hem {
      expect (place - seller.stall.place(at - 1)).length().is_near(10.0, 0.3)
    }
  }
}

test "after rough handling, the cloth settles with every strip its own length" {
  set_time_limit(300s)
  expect_to_settle(handled_roughly(each(0..6), Move.all[..5]))
}

// These once stretched strips to many yards, and sent them through the mat.
test "cloth that's jerked into a jam doesn't tear itself apart" {
  set_time_limit(300s)
  expect_to_settle(handled_roughly(each(4, 82, 118, 169, 353), Move.all))
}

// These once pushed cloth deep into a turning bolt, and into one that was arriving.
test "cloth that's thrown against a bolt stays outside its turns" {
  set_time_limit(300s)
  expect_to_settle(handled_roughly(each(102, 216, 362), Move.all))
}

// Each of these once left loose cloth some 20 pixels inside the bolt.
test "winding back over another bolt's cloth takes no loose cloth into the turns" {
  set_time_limit(300s)
  var rng = random.new(each(30, 387, 1177)), seller = fresh(Finish.all[rng.below(2)])
  play(edit seller, 2.0)
  seller.start([Move.lower, :fling, :snap][rng.below(3)])
  play(edit seller, 1.0 + rng.float() * 6.0)
  seller.take_bolt(1)
  play(edit seller, 0.5 + rng.float() * 2.0)
  for _ in 0..3 {
    for _ in 0..=rng.below(3) {
      seller.start([Move.lower, :fling, :snap, :fling, :tug][rng.below(5)])
      play(edit seller, 0.2 + rng.float() * 1.5)
    }

    seller.start(:wind_back)
    for _ in 0..8 {
      if seller.move == :wind_back { watch(edit seller, 0.5) }
    }
  }
}

test "a fling in the middle of winding back leaves a bolt that can still be lowered" {
  set_time_limit(120s)
  var seller = fresh(:washed)
  play(edit seller, 3.0)
  for (move, seconds) in [(Move.lower, 4.0), (:wind_back, 1.0), (:fling, 2.0), (:lower, 5.0)] {
    seller.start(move)
    watch(edit seller, seconds)
  }

  expect seller.stall.wound() == 0
}

test "a bolt that's fetched while cloth is thrown across the counter still gets to the lip" {
  set_time_limit(120s)
  var seller = after_move(:lower, 3.0)
  seller.hand_over(seller.stall.cloth.points.size - 20)
  seller.guide_hand(Vector(400.0, 100.0))
  watch(edit seller, 0.2)
  seller.take_bolt(1)
  seller.hand_over(seller.stall.cloth.points.size - 1)
  seller.guide_hand(Vector(392.0, 290.0))
  watch(edit seller, 2.0)
  seller.stop()
  watch(edit seller, 3.0)
  expect seller.stall.has_bolt() and seller.stall.attached_strips() > 15
}

test "the fold that she tugs stays put while her pull is light, and then comes out" {
  set_time_limit(120s)
  var seller = after_move(:lower, 10.0), held_steps = 0
  seller.start(:tug)
  seller.step()
  joint = seller.stall.hand?.joint else panic("she has found no fold")
  start = seller.stall.place(joint)
  while seller.move == :tug {
    before = seller.stall.place(joint)
    seller.step()
    if seller.stall.tug() is some(tug) and tug.pull < tug.friction() / 2 {
      expect seller.stall.place(joint) == before
      held_steps += 1
    }
  }

  expect held_steps > 200 and seller.stall.place(joint).x > start.x + 150.0
}

// How far Tug a fold takes its fold, after each of these moves has had three seconds.
fn tugged_after(moves: [Move], finish: Finish) -> F64 {
  var seller = fresh(finish)
  play(edit seller, 3.0)
  for move in moves {
    seller.start(move)
    play(edit seller, 3.0)
  }

  seller.start(:tug)
  seller.step()
  joint = seller.stall.hand?.joint else panic("she has found no fold")
  start = seller.stall.place(joint)
  watch(edit seller, 3.0)
  (seller.stall.place(joint) - start).length()
}

test "she can tug a fold that has been flung to the far end of the mat" {
  set_time_limit(120s)
  expect tugged_after([:lower, :fling, :fling], :stiff) > 150.0
}

test "wherever her moves have left the pile, the fold that she tugs comes out" {
  set_time_limit(300s)
  moves = [each(Move.fling, Move.lower), each(Move.fling, Move.snap), each(Move.fling, Move.lower)]
  expect tugged_after(moves, each(Finish.stiff, Finish.washed)) > 150.0
}

test "a bolt that she's stopped from laying out still ends up with an end to hold" {
  var seller = ready()
  seller.take_bolt(3)
  seller.stop()
  play(edit seller, 3.0)
  expect seller.stall.attached_strips() > 15
}

// Cuts, and checks that the length comes down on the mat, and that the bolt is laid out again.
fn expect_clean_cut(take seller: Seller) {
  before = copy seller.stall.cloth
  expect seller.can_cut()
  seller.cut()
  expect seller.stall.cloth.points == before.points
  expect seller.stall.cloth.stock.joints == before.stock.joints
  expect not seller.can_cut() and not seller.can_make(:wind_back) and seller.stall.hand is none
  watch(edit seller, 5.0)
  expect before.points.size.all_below(at => seller.stall.place(at).y > stage.ground - 150.0)
  expect seller.move is none
  left = before.stock.wound[seller.stall.chosen]
  expect min(left, 13) <= seller.stall.attached_strips() <= 54

  // The print carries on from where it was cut, and the cut cloth stays off the bolt.
  (bolt, joints) = (seller.stall.chosen, seller.stall.cloth.stock.joints)
  number = 216 - before.stock.wound[bolt]
  expect joints[..before.points.size] == before.stock.joints
  expect number == 216 or joints[before.points.size + 1] == :after(stock.Strip { bolt, number })
}

test "a length that's cut drops to the mat, however short, and she lays the bolt out again" {
  set_time_limit(240s)
  var seller = fresh(each(Finish.stiff, Finish.washed))
  lower_to(edit seller, each(1, 2, 5, 12, 36, 77, 150, 216))
  expect_clean_cut(seller)
}

// The first bolt still has all of its remnant once the stall is at rest, and Lower takes it off.
fn expect_remnant_to_stay(take seller: Seller, strips: Int) {
  play(edit seller, 20.0)
  expect seller.is_at_rest and seller.stall.wound() + seller.stall.attached_strips() == strips
  expect seller.stall.attached_strips() >= min(strips, 13)
  finish_move(edit seller, :lower)
  expect seller.stall.cloth.stock.cut_lengths().last()?.strips == strips and not seller.can_cut()
}

test "every remnant stays with its bolt, however that comes to be laid out" {
  set_time_limit(300s)
  var seller = fresh(each(Finish.stiff, Finish.washed))
  for strips in reverse 1..=40 {
    lower_to(edit seller, 216 - strips)
    var cut = copy seller
    cut.cut()
    expect_remnant_to_stay(copy cut, strips)

    // Over an empty mat, she'd go on to a longer end.
    sell_last_length(edit cut)
    expect_remnant_to_stay(copy cut, strips)

    cut.take_bolt(1)
    cut.take_bolt(0)
    expect_remnant_to_stay(copy cut, strips)

    // A finger stops her part of the way through, and doesn't pull.
    while not cut.can_cut() { cut.step() }
    play(edit cut, 0.1 * F64(strips % 8))
    cut.hand_over(0)
    cut.stop()
    expect_remnant_to_stay(cut, strips)
  }
}

// There's an end to hold, and all of it is more than four inches above a pile of 13.
fn expect_short_end(take seller: Seller) {
  left = seller.stall.wound()
  play(edit seller, 4.0)
  (stall, out) = (seller.stall, seller.stall.attached_strips())
  expect seller.move is none and out >= min(left, 13)
  for at in stall.cloth.points.size - 1 - out..stall.cloth.points.size {
    expect stall.place(at).y < stage.ground - 170.0
  }
}

test "above cut cloth, an end hangs 17 inches clear of the mat, however much is on its bolt" {
  set_time_limit(300s)
  var seller = fresh(each(Finish.stiff, Finish.washed))
  seller.take_bolt(1)
  lower_to(edit seller, 2)
  seller.cut()
  seller.take_bolt(0)
  expect_short_end(copy seller)
  for strips in 1..216 {
    lower_to(edit seller, strips)

    // The scrap is enough to keep the end short, and is quicker to simulate than a pile.
    var cut = copy seller
    cut.cut()
    sell_last_length(edit cut)
    expect_short_end(copy cut)
    cut.take_bolt(2)
    cut.take_bolt(0)
    expect_short_end(cut)
  }
}

test "a cut stops any move, and clears cloth that's been whipped over the bolt" {
  set_time_limit(240s)
  var seller = after_move(:fling, 0.3)
  seller.start(each(Move.fling, Move.snap, Move.wind_back))
  play(edit seller, each(0.2, 0.5, 1.2))
  expect_clean_cut(seller)
}

test "there's nothing to cut until a strip is attached, and trying stops no move" {
  var seller = Seller()
  for _ in 0..2 {
    expect seller.stall.attached_strips() == 0 and not seller.can_cut()
    before = copy seller
    seller.cut()
    expect seller.stall.cloth == before.stall.cloth and seller.stall.has_bolt()
    seller.step()
  }
}

test "another bolt can be taken while she's still sweeping a cut length off" {
  var seller = ready()
  seller.cut()
  seller.take_bolt(1)
  watch(edit seller, 4.0)
  expect seller.stall.cloth.stock.unwound(0) == 36 and seller.stall.attached_strips() == 21
}

test "a full bolt is laid out to a yard again once the mat is empty" {
  var seller = ready()
  seller.cut()
  sell_last_length(edit seller)
  seller.take_bolt(1)
  play(edit seller, 4.0)
  expect seller.stall.attached_strips() == 36
}

test "a cut length that's thrown onto the bolt and wound in doesn't stop it for good" {
  set_time_limit(300s)
  var rng = random.new(each(0..40)), seller = fresh(Finish.all[rng.below(2)])
  lower_to(edit seller, 10 + rng.below(30))
  seller.cut()
  play(edit seller, 2.0)
  lower_to(edit seller, 50 + rng.below(60))
  seller.hand_over(rng.below(4))
  seller.guide_hand(Vector(700.0, 500.0))
  play(edit seller, 0.6)
  seller.guide_hand(Vector(700.0, 100.0 + rng.float() * 150.0))
  play(edit seller, 0.6)
  seller.guide_hand(Vector(0.0, 100.0 + rng.float() * 150.0))
  play(edit seller, 0.15 + rng.float() * 0.3)
  seller.stop()
  play(edit seller, rng.float())
  seller.start(:wind_back)
  watch(edit seller, 5.0)
  expect_to_settle(copy seller)

  wound = seller.stall.wound()
  seller.start(:lower)
  watch(edit seller, 3.0)
  expect seller.stall.wound() < wound - 30
}

test "her move goes on through a sale, unless it's the cloth in her hand that's sold" {
  set_time_limit(120s)
  var seller = after_move(:lower, 1.0)
  seller.cut()
  play(edit seller, 3.0)
  move = each(Move.lower, Move.snap)
  laid_out = seller.stall.attached_strips()
  seller.start(move)
  play(edit seller, 0.05)
  sell_last_length(edit seller)
  expect seller.move == move and (move == :lower or seller.stall.hand?.joint == 0)
  watch(edit seller, 1.0)
  expect seller.stall.attached_strips() > laid_out + 27

  seller = after_move(:lower, 10.0)
  seller.start(each(Move.tug, Move.snap))
  play(edit seller, 0.1)
  expect seller.stall.hand is not none
  sell_last_length(edit seller)
  expect seller.move is none and seller.stall.hand is none
}

// Sews, and checks that the last length and the end are wound on, and that no other cloth moves.
fn expect_clean_sewing(edit seller: Seller) {
  (before, bolt) = (copy seller.stall, seller.stall.chosen)
  lengths = before.cloth.stock.cut_lengths()
  sewn = lengths.last_where(length => length.bolt == bolt) else panic("none of that print is cut")
  seller.sew_back()
  expect seller.move == :present and seller.stall.hand is none and not seller.can_cut()
  expect seller.stall.wound() == before.wound() + sewn.strips + before.attached_strips()
  expect seller.stall.cloth.stock.sold == before.cloth.stock.sold
  expect seller.stall.cloth.points == lengths
    .filter(length => length != sewn)
    .flat_map(length => before.cloth.points[length.hem..length.end()])
}

test "sewing stops any move or hand, and she lays the bolt out as after a change of bolts" {
  set_time_limit(120s)
  var seller = after_move(:lower, 1.0)
  seller.cut()
  play(edit seller, each(0.0, 0.3, 3.0))
  each(
    seller.start(:lower),
    seller.start(:snap),
    seller.hand_over(0),
    seller.hand_over(seller.stall.cloth.points.size - 1),
  )
  play(edit seller, 0.05)
  expect_clean_sewing(edit seller)
  expect seller.stall.cloth.points.is_empty() and not seller.stall.has_bolt()
  watch(edit seller, 4.0)
  expect seller.move is none and seller.stall.attached_strips() == 36
}

test "there's nothing to sew until a length of the chosen print is cut, and trying stops no move" {
  var seller = ready()
  seller.cut()
  seller.take_bolt(1)
  seller.start(:lower)
  before = copy seller
  seller.sew_back()
  expect not seller.can_sew() and seller == before
}

fn carry(edit seller: Seller, joint: Size, places: [Vector]) {
  seller.hand_over(joint)
  for place in places {
    seller.guide_hand(place)
    play(edit seller, 1.0)
  }

  seller.stop()
  play(edit seller, 5.0)
}

// A yard of the first bolt has been carried to the mat's far end. A yard of the second, which was
// cut later, lies under the counter's lip.
fn two_yards_apart() -> Seller {
  var seller = ready()
  seller.cut()
  play(edit seller, 3.0)
  carry(edit seller, 18, [Vector(700.0, 300.0), Vector(980.0, 300.0), Vector(980.0, 600.0)])
  seller.take_bolt(1)
  lower_to(edit seller, 36)
  seller.cut()
  seller.take_bolt(0)
  play(edit seller, 10.0)
  seller
}

test "a length that was cut before another print's is sewn back, and that one lies still" {
  set_time_limit(120s)
  var seller = two_yards_apart()
  expect_clean_sewing(edit seller)
  left = seller.stall.cloth.points.map(stage.place_of)
  watch(edit seller, 3.0)
  expect left.size == 37
    and left.size.all_below(at => (seller.stall.place(at) - left[at]).length() < 1.0)
}

test "she doesn't sew a length that lies free, while another is over the attached end" {
  set_time_limit(120s)
  var seller = two_yards_apart()
  lower_to(edit seller, 51)
  seller.stop()
  play(edit seller, 3.0)
  expect seller.stall.hitch(seller.stall.cloth.stock.cut_lengths()[0]) is none

  carry(edit seller, 37, [Vector(620.0, 600.0), Vector(640.0, 480.0), Vector(470.0, 500.0)])
  before = copy seller
  cloth = before.stall.cloth
  expect not cover.is_under_another(cloth.stock.joints, cloth.points, cloth.stock.cut_lengths()[0])
  expect seller.sew_back() fails Hitch.covered
  expect seller == before
}

test "cloth that's cut, sewn and jerked about at random settles, with every strip its own length" {
  set_time_limit(300s)
  var rng = random.new(each(0..6)), seller = ready(), seams = 0
  for _ in 0..60 {
    count = seller.stall.cloth.points.size
    match rng.below(8) {
      0 => seller.take_bolt(rng.below(2))
      1 => seller.set_finish(Finish.all[rng.below(2)])
      2 | 3 => seller.start(Move.all[rng.below(6)])
      4 if count > 0 => seller.hand_over(rng.below(count))
      5 => seller.cut()
      else => if seller.stall.last_cut() is some(length) and seller.stall.hitch(length) is none {
        expect_clean_sewing(edit seller)
        seams += 1
      }
    }

    seller.guide_hand(Vector(rng.float() * 1600.0 - 200.0, rng.float() * 900.0 - 100.0))
    watch(edit seller, rng.float() * 0.7)
  }

  expect seams > 0
  expect_to_settle(seller)
}

// Any amount is out, of a bolt of any size and in either cotton, and the stall is at rest.
fn settled_at_random(edit rng: random.Rng) -> Seller {
  var seller = fresh(Finish.all[rng.below(2)])
  if rng.below(3) > 0 {
    lower_to(edit seller, if rng.below(2) == 0 { 176 + rng.below(40) } else { 1 + rng.below(175) })
    seller.cut()
    sell_last_length(edit seller)
  }

  play(edit seller, 3.0)
  if seller.stall.wound() > 60 {
    seller.start([Move.present, :lower, :fling][rng.below(3)])
    play(edit seller, 0.6 * rng.float())
    seller.stop()
  }

  play(edit seller, 20.0)
  expect seller.is_at_rest
  seller
}

test "a press on a settled bolt that moves half an inch or less unwinds nothing, and drops nothing" {
  set_time_limit(300s)
  var rng = random.new(each(0..24)), seller = settled_at_random(edit rng)
  (wound, attached) = (seller.stall.wound(), seller.stall.attached_strips())
  for _ in 0..8 {
    // Half of the presses are on the cloth that still lies on the bolt.
    count = seller.stall.cloth.points.size
    joint = count - 1 - rng.below(if rng.below(2) == 0 { min(count, 10) } else { count })
    pinch = seller.stall.place(joint)
    seller.hand_over(joint)
    for _ in 0..=rng.below(6) {
      angle = rng.float() * tau
      seller.guide_hand(pinch + Vector(angle.cos(), angle.sin()) * [1.0, 4.99][rng.below(2)])
      play(edit seller, [0.1, 0.1, 0.5, 1.5][rng.below(4)])
    }

    seller.stop()
    play(edit seller, [0.1, 3.0][rng.below(2)])
    expect (seller.stall.wound(), seller.stall.attached_strips()) == (wound, attached)
  }
}

test "wherever cloth is pinched and taken, a drag backward never sends the hand forward" {
  set_time_limit(120s)
  var rng = random.new(each(0..4)), seller = after_move(:lower, 3.0 * rng.float())
  for joint in 0..seller.stall.cloth.points.size {
    var pointer = seller.stall.place(joint)
    seller.hand_over(joint)
    for _ in 0..20 {
      before = seller.stall.hand?.target else panic("the hand has let go")
      way = Vector(rng.float() - 0.5, rng.float() - 0.5) * [2.0, 40.0, 600.0][rng.below(3)]
      pointer += way
      seller.guide_hand(pointer)
      after = seller.stall.hand?.target else panic("the hand has let go")
      expect way.x > 0.0 or after.x <= before.x
    }
  }
}

// Lowers or winds back until the move is off, and returns whether she finished it. If she didn't,
// she has to have given up just five seconds after the bolt last got any further.
fn finishes(edit seller: Seller, move: Move) -> Bool {
  way = if move == :lower { -1 } else { 1 }
  var furthest = way * seller.stall.wound(), stuck = 0
  seller.start(move)
  if seller.move != move { return true }
  while seller.move == move {
    expect stuck < 2400
    arrival = seller.stall.arrival.progress
    seller.step()
    stuck += 1
    if way * seller.stall.wound() > furthest or seller.stall.arrival.progress != arrival {
      (furthest, stuck) = (max(furthest, way * seller.stall.wound()), 0)
    }
  }

  if seller.stall.is_bare() or (move == :wind_back and seller.stall.attached_strips() <= 26) {
    expect seller.hold is none
    return true
  }

  expect stuck == 2400 and seller.hold == :caught
  var left = copy seller
  watch(edit left, 20.0)
  expect left.is_at_rest and left.move is none
  false
}

test "she nearly always winds back and lowers an end that has been dragged back over its bolt" {
  set_time_limit(480s)
  var rng = random.new(29), unfinished = 0
  for _ in 0..80 {
    var seller = ready()
    seller.set_finish(if rng.below(4) == 0 { :washed } else { :stiff })
    lower_to(edit seller, 45 + rng.below(20))
    seller.stop()
    play(edit seller, 3.0)
    seller.hand_over(0)
    seller.guide_hand(Vector(480.0 + 60.0 * rng.float(), 120.0 + 70.0 * rng.float()))
    play(edit seller, 0.6)
    seller.guide_hand(Vector(250.0, 240.0 + 60.0 * rng.float()))
    play(edit seller, 0.9)
    seller.stop()
    play(edit seller, 3.0)
    if not finishes(edit seller, :wind_back) { unfinished += 1 }
    if not finishes(edit seller, :lower) { unfinished += 1 }
  }

  expect unfinished <= 1
}

// Cuts, whips the cloth about and throws it at the bolt, for some four seconds.
fn tangled(seed: Int) -> Seller {
  var rng = random.new(seed), seller = fresh(Finish.all[rng.below(2)])
  play(edit seller, 2.0)
  for _ in 0..12 {
    count = seller.stall.cloth.points.size
    match rng.below(10) {
      0 => seller.cut()
      1 | 2 | 3 => seller.start([Move.fling, :snap, :wind_back, :wind_back][rng.below(4)])
      4 | 5 | 6 if count > 0 => seller.hand_over(rng.below(count))
      else => {}
    }

    seller.guide_hand(Vector(rng.float() * 800.0, rng.float() * 400.0))
    play(edit seller, rng.float() * 0.6)
  }

  seller.stop()
  seller
}

// About one tangle in 400 jams the bolt for good. These seeds do.
const jams = [581, 837, 1115, 1455, 2407]

test "however the cloth is tangled, Lower and Wind back finish, or go off and let the stall rest" {
  set_time_limit(480s)
  var seller = tangled(each(each(0..12), jams[each(0..jams.size)]))
  _ = finishes(edit seller, each(Move.lower, Move.wind_back))
}

test "a bolt that she has given up on turns again once its end is cut off" {
  set_time_limit(240s)
  var seller = tangled(jams[each(0..jams.size)])
  expect not finishes(edit seller, :lower)
  seller.cut()
  watch(edit seller, 5.0)
  expect finishes(edit seller, :lower)
}

test "she never gives up on a bolt that's free, even one that's still being fetched" {
  set_time_limit(240s)
  var seller = fresh(each(Finish.stiff, Finish.washed))
  play(edit seller, 3.0)
  each({}, seller.cut(), seller.take_bolt(1))
  seller.start(:lower)
  play(edit seller, 2.0)
  seller.stop()
  expect finishes(edit seller, :wind_back) and finishes(edit seller, :lower)
}
