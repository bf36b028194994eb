// The seller, who knows a few ways to show off a print. She has only what the player has, which is
// a hand on the cloth, and she can also turn the bolt.
import math { pi, tau }

import ./bolt { steady_feed }
import ./care { Care }
import ./cover
import ./friction { Finish }
import ./headway { BoltHeadway }
import ./stage { steps_per_second }
import ./stall { Hitch, Stall }
import ./stock { BoltId, Length }
import ./vector { Vector }

// In some moves she only turns the bolt, and in the others she has a hand on the cloth.
pub table Move | only_turns_bolt: Bool {
  lay_out      | true
  fling        | false
  snap         | false
  lower        | true
  wind_back    | true
  tug          | false
}

// This many strips hang over the counter's edge when a bolt is first laid out.
const strips_laid_out = 26

// Setting a bolt down may flop it once more, which frees up to this many strips of a full one. So
// Wind back is only offered for an end that's more than a flop past where she would stop.
const most_strips_per_flop = 16

// Above cut cloth she stops at this many, so that the end hangs clear of it. Setting the bolt down
// may take two back, which still leaves an end to hold.
const strips_above_cloth = 15

// The stall is at rest once no joint has gone this far in half a second.
const least_stir = 0.3

pub type Seller {
  pub readonly stall: Stall = Stall(),
  pub readonly move: Move? = :lay_out,
  pub readonly is_at_rest: Bool = false,
  pub readonly care: Care = Care { keeps_tail: true },
  steps: Int = 0,
  last_seen: List<Vector> = [],
  tug_way: Vector = Vector {},

  // This starts afresh with each move.
  headway: BoltHeadway = BoltHeadway(stock.strips_per_bolt),
}
  // She keeps a bolt's tail on while she lays it out, and until the player pulls or asks for a
  // move.
  claim if @move is not none { @care.keeps_tail == (@move == :lay_out) }
  claim every pub method except [start, guide_hand] {
    if old @care.keeps_tail { @care.keeps_tail }
  }
  // She stills a bolt until the player pulls, or gives her something else to do with it. Nothing
  // comes off it meanwhile, however long that goes on.
  claim every pub method except [start, guide_hand, take_bolt, cut, sew_back] {
    if old @care.stilled is not none {
      @care.stilled is not none
        and @stall.cloth.stock.wound == old @stall.cloth.stock.wound
        and @stall.cloth.stock.open == old @stall.cloth.stock.open
    }
  }
  claim @move is none or (@care.stilled is none and not @is_at_rest)
  // No move stays on at a bolt that has been stuck for five seconds.
  claim 0 <= @headway.steps_stuck < 5 * steps_per_second

pub fn Seller.new() -> Seller { Seller {} }

pub fn Seller.has_given_up(self) -> Bool { @care.stilled == :caught }

fn Seller.is_turning_bolt(self) -> Bool { @move is some(move) and move.only_turns_bolt }

pub fn Seller.can_make(self, move: Move) -> Bool {
  match move {
    :lay_out | :lower => not @stall.is_bare()
    :fling | :snap => @stall.has_bolt() and @stall.free_end() is not none
    :tug => @stall.has_pile()
    :wind_back => @stall.attached_strips() > strips_laid_out + most_strips_per_flop
  }
}

pub fn Seller.start(edit self, move: Move) {
  if not @can_make(move) { return }
  @stop()
  (@move, @care.keeps_tail, @care.stilled) = (move, move == :lay_out, none)
}

pub fn Seller.stop(edit self) {
  if @is_turning_bolt() { @care.steady() }
  (@move, @steps, @headway, @is_at_rest) = (none, 0, BoltHeadway(@stall.wound()), false)
  @care.feed = none
  @stall.let_go()
}

pub fn Seller.take_bolt(edit self, bolt: BoltId) {
  if bolt == @stall.chosen { return }
  @stop()
  @stall.take_bolt(bolt)
  @lay_out()
}

// This ends her stilling the bolt even if it's a bare board, which has nothing to lay out.
fn Seller.lay_out(edit self) {
  @care.stilled = none
  @start(:lay_out)
}

pub fn Seller.can_cut(self) -> Bool { @stall.attached_strips() > 0 }

pub fn Seller.cut(edit self) {
  if not @can_cut() { return }
  @stop()
  @stall.cut()
  @care.steady()
  @lay_out()
}

pub fn Seller.can_sew(self) -> Bool { @stall.last_cut() is not none }

pub fn Seller.sew_back(edit self) fails Hitch {
  spec was = old @stall

  // The last length is sewn back whole, from under no other, or else nothing changes.
  claim if succeeds and was.last_cut() is some(length) {
    stall.is_free_to_sew(was, length) and stall.has_sewn(was, @stall, length)
  } else {
    identical(self, old self)
  }

  claim fails == (was.last_cut() is some(length) and was.hitch(length) is not none)

  length = @stall.last_cut() else return
  if @stall.hitch(length) is some(hitch) { fail hitch }
  @stop()
  @stall.sew_back(length)
  @lay_out()
}

// Her move goes on through a sale, unless she was pinching the length that's gone.
pub fn Seller.sell(edit self, length: Length) {
  proved require stock.is_cut_length(@stall.cloth.stock, length)
  proved require cover.lies_free(@stall.cloth.stock.joints, @stall.cloth.points, length)
  claim stock.has_sold(old @stall.cloth.stock, @stall.cloth.stock, length)

  was_pinching = @stall.hand is not none
  @stall.sell(length)
  if was_pinching and @stall.hand is none { @stop() }
  @wake()
}

pub fn Seller.set_finish(edit self, finish: Finish) {
  @stall.set_finish(finish)
  @wake()
}

fn Seller.wake(edit self) {
  @is_at_rest = false
  @last_seen.clear()
}

// She leaves off whatever she's doing when the player pinches the cloth.
pub fn Seller.hand_over(edit self, joint: Size) {
  claim if old @is_at_rest { @care.stilled is not none }

  has_settled = @is_at_rest
    or (@move is none and @stall.is_attached() and @stall.bolt.has_settled(@stall.wound()))
  @stop()
  if has_settled { @care.stilled = :touched }
  @stall.pinch(joint)
}

pub fn Seller.guide_hand(edit self, target: Vector) {
  // Half an inch or less doesn't take the bolt from her.
  spec is_touch = if old @stall.hand is some(pinch) { (target - pinch.pinched_at).length() <= 5.0 }
  claim if is_touch {
    @care.keeps_tail == old @care.keeps_tail and @care.stilled == old @care.stilled
  }

  claim identical(@stall.cloth, old @stall.cloth)

  if @move is none { @move_hand(target) }
}

// It makes no difference to the bolt whether the hand is the player's or her own.
fn Seller.move_hand(edit self, target: Vector) {
  proved require not @is_turning_bolt()

  if @stall.hand is some(pinch) and not pinch.is_touch(target) {
    @care.yield_to_pull(@stall.is_on_attached_end(pinch.joint))
  }

  @stall.move_hand(target)
}

pub fn Seller.step(edit self) {
  // Laying a bolt out never drops cloth off its board, and nor does setting it down and leaving it.
  claim if old @care.keeps_tail and (old self).stall.is_attached() { @stall.is_attached() }

  // Each step of Lower or Wind back takes the bolt further than it has been, or counts as stuck.
  claim if @move is some(:lower | :wind_back) {
    way = if @move == :lower { -1 } else { 1 }
    (was, now) = (old @headway, @headway)
    (now.furthest_wound == @stall.wound() and (now.furthest_wound - was.furthest_wound) * way > 0)
      or (now.furthest_wound == was.furthest_wound
        and (now.steps_stuck == was.steps_stuck + 1 or @stall.arrival != old @stall.arrival))
  }

  if @is_at_rest { return }
  if @needs_laying_out() { @start(:lay_out) }
  if @move is some(move) and @stall.has_bolt() and not @carry_on(move) { @stop() }
  if is_time_to_shake(@headway.steps_stuck) { @stall.shake_end() }
  arrival = copy @stall.arrival
  @care.count_step()
  @stall.step(@care)
  if @is_turning_bolt() { @watch_bolt(@stall.arrival != arrival) }
  @steps += 1
  if @steps % (steps_per_second / 2) == 0 { @look_for_rest() }
}

// She lets a stuck end fall for the first half of each second, and shakes it for the rest.
fn is_time_to_shake(steps_stuck: Size) -> Bool {
  steps_stuck % steps_per_second >= steps_per_second / 2
}

fn Seller.watch_bolt(edit self, is_arriving: Bool) {
  if @headway.record(@stall.wound(), @move == :wind_back, is_arriving) { return }
  @stop()
  @care.stilled = :caught
}

// If she was interrupted as she laid a bolt out, there would be no end to take hold of.
fn Seller.needs_laying_out(self) -> Bool {
  @move is none
    and @stall.hand is none
    and @care.stilled is none
    and @stall.wound() > 0
    and not @stall.bolt.is_on_last_face()
    and @stall.attached_strips() < strips_laid_out / 2
}

fn Seller.look_for_rest(edit self) {
  before = replace(edit @last_seen, @stall.cloth.points.map(stage.place_of))
  is_bolt_still = @care.stilled is not none or (@stall.bolt.is_flat() and @stall.has_bolt())
  is_busy = @move is not none or @stall.hand is not none or not is_bolt_still
  @is_at_rest = not is_busy
    and before.size == @last_seen.size
    and before.size.all_below(at => (before[at] - @last_seen[at]).length() < least_stir)
}

// Returns false once the move is over.
fn Seller.carry_on(edit self, move: Move) -> Bool {
  proved require @move == move

  seconds = F64(@steps) / F64(steps_per_second)
  match move {
    :lay_out => @turn_bolt(steady_feed) and not @is_laid_out()
    :lower => @turn_bolt(steady_feed)
    :wind_back => @turn_bolt(-steady_feed) and @stall.attached_strips() > strips_laid_out
    :fling => @fling(seconds)
    :snap => @snap(seconds)
    :tug => @tug(seconds)
  }
}

fn Seller.is_laid_out(self) -> Bool {
  is_mat_empty = @stall.cloth.stock.cut_lengths().is_empty()
  enough = if is_mat_empty { strips_laid_out } else { strips_above_cloth }
  @stall.attached_strips() >= enough or @stall.bolt.is_on_last_face()
}

fn Seller.turn_bolt(edit self, feed: F64) -> Bool {
  @care.feed = feed
  @can_make(:lower)
}

// Takes the free end, or the cloth a yard from the bolt if the end is down in the pile.
fn Seller.pinch_end(edit self) {
  if @stall.hand is none and @stall.free_end() is some(hem) {
    reach = if @stall.is_attached() { stock.strips_per_yard } else { 0 }
    @stall.pinch(max(hem, @stall.cloth.points.size - 1 - reach))
  }
}

// She throws the cloth up and out, and bowls the bolt over after it.
fn Seller.fling(edit self, seconds: F64) -> Bool {
  proved require @move == :fling

  swing = seconds / 0.6
  if swing < 1.0 {
    @pinch_end()
    @move_hand(Vector(450.0 + 560.0 * swing, 380.0 - 250.0 * (0.65 * pi * swing).sin()))
  } else {
    @stall.let_go()
  }

  @care.feed = if seconds > 0.15 and @stall.is_attached() { 1.7 } else { none }
  seconds < 0.85
}

// She draws the cloth out level, and cracks her wrist to send ripples down it.
fn Seller.snap(edit self, seconds: F64) -> Bool {
  proved require @move == :snap

  @pinch_end()
  shaking = seconds - 0.9
  if shaking < 0.0 {
    @move_hand(Vector(480.0, 420.0).toward(Vector(960.0, 290.0), min(seconds / 0.7, 1.0)))
  } else {
    @move_hand(Vector(890.0, 290.0 - 110.0 * (tau * 2.6 * shaking).sin()))
  }

  shaking < 1.25
}

// She pulls gently at first, and then harder and harder.
fn Seller.tug(edit self, seconds: F64) -> Bool {
  proved require @move == :tug

  if @stall.hand is none and @stall.deep_fold() is some(joint) {
    @stall.pinch(joint)
    @tug_way = way_out(@stall.place(joint))
  }

  target = @stall.hand?.target else return false
  @move_hand(target + @tug_way * (0.002 + 0.02 * seconds.powi(3)))
  seconds < 3.2
}

// She pulls toward whichever end of the mat is further, and a little upward. A layer that lies dead
// flat wouldn't buckle, and could prop the fold against that end.
fn way_out(fold: Vector) -> Vector {
  Vector(if fold.x - stage.counter_side < stage.mat_end - fold.x { 1.0 } else { -1.0 }, -0.25)
}
