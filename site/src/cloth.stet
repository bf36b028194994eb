// The unwound cloth, and where it lies. The physics only proposes moves. This file decides them, so
// no fling, however wild, can put one layer through another, or into the bolt.
import ./clearance { Point, Segment, Sweep, never_meet, stay_clear }
import ./core { Core, never_enters, stays_out }
import ./crossings {
  clashes, ends_clear, ends_outside, ends_round_root, intruders, passes_clear, passes_outside,
  passes_round_root, strip_sweep, tie_sweep, trespassers,
}
import ./friction { Tug }
import ./stock { BoltId, Joint, Length, Stock, is_cut_length }

// Holding one joint back may put it in another's way. After this many rounds, nothing moves.
const most_rounds = 24

pub type Cloth {
  pub readonly stock: Stock = Stock(),
  pub readonly points: List<Point> = [],

  // The solid part of the bolt that's in use. Each change to the cloth says where that is now.
  pub readonly core: Core? = none,
}
  claim @points.size == @stock.joints.size
  // No two layers touch or cross.
  claim passes_clear(@stock.joints, @points, @points)
  // No loose cloth is inside the bolt.
  claim passes_outside(@stock.joints, @points, @points, @core, @core)
  // No loose cloth lies between the bolt and the end that's coming off it.
  claim passes_round_root(@stock, @points, @points, @core, @core)

pub fn Cloth.new(core: Core? = none) -> Cloth { Cloth { core } }

// This is the only way to move cloth that has been unwound. Returns false if the bolt has to wait.
pub fn Cloth.move_to(
  edit self,
  take targets: List<Point>,
  tug: Tug? = none,
  core: Core? = none,
) -> Bool {
  require targets.size == @points.size
  require if tug is some(fold) { fold.joint < @points.size }
  claim identical(@stock, old @stock)
  claim @core == if result { core } else { old @core }

  // Layers never pass through each other, nor into the bolt.
  claim passes_clear(@stock.joints, old @points, @points)
  claim passes_outside(@stock.joints, old @points, @points, old @core, @core)
  claim passes_round_root(@stock, old @points, @points, old @core, @core)

  // A buried fold slides only when the pull beats the friction on it.
  claim if tug is some(fold) and @points[fold.joint] != (old @points)[fold.joint] {
    fold.beats_friction()
  }

  // Nothing else holds a move up.
  claim if (tug is none or (tug is some(fold) and fold.beats_friction()))
      and (old self).obstructed(old targets, core).is_empty() {
    result and @points == old targets
  }

  if tug is some(fold) and not fold.beats_friction() { targets[fold.joint] = @points[fold.joint] }
  if @move_where_clear(targets, core) { return true }
  _ = @move_where_clear(targets, copy @core)
  false
}

// The strips that might meet another, or the bolt or its tie, on the way to their targets.
fn Cloth.obstructed(self, targets: [Point], core: Core?) -> List<Size> {
  proved require targets.size == @points.size

  clashes(@stock.joints, @points, targets)
    + intruders(@stock.joints, @points, targets, @core, core)
    + @caught_at_root(targets, core)
}

// The strips that might meet the tie. If there are any, the root has to wait with them.
fn Cloth.caught_at_root(self, targets: [Point], core: Core?) -> List<Size> {
  proved require targets.size == @points.size
  claim if result.is_empty() { passes_round_root(@stock, @points, targets, @core, core) }

  solid = core else return []
  if @stock.open is none { return [] }
  root: Size = @points.size - 1
  tie = tie_sweep(@points[root], targets[root], @core, solid)
  caught = trespassers(@stock.joints, @points, targets, root, tie)
  if caught.is_empty() { caught } else { caught + [root] }
}

// Moves the bolt, and each joint to its target, apart from those that have to wait for something in
// their way. If no waiting will do, nothing moves, and this returns false.
fn Cloth.move_where_clear(edit self, targets: [Point], core: Core?) -> Bool {
  require targets.size == @points.size
  claim identical(@stock, old @stock)
  claim if result { @core == core } else { identical(self, old self) }
  claim passes_clear(@stock.joints, old @points, @points)
  claim passes_outside(@stock.joints, old @points, @points, old @core, @core)
  claim passes_round_root(@stock, old @points, @points, old @core, @core)
  claim every at in 0..@points.size {
    @points[at] == targets[at] or @points[at] == (old @points)[at]
  }

  claim if (old self).obstructed(targets, core).is_empty() { result and @points == targets }

  var allowed: List<Point> = copy targets
  for round in 0..most_rounds {
    invariant if round == 0 {
      allowed == targets
    } else {
      not @obstructed(targets, core).is_empty()
    }

    blocked = @obstructed(allowed, core)
    if blocked.is_empty() {
      // What holds all through the move holds where it ends.
      proof ends_clear(@stock.joints, @points, allowed)
      proof ends_outside(@stock.joints, @points, allowed, @core, core)

      // The same goes for the end that's coming off the bolt.
      proof ends_round_root(@stock, @points, allowed, @core, core)
      (@points, @core) = (allowed, core)
      return true
    }

    tried = copy allowed
    for strip in blocked {
      allowed[strip] = @points[strip]
      if @stock.joints[strip] is not :hem { allowed[strip - 1] = @points[strip - 1] }
    }

    if allowed == tried { return false }
  }

  false
}

// Whether the cloth, as it lies, is clear of a bolt that has grown or shrunk.
fn Cloth.is_outside(self, core: Core?) -> Bool {
  claim if result { passes_outside(@stock.joints, @points, @points, core, core) }

  intruders(@stock.joints, @points, @points, core, core).is_empty()
}

// Whether a point could become the root, with none of the first so many strips lying under it.
fn Cloth.can_root_at(self, point: Point, strips: Int, core: Core?) -> Bool {
  proved require strips <= @points.size

  solid = core else return true
  trespassers(@stock.joints, @points, @points, strips, tie_sweep(point, point, core, solid))
    .is_empty()
}

// Whether a new joint could go at this point. If it's woven on, so could the strip that leads to
// it.
fn Cloth.has_room(self, point: Point, is_woven_on: Bool, core: Core?) -> Bool {
  tip = Segment { start: point, end: point }
  strip = if is_woven_on and @points.last() is some(start) {
    Segment { start, end: point }
  } else {
    tip
  }

  if core is some(solid) and not stays_out(strip.at_rest(), solid.board.at_rest(), solid.radius) {
    return false
  }

  if not @can_root_at(point, @points.size, core) { return false }
  @points.size.all_below(at => {
    added = if at + 1 == @points.size { tip } else { strip }
    stay_clear(strip_sweep(@stock.joints, @points, @points, at), added.at_rest())
  })
}

// Puts the free end of a bolt at a point, unless there's cloth there.
pub fn Cloth.begin(edit self, bolt: BoltId, point: Point) -> Bool {
  claim if result { @points == old @points + [point] } else { identical(self, old self) }
  claim @core == old @core and @stock.wound == old @stock.wound

  if not @has_room(point, false, @core) { return false }
  @stock.begin(bolt)
  @points.push(point)
  true
}

// Lays the next strip from the last joint to a point, unless there's none or cloth is in the way.
pub fn Cloth.unwind(edit self, point: Point, core: Core? = none) -> Bool {
  claim if result {
    @points == old @points + [point] and @core == core
  } else {
    identical(self, old self)
  }

  if not @has_room(point, true, core) or not @is_outside(core) or not @stock.unwind() {
    return false
  }

  @points.push(point)
  @core = core
  true
}

// Puts the last strip back on the bolt, unless there's none, it would trap other cloth, or the bolt
// has no room to grow.
pub fn Cloth.rewind(edit self, core: Core? = none) -> Bool {
  claim if result {
    @points == (old @points)[..old @points.size - 1] and @core == core
  } else {
    identical(self, old self)
  }

  claim if core is none {
    result == (@stock.open is not none and (old @stock.joints).last() != Joint.hem)
  }

  next_root = @points.size - 2
  if next_root < 0 or not @can_root_at(@points[next_root], next_root, core) { return false }
  if not @is_outside(core) or not @stock.rewind() { return false }
  _ = @points.pop()
  @core = core
  true
}

// Puts the whole of the last length back on a bolt that's out of the way, unless it has been cut.
fn Cloth.rewind_all(edit self) {
  proved require @core is none
  claim @core is none and @stock.open == old @stock.open
  claim @points.size <= old @points.size and @points == (old @points)[..@points.size]
  claim @stock.joints == (old @stock.joints)[..@points.size]
  claim every at in @points.size..old @points.size { (old @stock.joints)[at] != :hem }
  claim if @stock.open is none {
    identical(self, old self)
  } else {
    @stock.joints.last() == Joint.hem
  }

  claim every bolt in 0..stock.bolt_count {
    @stock.wound[bolt]
      == (old @stock.wound)[bolt]
        + if @stock.open == bolt { old @points.size - @points.size } else { 0 }
  }

  while @rewind() {}
}

pub fn Cloth.cut(edit self) {
  claim @stock.open is none and @stock.wound == old @stock.wound and @core == old @core

  @stock.cut()
  @points.truncate(@stock.joints.size)
}

// Puts the attached end back on a bolt that's out of the way, and leaves nothing of it on the mat.
pub fn Cloth.take_in_end(edit self) {
  proved require @core is none and @stock.open is not none
  spec joints = old @stock.joints
  claim @core is none and @stock.open is none and @stock.sold == old @stock.sold
  claim @points.size < joints.size
    and joints[@points.size] == :hem
    and every at in @points.size + 1..joints.size { joints[at] != :hem }
  claim @points == (old @points)[..@points.size] and @stock.joints == joints[..@points.size]
  claim every bolt in 0..stock.bolt_count {
    @stock.wound[bolt]
      == (old @stock.wound)[bolt]
        + if old @stock.open == bolt { joints.size - @points.size - 1 } else { 0 }
  }

  @rewind_all()
  @cut()
}

// Takes a cut length away. All the other cloth stays where it is.
pub fn Cloth.sell(edit self, length: Length) {
  proved require is_cut_length(@stock, length)
  claim @points == (old @points)[..length.hem] + (old @points)[length.end()..]
  claim @core == old @core and stock.has_sold(old @stock, @stock, length)

  @stock.sell(length)
  @points.remove_range(length.hem, length.end())
}

// Winds a cut length on a bolt that's out of the way. All the other cloth stays where it is.
pub fn Cloth.sew_back(edit self, length: Length) {
  proved require @core is none and @stock.open is none
  proved require stock.is_last_cut(@stock, length) and not @stock.has_gap_after(length)
  claim @points == (old @points)[..length.hem] + (old @points)[length.end()..]

  @stock.sew_back(length)
  @points.remove_range(length.hem, length.end())
}

// A bolt that has gone back to the stack is out of the cloth's way.
pub fn Cloth.put_bolt_away(edit self) { @core = none }

// The claims above find each strip by the same functions as the checks do. This says what they come
// to without those, so that a slip there can't hide.
pub proof fn strips_keep_apart(joints: [Joint], from: [Point], to: [Point], a: Size, b: Size) {
  require passes_clear(joints, from, to)
  require 0 < a < b < joints.size and joints[a] != :hem and joints[b] != :hem
  claim never_meet(
    between(from, to, a - 1, a),
    between(from, to, if b == a + 1 { b } else { b - 1 }, b),
  )
}

pub proof fn strips_keep_out(
  joints: [Joint],
  from: [Point],
  to: [Point],
  at: Size,
  was: Core,
  now: Core,
) {
  require passes_outside(joints, from, to, was, now)
  require 0 < at < joints.size and joints[at] != :hem
  claim never_enters(
    between(from, to, at - 1, at),
    Sweep { before: was.board, after: now.board },
    now.radius,
  )
}

pub proof fn strips_keep_off_the_tie(
  count: Stock,
  from: [Point],
  to: [Point],
  at: Size,
  was: Core,
  now: Core,
) {
  require passes_round_root(count, from, to, was, now) and count.open is not none
  require 0 < at < count.joints.size - 1 and count.joints[at] != :hem

  spec root = count.joints.size - 1
  claim never_meet(between(from, to, at - 1, at), Sweep {
    before: Segment { start: from[root], end: was.foot_of(from[root]) },
    after: Segment { start: to[root], end: now.foot_of(to[root]) },
  })
}

spec fn between(from: [Point], to: [Point], start: Size, end: Size) -> Sweep {
  require start <= end < from.size and end < to.size

  Sweep {
    before: Segment { start: from[start], end: from[end] },
    after: Segment { start: to[start], end: to[end] },
  }
}
