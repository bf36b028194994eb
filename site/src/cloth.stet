// The unwound cloth, and where it lies. The physics only proposes moves. This file decides them, so
// no fling, however wild, can put one layer through another.
import ./clearance { Point, Segment, stay_clear }
import ./crossings { clashes, ends_clear, passes_clear, strip_sweep }
import ./friction { Tug }
import ./stock { BoltId, Joint, Stock }

// Holding one joint back may put it in another's way. After this many rounds, nothing moves.
const most_rounds = 24

pub type Cloth { pub readonly stock: Stock = Stock(), pub readonly points: List<Point> = [] }
  claim @points.size == @stock.joints.size
  // No two layers touch or cross.
  claim passes_clear(@stock.joints, @points, @points)

pub fn Cloth.new() -> Cloth { Cloth {} }

// This is the only way to move cloth that has been unwound.
pub fn Cloth.move_to(edit self, take targets: List<Point>, tug: Tug? = none) {
  require targets.size == @points.size
  require if tug is some(fold) { fold.joint < @points.size }
  claim identical(@stock, old @stock)

  // Layers never pass through each other.
  claim passes_clear(@stock.joints, old @points, @points)

  // A buried fold slides only when the pull beats the friction on it.
  claim if tug is some(fold) and @points[fold.joint] != (old @points)[fold.joint] {
    fold.beats_friction()
  }

  // Nothing else holds a move up.
  claim if (tug is none or (tug is some(fold) and fold.beats_friction()))
      and clashes(@stock.joints, old @points, old targets).is_empty() {
    @points == old targets
  }

  if tug is some(fold) and not fold.beats_friction() { targets[fold.joint] = @points[fold.joint] }
  @move_where_clear(targets)
}

// Moves each joint to its target, apart from those that have to wait for a layer in their way.
fn Cloth.move_where_clear(edit self, targets: [Point]) {
  require targets.size == @points.size
  claim identical(@stock, old @stock)
  claim passes_clear(@stock.joints, old @points, @points)
  claim every at in 0..@points.size {
    @points[at] == targets[at] or @points[at] == (old @points)[at]
  }

  claim if clashes(@stock.joints, old @points, targets).is_empty() { @points == targets }

  var allowed: List<Point> = copy targets
  for round in 0..most_rounds {
    invariant if round == 0 {
      allowed == targets
    } else {
      not clashes(@stock.joints, @points, targets).is_empty()
    }

    blocked = clashes(@stock.joints, @points, allowed)
    if blocked.is_empty() {
      proof ends_clear(@stock.joints, @points, allowed)
      @points = allowed
      return
    }

    for strip in blocked {
      allowed[strip] = @points[strip]
      if @stock.joints[strip] is not :hem { allowed[strip - 1] = @points[strip - 1] }
    }
  }
}

// Whether a new joint could go at this point. If it's woven on, so could the strip that leads to
// it.
fn Cloth.has_room(self, point: Point, is_woven_on: Bool) -> Bool {
  tip = Segment { start: point, end: point }
  strip = if is_woven_on and @points.last() is some(start) {
    Segment { start, end: point }
  } else {
    tip
  }

  @points.size.all_below(at => {
    added = if at + 1 == @points.size { tip } else { strip }
    stay_clear(strip_sweep(@stock.joints, @points, @points, at), added.at_rest())
  })
}

// Puts the free end of a bolt at a point, unless there's cloth there.
pub fn Cloth.begin(edit self, bolt: BoltId, point: Point) -> Bool {
  claim if result { @points == old @points + [point] } else { identical(self, old self) }

  if not @has_room(point, false) { return false }
  @stock.begin(bolt)
  @points.push(point)
  true
}

// Lays the next strip from the last joint to a point, unless there's none or cloth is in the way.
pub fn Cloth.unwind(edit self, point: Point) -> Bool {
  claim if result { @points == old @points + [point] } else { identical(self, old self) }

  if not @has_room(point, true) or not @stock.unwind() { return false }
  @points.push(point)
  true
}

pub fn Cloth.rewind(edit self) -> Bool {
  claim if result {
    @points == (old @points)[..old @points.size - 1]
  } else {
    identical(self, old self)
  }

  if not @stock.rewind() { return false }
  _ = @points.pop()
  true
}

pub fn Cloth.cut(edit self) {
  claim @stock.open is none and @stock.wound == old @stock.wound

  @stock.cut()
  @points.truncate(@stock.joints.size)
}
