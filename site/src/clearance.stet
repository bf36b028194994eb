// An exact test that two moving strips never touch. Seen from the selvedge, a strip is a line
// segment. Its ends are whole numbers, so no rounding can hide a crossing.

pub const farthest = 1_000_000

pub type Coordinate = i32 where -farthest <= it <= farthest
pub data Point { x: Coordinate, y: Coordinate }
pub data Segment { start: Point, end: Point }

// Each end of the segment goes in a straight line, at a steady speed.
pub data Sweep { before: Segment, after: Segment }

pub fn Segment.at_rest(self) -> Sweep { Sweep { before: self, after: self } }

// A fraction from 0 to 1, which is done / (done + left).
pub spec data Share { done: Int, left: Int }

pub spec fn is_share(share: Share) -> Bool {
  share.done >= 0 and share.left >= 0 and share.done + share.left > 0
}

// The number that's this share of the way from one to another, times the share's denominator.
pub spec fn mix(from: Int, to: Int, share: Share) -> Int { from * share.left + to * share.done }

pub spec fn x_at(sweep: Sweep, time: Share, along: Share) -> Int {
  start = mix(sweep.before.start.x, sweep.after.start.x, time)
  mix(start, mix(sweep.before.end.x, sweep.after.end.x, time), along)
}

pub spec fn y_at(sweep: Sweep, time: Share, along: Share) -> Int {
  start = mix(sweep.before.start.y, sweep.after.start.y, time)
  mix(start, mix(sweep.before.end.y, sweep.after.end.y, time), along)
}

pub spec fn whole(share: Share) -> Int { share.done + share.left }

pub spec fn meet_at(a: Sweep, b: Sweep, time: Share, on_a: Share, on_b: Share) -> Bool {
  is_share(time)
    and is_share(on_a)
    and is_share(on_b)
    and x_at(a, time, on_a) * whole(on_b) == x_at(b, time, on_b) * whole(on_a)
    and y_at(a, time, on_a) * whole(on_b) == y_at(b, time, on_b) * whole(on_a)
}

// At no moment of the move is any point of one strip also a point of the other.
pub spec fn never_meet(a: Sweep, b: Sweep) -> Bool {
  opaque

  every time: Share {
    every on_a: Share {
      every on_b: Share { not meet_at(a, b, time, on_a, on_b) }
    }
  }
}

// A direction, of any length.
pub data Axis { x: Span, y: Span }
pub type Span = i32 where -2 * farthest <= it <= 2 * farthest

pub fn Axis.measure(self, point: Point) -> Int { Int(@x) * point.x + Int(@y) * point.y }

fn Axis.parts(self, near: Segment, far: Segment) -> Bool {
  max(@measure(near.start), @measure(near.end)) < min(@measure(far.start), @measure(far.end))
}

// If one strip is wholly beyond the other both before and after a move, it is all the way through.
fn Axis.keeps_apart(self, a: Sweep, b: Sweep) -> Bool {
  claim if result { never_meet(a, b) } by { parted_never_meet(self, a, b) }

  if @parts(a.before, b.before) { return @parts(a.after, b.after) }
  @parts(b.before, a.before) and @parts(b.after, a.after)
}

pub fn Segment.normal(self) -> Axis { Axis { x: @start.y - @end.y, y: @end.x - @start.x } }

pub fn between(from: Point, to: Point) -> Axis { Axis { x: to.x - from.x, y: to.y - from.y } }

// This errs on the safe side: it may turn down a move in which the strips only just miss.
pub fn stay_clear(a: Sweep, b: Sweep) -> Bool {
  claim if result { never_meet(a, b) }

  a.before.normal().keeps_apart(a, b)
    or b.before.normal().keeps_apart(a, b)
    or between(a.before.end, b.before.start).keeps_apart(a, b)
    or between(a.before.start, b.before.end).keeps_apart(a, b)
    or between(a.before.start, b.before.start).keeps_apart(a, b)
    or between(a.before.end, b.before.end).keeps_apart(a, b)
}

// The smallest upright box that a strip stays inside.
pub data Bounds { left: Coordinate, right: Coordinate, top: Coordinate, bottom: Coordinate }

pub fn Sweep.bounds(self) -> Bounds {
  (a, b, c, d) = (@before.start, @before.end, @after.start, @after.end)
  Bounds {
    left: min(min(a.x, b.x), min(c.x, d.x)),
    right: max(max(a.x, b.x), max(c.x, d.x)),
    top: min(min(a.y, b.y), min(c.y, d.y)),
    bottom: max(max(a.y, b.y), max(c.y, d.y)),
  }
}

pub fn Bounds.is_within(self, gap: u16, other: Bounds) -> Bool {
  @top <= other.bottom + gap
    and other.top <= @bottom + gap
    and @left <= other.right + gap
    and other.left <= @right + gap
}

pub proof fn distant_never_meet(a: Sweep, b: Sweep) {
  claim a.bounds().is_within(0, b.bounds()) or never_meet(a, b)

  parted_never_meet(Axis { x: 1, y: 0 }, a, b)
  parted_never_meet(Axis { x: 0, y: 1 }, a, b)
}

pub proof fn apart_at_the_end(a: Sweep, b: Sweep) {
  require never_meet(a, b)
  claim never_meet(a.after.at_rest(), b.after.at_rest())

  prove every time: Share {
    every on_a: Share {
      every on_b: Share {
        not meet_at(a.after.at_rest(), b.after.at_rest(), time, on_a, on_b)
      }
    }
  } by {
    prove not meet_at(a, b, Share { done: whole(time), left: 0 }, on_a, on_b)
  }
}

spec fn stays_before(axis: Axis, near: Sweep, far: Sweep) -> Bool {
  axis.parts(near.before, far.before) and axis.parts(near.after, far.after)
}

proof fn parted_never_meet(axis: Axis, a: Sweep, b: Sweep) {
  claim if stays_before(axis, a, b) or stays_before(axis, b, a) { never_meet(a, b) }

  if stays_before(axis, a, b) or stays_before(axis, b, a) {
    prove every time: Share {
      every on_a: Share {
        every on_b: Share { not meet_at(a, b, time, on_a, on_b) }
      }
    } by {
      parted_points_differ(axis, a, b, time, on_a, on_b)
      parted_points_differ(axis, b, a, time, on_b, on_a)
    }
  }
}

// A fence that moves at a steady speed stays between the two strips.
proof fn parted_points_differ(
  axis: Axis,
  a: Sweep,
  b: Sweep,
  time: Share,
  on_a: Share,
  on_b: Share,
) {
  claim if stays_before(axis, a, b) { not meet_at(a, b, time, on_a, on_b) }

  if stays_before(axis, a, b) and is_share(time) and is_share(on_a) and is_share(on_b) {
    first = max(axis.measure(a.before.start), axis.measure(a.before.end))
    last = max(axis.measure(a.after.start), axis.measure(a.after.end))
    fence = mix(first, last, time)
    a_start = mix(axis.measure(a.before.start), axis.measure(a.after.start), time)
    a_end = mix(axis.measure(a.before.end), axis.measure(a.after.end), time)
    b_start = mix(axis.measure(b.before.start), axis.measure(b.after.start), time)
    b_end = mix(axis.measure(b.before.end), axis.measure(b.after.end), time)

    // Each strip's ends are on its own side of the fence, so all the points between them are too.
    prove a_start <= fence and a_end <= fence
    prove b_start > fence and b_end > fence
    near = mix(a_start, a_end, on_a)
    far = mix(b_start, b_end, on_b)
    prove near <= fence * whole(on_a)
    prove far > fence * whole(on_b)
    prove near * whole(on_b) < far * whole(on_a)

    // These are the two points' measures along the axis, which would be equal if they met.
    prove near == axis.x * x_at(a, time, on_a) + axis.y * y_at(a, time, on_a)
      and far == axis.x * x_at(b, time, on_b) + axis.y * y_at(b, time, on_b)
  }
}
