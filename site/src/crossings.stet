// Finds the strips that a move of the whole cloth might bring together, or take into the bolt.
import ./clearance { Point, Segment, Sweep, never_meet, stay_clear }
import ./core { Core, never_enters, stays_out }
import ./neighbors
import ./stock { Joint, Stock }

// No strip meets another at any moment, as the joints go from one set of places to the other.
pub spec fn passes_clear(joints: [Joint], from: [Point], to: [Point]) -> Bool {
  from.size == joints.size and to.size == joints.size and every later in 0..joints.size {
    every earlier in 0..later { miss(joints, from, to, earlier, later) }
  }
}

spec fn miss(joints: [Joint], from: [Point], to: [Point], earlier: Size, later: Size) -> Bool {
  require earlier < later < joints.size and later < from.size and later < to.size

  never_meet(strip_sweep(joints, from, to, earlier), free_sweep(joints, from, to, earlier, later))
}

fn sweep(from: [Point], to: [Point], start: Size, end: Size) -> Sweep {
  require start <= end < from.size and end < to.size

  Sweep {
    before: Segment { start: from[start], end: from[end] },
    after: Segment { start: to[start], end: to[end] },
  }
}

// The strip that ends at a joint. A hem has no strip before it, and counts as a point.
pub fn strip_sweep(joints: [Joint], from: [Point], to: [Point], at: Size) -> Sweep {
  require at < joints.size and at < from.size and at < to.size

  sweep(from, to, if at == 0 or joints[at] is :hem { at } else { at - 1 }, at)
}

// The part of a later strip that has to keep off an earlier one. If the two are woven together,
// that's its far edge, which stops a crease from closing through itself.
fn free_sweep(joints: [Joint], from: [Point], to: [Point], earlier: Size, later: Size) -> Sweep {
  require later < joints.size and later < from.size and later < to.size

  if later == earlier + 1 {
    sweep(from, to, later, later)
  } else {
    strip_sweep(joints, from, to, later)
  }
}

// The strips that might touch another on the way.
pub fn clashes(joints: [Joint], from: [Point], to: [Point]) -> List<Size> {
  proved require from.size == joints.size and to.size == joints.size
  claim if result.is_empty() { passes_clear(joints, from, to) }
  claim every at in result { at < joints.size }

  boxes = List.filled_by(joints.size, at => strip_sweep(joints, from, to, at).bounds())
  var found = List<Size>()
  for later, near in neighbors.earlier_neighbors(boxes, 0) {
    invariant if found.is_empty() {
      every done in 0..later {
        every earlier in 0..done { miss(joints, from, to, earlier, done) }
      }
    }

    if near.first_where(earlier => not is_clear(joints, from, to, earlier, later))
        is some(earlier) {
      found.push(earlier)
      found.push(later)
    } else {
      prove every earlier in 0..later { miss(joints, from, to, earlier, later) } by {
        prove boxes[earlier] == strip_sweep(joints, from, to, earlier).bounds()
        prove near.has(earlier) == boxes[earlier].is_within(0, boxes[later])
        distant_strips_miss(joints, from, to, earlier, later)
      }
    }
  }

  found
}

fn is_clear(joints: [Joint], from: [Point], to: [Point], earlier: Size, later: Size) -> Bool {
  require earlier < later < joints.size and later < from.size and later < to.size
  claim if result { miss(joints, from, to, earlier, later) }

  stay_clear(strip_sweep(joints, from, to, earlier), free_sweep(joints, from, to, earlier, later))
}

proof fn distant_strips_miss(
  joints: [Joint],
  from: [Point],
  to: [Point],
  earlier: Size,
  later: Size,
) {
  require earlier < later < joints.size and later < from.size and later < to.size
  claim strip_sweep(joints, from, to, earlier)
      .bounds()
      .is_within(0, strip_sweep(joints, from, to, later).bounds())
    or miss(joints, from, to, earlier, later)

  clearance.distant_never_meet(
    strip_sweep(joints, from, to, earlier),
    free_sweep(joints, from, to, earlier, later),
  )
}

pub proof fn ends_clear(joints: [Joint], from: [Point], to: [Point]) {
  require passes_clear(joints, from, to)
  claim passes_clear(joints, to, to)

  prove every later in 0..joints.size {
    every earlier in 0..later { miss(joints, to, to, earlier, later) }
  } by {
    clearance.apart_at_the_end(
      strip_sweep(joints, from, to, earlier),
      free_sweep(joints, from, to, earlier, later),
    )
  }
}

// No strip enters the core at any moment, as its board comes from where it was.
pub spec fn passes_outside(
  joints: [Joint],
  from: [Point],
  to: [Point],
  was: Core?,
  now: Core?,
) -> Bool {
  from.size == joints.size and to.size == joints.size and every at in 0..joints.size {
    if now is some(solid) {
      never_enters(strip_sweep(joints, from, to, at), board_sweep(was, solid), solid.radius)
    }
  }
}

// A bolt that has only just been fetched counts as having been there all through the move.
fn board_sweep(was: Core?, now: Core) -> Sweep {
  Sweep { before: was?.board else now.board, after: now.board }
}

// The strips that might enter the core on the way.
pub fn intruders(
  joints: [Joint],
  from: [Point],
  to: [Point],
  was: Core?,
  now: Core?,
) -> List<Size> {
  proved require from.size == joints.size and to.size == joints.size
  claim if result.is_empty() { passes_outside(joints, from, to, was, now) }
  claim every at in result { at < joints.size }

  solid = now else return []
  board = board_sweep(was, solid)
  var found = List<Size>()
  for at in 0..joints.size {
    if not stays_out(strip_sweep(joints, from, to, at), board, solid.radius) { found.push(at) }
  }

  found
}

pub proof fn ends_outside(joints: [Joint], from: [Point], to: [Point], was: Core?, now: Core?) {
  require passes_outside(joints, from, to, was, now)
  claim passes_outside(joints, to, to, now, now)

  if now is some(solid) {
    prove every at in 0..joints.size {
      never_enters(strip_sweep(joints, to, to, at), solid.board.at_rest(), solid.radius)
    } by {
      core.out_at_the_end(strip_sweep(joints, from, to, at), board_sweep(was, solid), solid.radius)
    }
  }
}

// The cloth's root is the last joint of a length that's still on its bolt. Its tie is the line from
// there to the board. Loose cloth could only cross that by going through the turn that it leads to.
pub fn tie_sweep(from: Point, to: Point, was: Core?, now: Core) -> Sweep {
  Sweep {
    before: Segment { start: from, end: (was else now).foot_of(from) },
    after: Segment { start: to, end: now.foot_of(to) },
  }
}

// No strip meets the tie at any moment, apart from the one that ends at the root.
pub spec fn passes_round_root(
  count: Stock,
  from: [Point],
  to: [Point],
  was: Core?,
  now: Core?,
) -> Bool {
  root = count.joints.size - 1
  from.size == count.joints.size and to.size == count.joints.size and every at in 0..root {
    if count.open is not none and now is some(solid) {
      never_meet(
        strip_sweep(count.joints, from, to, at),
        tie_sweep(from[root], to[root], was, solid),
      )
    }
  }
}

// Those of the first so many strips that might meet a tie on the way.
pub fn trespassers(
  joints: [Joint],
  from: [Point],
  to: [Point],
  strips: Int,
  tie: Sweep,
) -> List<Size> {
  proved require from.size == joints.size and to.size == joints.size and strips <= joints.size
  claim if result.is_empty() {
    every at in 0..strips { never_meet(strip_sweep(joints, from, to, at), tie) }
  }

  claim every at in result { at < joints.size }

  var found = List<Size>()
  for at in 0..strips {
    if not misses(strip_sweep(joints, from, to, at), tie) { found.push(at) }
  }

  found
}

fn misses(a: Sweep, b: Sweep) -> Bool {
  claim if result { never_meet(a, b) } by { clearance.distant_never_meet(a, b) }

  not a.bounds().is_within(0, b.bounds()) or stay_clear(a, b)
}

pub proof fn ends_round_root(count: Stock, from: [Point], to: [Point], was: Core?, now: Core?) {
  require passes_round_root(count, from, to, was, now)
  claim passes_round_root(count, to, to, now, now)

  root = count.joints.size - 1
  if count.open is not none and now is some(solid) {
    prove every at in 0..root {
      never_meet(strip_sweep(count.joints, to, to, at), tie_sweep(to[root], to[root], now, solid))
    } by {
      clearance.apart_at_the_end(
        strip_sweep(count.joints, from, to, at),
        tie_sweep(from[root], to[root], was, solid),
      )
    }
  }
}
