// Tells whether another layer lies over a joint, which makes it a buried fold, or over a strip,
// which keeps it from being sold, or wound back when its bolt is put away.
import ./clearance { Point, Segment, Share, Sweep, is_share, mix, never_meet, stay_clear, whole }
import ./stage
import ./stock { Joint, Length }

// A layer that's further up than four inches is hanging over the pile, and not lying in it.
const widest_gap = 4 * stage.points_per_inch

// Cloth that hangs straight down is over itself. It takes a fold to bring anything further along
// than this within the gap.
const own_strips = 5

// The point that's this share of the way along a strip is straight over the joint, within the gap.
spec fn is_over(strip: Segment, along: Share, joint: Point) -> Bool {
  rise = joint.y * whole(along) - mix(strip.start.y, strip.end.y, along)
  is_share(along)
    and strip.start.x != strip.end.x
    and mix(strip.start.x, strip.end.x, along) == joint.x * whole(along)
    and 0 < rise <= widest_gap * whole(along)
}

fn passes_over(strip: Segment, joint: Point) -> Bool {
  claim result == any along: Share { is_over(strip, along, joint) }

  (left, right) = if strip.start.x < strip.end.x {
    (strip.start, strip.end)
  } else {
    (strip.end, strip.start)
  }

  if left.x == right.x or not (left.x <= joint.x <= right.x) { return false }
  (done, to_go) = (Int(joint.x) - left.x, Int(right.x) - joint.x)
  rise = (Int(joint.y) - left.y) * to_go + (Int(joint.y) - right.y) * done
  spec level = if strip.start.x < strip.end.x {
    Share { done, left: to_go }
  } else {
    Share { done: to_go, left: done }
  }

  prove every along: Share {
    if is_over(strip, along, joint) { is_over(strip, level, joint) }
  } by {
    one_point_is_over(strip, along, level, joint)
  }

  0 < rise <= widest_gap * (done + to_go)
}

// Two shares that are both straight over a joint are the same fraction, so they're equally high.
proof fn one_point_is_over(strip: Segment, a: Share, b: Share, joint: Point) {
  require is_share(b) and mix(strip.start.x, strip.end.x, b) == joint.x * whole(b)
  claim if is_over(strip, a, joint) { is_over(strip, b, joint) }

  if is_over(strip, a, joint) {
    prove (strip.end.x - strip.start.x) * (a.done * b.left - b.done * a.left) == 0
    prove a.done * b.left == b.done * a.left
    rise_a = joint.y * whole(a) - mix(strip.start.y, strip.end.y, a)
    rise_b = joint.y * whole(b) - mix(strip.start.y, strip.end.y, b)

    // These are the two heights, over a common denominator.
    prove rise_a * whole(b) == rise_b * whole(a)
    prove 0 < rise_b * whole(a) <= widest_gap * whole(b) * whole(a)
  }
}

// Whether a strip is part of the cloth on either side of a joint.
fn is_beside(joints: [Joint], strip: Size, joint: Size) -> Bool {
  joint - own_strips < strip <= joint + own_strips and stock.is_one_length(joints, strip, joint)
}

pub fn has_layer_over(joints: [Joint], points: [Point], joint: Size) -> Bool {
  require joint < joints.size and points.size == joints.size
  claim result == any strip in 1..joints.size {
    joints[strip] != :hem and not is_beside(joints, strip, joint) and any along: Share {
      is_over(Segment { start: points[strip - 1], end: points[strip] }, along, points[joint])
    }
  }

  for strip in 1..joints.size {
    if joints[strip] is :hem { continue }
    layer = Segment { start: points[strip - 1], end: points[strip] }
    if passes_over(layer, points[joint]) and not is_beside(joints, strip, joint) { return true }
  }

  false
}

// A point of the layer is straight over a point of the strip, within the gap.
spec fn is_over_at(layer: Segment, on_layer: Share, strip: Segment, on_strip: Share) -> Bool {
  rise = mix(strip.start.y, strip.end.y, on_strip) * whole(on_layer)
    - mix(layer.start.y, layer.end.y, on_layer) * whole(on_strip)
  is_share(on_layer)
    and is_share(on_strip)
    and mix(layer.start.x, layer.end.x, on_layer) * whole(on_strip)
      == mix(strip.start.x, strip.end.x, on_strip) * whole(on_layer)
    and 0 < rise <= widest_gap * whole(on_layer) * whole(on_strip)
}

spec fn is_nowhere_over(layer: Segment, strip: Segment) -> Bool {
  every on_layer: Share {
    every on_strip: Share { not is_over_at(layer, on_layer, strip, on_strip) }
  }
}

// A layer is over a strip if it would meet it in sinking straight down by the gap.
fn sinks_onto(layer: Segment, strip: Segment) -> Bool {
  claim result or is_nowhere_over(layer, strip)

  sinking = Sweep {
    before: layer,
    after: Segment { start: sunk(layer.start), end: sunk(layer.end) },
  }

  if sinking.bounds().is_within(0, strip.at_rest().bounds())
      and not stay_clear(sinking, strip.at_rest()) {
    return true
  }

  proof clearance.distant_never_meet(sinking, strip.at_rest())
  prove every on_layer: Share {
    every on_strip: Share { not is_over_at(layer, on_layer, strip, on_strip) }
  } by {
    sinks_past(sinking, on_layer, strip, on_strip)
  }

  false
}

fn sunk(point: Point) -> Point { Point { ..point, y: point.y + widest_gap } }

// A point that was over the strip would meet it, once it had sunk by its own share of the gap.
proof fn sinks_past(sinking: Sweep, on_layer: Share, strip: Segment, on_strip: Share) {
  require never_meet(sinking, strip.at_rest())
  require sinking.after.start.x == sinking.before.start.x
    and sinking.after.end.x == sinking.before.end.x
  require sinking.after.start.y == sinking.before.start.y + widest_gap
    and sinking.after.end.y == sinking.before.end.y + widest_gap
  claim not is_over_at(sinking.before, on_layer, strip, on_strip)

  layer = sinking.before
  rise = mix(strip.start.y, strip.end.y, on_strip) * whole(on_layer)
    - mix(layer.start.y, layer.end.y, on_layer) * whole(on_strip)
  time = Share { done: rise, left: widest_gap * whole(on_layer) * whole(on_strip) - rise }
  prove not clearance.meet_at(sinking, strip.at_rest(), time, on_layer, on_strip)
}

// No other length of cloth lies over any part of the strip that ends at this joint.
pub spec fn is_uncovered(joints: [Joint], points: [Point], strip: Size) -> Bool {
  opaque

  require 0 < strip < joints.size and points.size == joints.size

  every layer in 1..joints.size {
    joints[layer] == :hem
      or stock.is_one_length(joints, layer, strip)
      or is_nowhere_over(
        Segment { start: points[layer - 1], end: points[layer] },
        Segment { start: points[strip - 1], end: points[strip] },
      )
  }
}

pub fn has_other_length_over(joints: [Joint], points: [Point], strip: Size) -> Bool {
  require 0 < strip < joints.size and points.size == joints.size
  claim result or is_uncovered(joints, points, strip)

  below = Segment { start: points[strip - 1], end: points[strip] }
  for at in 1..joints.size {
    if joints[at] is :hem { continue }
    layer = Segment { start: points[at - 1], end: points[at] }
    if sinks_onto(layer, below) and not stock.is_one_length(joints, at, strip) { return true }
  }

  false
}

// No other length of cloth lies over any part of this one.
pub spec fn lies_free(joints: [Joint], points: [Point], length: Length) -> Bool {
  require length.hem + length.strips < joints.size and points.size == joints.size

  every strip in length.hem + 1..=length.hem + length.strips { is_uncovered(joints, points, strip) }
}

pub fn is_under_another(joints: [Joint], points: [Point], length: Length) -> Bool {
  require length.end() <= joints.size and points.size == joints.size
  claim result or lies_free(joints, points, length)

  for strip in length.hem + 1..length.end() {
    if has_other_length_over(joints, points, strip) { return true }
  }

  false
}
