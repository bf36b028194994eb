import ./stock { Strip }
import ./vector { Vector }

// Each length is the places of its joints, in pixels.
fn is_covered(lengths: [List<Vector>], joint: Size) -> Bool {
  var joints = List<Joint>()
  for places in lengths {
    joints.push(:hem)
    joints.grow_by(places.size - 1, :after(Strip { bolt: 0, number: 0 }))
  }

  has_layer_over(joints, lengths.flat_map(places => places.map(stage.point_at)), joint)
}

fn level(y: F64) -> List<Vector> { [Vector(0.0, y), Vector(10.0, y), Vector(20.0, y)] }

test "a joint is covered by a layer that's up to four inches over it" {
  for joint in 0..3 {
    expect is_covered([level(100.0), level(each(99.0, 60.0))], joint)
    expect not is_covered([level(100.0), level(59.0)], joint)
    expect not is_covered([level(100.0), level(105.0)], joint)
  }
}

test "neither a layer that stops short, nor the gap between two lengths, covers a joint" {
  (left, right) =
    ([Vector(-5.0, 95.0), Vector(9.0, 95.0)], [Vector(11.0, 95.0), Vector(25.0, 95.0)])
  expect not is_covered([level(100.0), copy left[..], copy right[..]], 1)
}

test "cloth that hangs down doesn't cover itself, and cloth that's folded back does" {
  hanging = List.filled_by(20, at => Vector(F64(at % 2), 10.0 * F64(at)))
  expect 20.all_below(
    joint => not is_covered([hanging], joint) and not is_covered([hanging.reversed()], joint)
  )

  // This goes ten strips to the right, and comes back over itself.
  folded = List.filled_by(21, at => Vector(100.0 - 10.0 * F64((at - 10).abs()), 100.0 - F64(at)))
  for joint in 0..21 { expect is_covered([folded], joint) == (joint <= 7) }
}

// Strips are drawn on a grid of inches, so that many are upright, level or just four inches apart.
type Inches = Int where 0 <= it <= 7
data Stroke { left: Inches, left_y: Inches, right: Inches, right_y: Inches }

fn segment_of(stroke: Stroke) -> Segment {
  Segment {
    start: stage.point_at(Vector(F64(stroke.left), F64(stroke.left_y)) * 10.0),
    end: stage.point_at(Vector(F64(stroke.right), F64(stroke.right_y)) * 10.0),
  }
}

// The top and the bottom of a strip at one x, if it's there. They're in 420ths of an inch, which
// every slope on the grid divides.
fn span_at(stroke: Stroke, x: Int) -> (Int, Int)? {
  if x < min(stroke.left, stroke.right) or x > max(stroke.left, stroke.right) { return none }
  (from, to) = (420 * stroke.left_y, 420 * stroke.right_y)
  if stroke.left == stroke.right { return (min(from, to), max(from, to)) }
  y = from + (to - from) * (x - stroke.left) / (stroke.right - stroke.left)
  (y, y)
}

test "a layer is found over a strip just when some of it is straight above, within four inches" (
  pairs: List<(Stroke, Stroke)>,
) {
  for (layer, strip) in pairs {
    var rises = List<Int>()
    for x in 0..=7 {
      if span_at(layer, x) is some(upper) and span_at(strip, x) is some(lower) {
        rises.extend([lower.0 - upper.1, lower.1 - upper.0])
      }
    }

    // Strips that touch count as well, though the cloth never has any.
    is_over = rises.any(rise => rise >= 0) and rises.any(rise => rise <= 4 * 420)
    expect sinks_onto(segment_of(layer), segment_of(strip)) == is_over
  }
}
