import ./stock { Strip }
import ./vector { Vector }

// Each length is the places of its joints, in pixels.
fn is_covered(lengths: [List<Vector>], joint: Size) -> Bool {
  var joints = List<Joint>()
  for places in lengths {
    joints.push(:hem)
    joints.grow_by(places.size - 1, :after(Strip { bolt: 0, number: 0 }))
  }

  has_layer_over(joints, lengths.flat_map(places => places.map(stage.point_at)), joint)
}

fn level(y: F64) -> List<Vector> { [Vector(0.0, y), Vector(10.0, y), Vector(20.0, y)] }

test "a joint is covered by a layer that's up to four inches over it" {
  for joint in 0..3 {
    expect is_covered([level(100.0), level(each(99.0, 60.0))], joint)
    expect not is_covered([level(100.0), level(59.0)], joint)
    expect not is_covered([level(100.0), level(105.0)], joint)
  }
}

test "neither a layer that stops short, nor the gap between two lengths, covers a joint" {
  (left, right) =
    ([Vector(-5.0, 95.0), Vector(9.0, 95.0)], [Vector(11.0, 95.0), Vector(25.0, 95.0)])
  expect not is_covered([level(100.0), copy left[..], copy right[..]], 1)
}

test "cloth that hangs down doesn't cover itself, and cloth that's folded back does" {
  hanging = List.filled_by(20, at => Vector(F64(at % 2), 10.0 * F64(at)))
  expect 20.all_below(
    joint => not is_covered([hanging], joint) and not is_covered([hanging.reversed()], joint)
  )

  // This goes ten strips to the right, and comes back over itself.
  folded = List.filled_by(21, at => Vector(100.0 - 10.0 * F64((at - 10).abs()), 100.0 - F64(at)))
  for joint in 0..21 { expect is_covered([folded], joint) == (joint <= 7) }
}
