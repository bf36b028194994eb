fn point(x: i32, y: i32) -> Point { Point { x, y } }

// A length of two strips at y = 0, above another at y = 10.
fn two_layers() -> Cloth {
  var cloth = Cloth()
  for bolt in 0..2 {
    y = i32(bolt) * 10
    expect cloth.begin(bolt, point(0, y))
    expect cloth.unwind(point(10, y))
    expect cloth.unwind(point(20, y))
  }

  cloth
}

test "a joint that would go through a layer waits, and the others move" {
  var cloth = two_layers(), targets = copy cloth.points
  targets[0] = point(2, 50)
  targets[2] = point(22, -3)
  _ = cloth.move_to(targets)
  expect cloth.points[0] == point(0, 0) and cloth.points[2] == point(22, -3)
}

test "a free end can't crease through the strip beside it" {
  var cloth = two_layers(), targets = copy cloth.points
  for place in [point(17, -7), point(10, -10), point(5, -2), point(5, 2)] {
    targets[2] = place
    _ = cloth.move_to(targets)
  }

  expect cloth.points[2] == point(5, -2)
}

test "a strip isn't unwound through a layer, nor a hem put on one" {
  var cloth = two_layers()
  expect not cloth.unwind(point(10, -10))
  expect not cloth.begin(2, point(5, 0))
  expect cloth.stock.wound == [214, 214, 216, 216]
}

test "a tugged fold stays until the pull beats its friction, wherever it's sent" {
  var cloth = two_layers(), targets = copy cloth.points
  targets[5] = point(22, 10)
  _ = cloth.move_to(targets, tug: Tug { joint: 5, pull: 16, load: 100, finish: :washed })
  expect cloth.points[5] == point(20, 10)
  _ = cloth.move_to(targets, tug: Tug { joint: 5, pull: 17, load: 100, finish: :washed })
  expect cloth.points[5] == point(22, 10)
}

// A bolt whose board is level, and begins at (0, y).
fn core_at(y: i32, radius: u16 = 8) -> Core {
  Core { board: Segment { start: point(0, y), end: point(20, y) }, radius }
}

test "a joint that would enter the bolt waits, and the others move" {
  var cloth = two_layers(), targets = copy cloth.points
  cloth.cut()
  expect cloth.move_to(targets, core: core_at(-20))
  targets[0] = point(0, -12)
  targets[2] = point(20, -11)
  expect cloth.move_to(targets, core: core_at(-20))
  expect cloth.points[0] == point(0, 0) and cloth.points[2] == point(20, -11)
}

test "a bolt waits for the cloth that it would come down on, and follows it once it moves" {
  var cloth = two_layers(), targets = copy cloth.points
  cloth.cut()
  expect cloth.move_to(targets, core: core_at(-20))
  targets[5] = point(20, 12)
  expect not cloth.move_to(targets, core: core_at(each(-8, 50)))
  expect cloth.core == core_at(-20) and cloth.points == targets

  targets = cloth.points.map(place => point(place.x, place.y + 5))
  expect cloth.move_to(targets, core: core_at(-8))
  expect cloth.core == core_at(-8) and cloth.points == targets
}

test "a bolt doesn't grow over loose cloth, and no strip or hem is put inside it" {
  var cloth = two_layers()
  expect cloth.move_to(copy cloth.points, core: core_at(30))
  expect not cloth.unwind(point(20, 22), core: core_at(30))
  expect not cloth.begin(2, point(10, 22))
  expect not cloth.rewind(core: core_at(30, radius: 20))
  expect cloth.rewind(core: core_at(30, radius: 19))
  expect cloth.unwind(point(20, 21), core: core_at(30))
}

// One strip lies on a bolt, and another length comes down to the bolt on its right.
fn beside_a_root() -> Cloth {
  var cloth = Cloth(core: core_at(30))
  expect cloth.begin(0, point(0, 20)) and cloth.unwind(point(10, 20), core: core_at(30))
  expect cloth.begin(1, point(15, 0)) and cloth.unwind(point(15, 15), core: core_at(30))
  cloth
}

test "no cloth slides under the end that's coming off a bolt, until that's cut" {
  var cloth = beside_a_root(), targets = copy cloth.points
  targets[1] = point(18, 20)
  expect cloth.move_to(targets, core: core_at(30)) and cloth.points[1] == point(10, 20)
  cloth.cut()
  expect cloth.move_to(targets, core: core_at(30)) and cloth.points[1] == point(18, 20)
}

test "a strip doesn't come off a bolt through cloth that's lying on it, or go on over that cloth" {
  var cloth = beside_a_root()
  expect not cloth.unwind(point(5, 15), core: core_at(30))
  expect not cloth.begin(2, point(5, 15))

  var targets = copy cloth.points
  targets[2] = point(5, 0)
  expect cloth.move_to(targets, core: core_at(30)) and cloth.points == targets
  expect not cloth.rewind(core: core_at(30))
}

fn side(from: Point, to: Point, other: Point) -> Int {
  (Int(to.x - from.x) * (other.y - from.y) - Int(to.y - from.y) * (other.x - from.x)).sign()
}

// This looks for a crossing in the textbook way, which shares nothing with the code.
pub fn has_crossing(cloth: Cloth) -> Bool {
  for later in 1..cloth.points.size {
    for earlier in 1..later - 1 {
      if cloth.stock.joints[earlier] is :hem or cloth.stock.joints[later] is :hem { continue }
      (a, b) = (cloth.points[earlier - 1], cloth.points[earlier])
      (c, d) = (cloth.points[later - 1], cloth.points[later])
      if side(a, b, c) != side(a, b, d) and side(c, d, a) != side(c, d, b) { return true }
    }
  }

  false
}

test "no run of moves makes a crossing" (moves: List<[(i8, i8); 6]>) {
  var cloth = two_layers()
  for steps in moves {
    targets = List.filled_by(
      6,
      at => point(cloth.points[at].x + steps[at].0 / 8, cloth.points[at].y + steps[at].1 / 8),
    )
    _ = cloth.move_to(targets)
    expect not has_crossing(cloth)
  }
}
