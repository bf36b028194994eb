fn segment(x: Coordinate, y: Coordinate, to_x: Coordinate, to_y: Coordinate) -> Segment {
  Segment { start: Point { x, y }, end: Point { x: to_x, y: to_y } }
}

fn falling(from: Coordinate, to: Coordinate) -> Sweep {
  Sweep { before: segment(0, from, 10, from), after: segment(0, to, 10, to) }
}

test "a strip may come close to another, but not touch it" {
  expect stay_clear(falling(0, 9), falling(10, 10))
  expect not stay_clear(falling(0, 10), falling(10, 10))
}

test "a strip can't jump over another, though it's clear before and after" {
  expect not stay_clear(falling(0, 500), falling(10, 10))
  expect not stay_clear(falling(10, 10), falling(0, 500))
}

test "two strips may fall together, one through the place that the other has left" {
  expect stay_clear(falling(0, 500), falling(1, 501))
}

type Small = i32 where -6 <= it <= 6

fn side(line: Segment, point: Point) -> Int {
  across = Int(line.end.x - line.start.x) * (point.y - line.start.y)
  (across - Int(line.end.y - line.start.y) * (point.x - line.start.x)).sign()
}

// The textbook test, by which side of each segment the other's ends are on.
fn touch(a: Segment, b: Segment) -> Bool {
  side(a, b.start) * side(a, b.end) <= 0
    and side(b, a.start) * side(b, a.end) <= 0
    and a.at_rest().bounds().is_within(0, b.at_rest().bounds())
}

test "strips at rest are clear just when they don't touch" (ends: [Small; 8]) {
  a = segment(ends[0], ends[1], ends[2], ends[3])
  b = segment(ends[4], ends[5], ends[6], ends[7])
  expect stay_clear(a.at_rest(), b.at_rest()) == not touch(a, b)
}
