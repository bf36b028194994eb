import ./clearance { Coordinate, Point }

fn segment(x: Coordinate, y: Coordinate, to_x: Coordinate, to_y: Coordinate) -> Segment {
  Segment { start: Point { x, y }, end: Point { x: to_x, y: to_y } }
}

fn level(from_y: Coordinate, to_y: Coordinate) -> Sweep {
  Sweep { before: segment(0, from_y, 70, from_y), after: segment(0, to_y, 70, to_y) }
}

test "a strip may come close to a core, but not touch it" {
  expect stays_out(level(-90, -21), level(0, 0), 20)
  expect not stays_out(level(-90, -20), level(0, 0), 20)
}

test "a strip can't jump over a core, nor a core over a strip" {
  expect not stays_out(level(-90, 90), level(0, 0), 20)
  expect not stays_out(level(0, 0), level(-90, 90), 20)
}

test "a core may push a strip ahead of it" {
  expect stays_out(level(-21, -521), level(0, -500), 20)
}

test "a strip can't cut a core's corner, though both its ends are outside" {
  expect stays_out(segment(-25, -30, -25, 30).at_rest(), level(0, 0), 24)
  expect not stays_out(segment(-25, -30, -25, 30).at_rest(), level(0, 0), 25)
}

type Small = i32 where -9 <= it <= 9

fn side(line: Segment, point: Point) -> Int {
  Int(line.end.x - line.start.x) * (point.y - line.start.y)
    - Int(line.end.y - line.start.y) * (point.x - line.start.x)
}

fn square_of(from: Point, to: Point) -> Int {
  Int(to.x - from.x).pow(2) + Int(to.y - from.y).pow(2)
}

// The textbook test, by the distance to each end and to the line between them.
fn is_within(point: Point, line: Segment, radius: Int) -> Bool {
  (to_start, to_end) = (square_of(point, line.start), square_of(point, line.end))
  length = square_of(line.start, line.end)
  min(to_start, to_end) <= radius * radius
    or ((to_start - to_end).abs() < length and side(line, point).pow(2) <= radius * radius * length)
}

// If it weren't exact, cloth that had come close to the bolt could never move again.
test "a strip at rest is out just when it's beyond the radius" (ends: [Small; 8], size: u8) {
  strip = segment(ends[0], ends[1], ends[2], ends[3])
  board = segment(ends[4], ends[5], ends[6], ends[7])
  radius = size % 8
  crosses = side(strip, board.start) * side(strip, board.end) < 0
    and side(board, strip.start) * side(board, strip.end) < 0
  is_near = [strip.start, strip.end].any(end => is_within(end, board, radius))
    or [board.start, board.end].any(end => is_within(end, strip, radius))
  expect stays_out(strip.at_rest(), board.at_rest(), radius) == not (crosses or is_near)
}
