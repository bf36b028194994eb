// An exact test that a moving strip never enters a bolt. The turns that are still wound on lie too
// close together to be told apart, so they count as one solid core.
import ./clearance { Axis, Point, Segment, Share, Sweep, between, is_share, mix, whole, x_at, y_at }

// A core is all that's within its radius of the board.
pub data Core { board: Segment, radius: u16 }

// A board is marked off in this many equal parts.
const board_parts = 1024

fn Core.mark(self, part: Int) -> Point {
  require 0 <= part <= board_parts

  (start, end, rest) = (@board.start, @board.end, board_parts - part)
  Point {
    x: i32((start.x * rest + end.x * part) / board_parts),
    y: i32((start.y * rest + end.y * part) / board_parts),
  }
}

// The mark on the board that's level with a point, or the board's end if the point is past it.
pub fn Core.foot_of(self, point: Point) -> Point {
  claim any part in 0..=board_parts { result == @mark(part) }

  way = between(@board.start, @board.end)
  length = way.measure(@board.end) - way.measure(@board.start)
  done = way.measure(point) - way.measure(@board.start)
  @mark(
    if done <= 0 { 0 } else if done >= length { board_parts } else { done * board_parts / length }
  )
}

spec fn is_beyond(
  strip: Sweep,
  board: Sweep,
  radius: Int,
  time: Share,
  on_strip: Share,
  on_board: Share,
) -> Bool {
  x = x_at(strip, time, on_strip) * whole(on_board) - x_at(board, time, on_board) * whole(on_strip)
  y = y_at(strip, time, on_strip) * whole(on_board) - y_at(board, time, on_board) * whole(on_strip)
  reach = radius * whole(time) * whole(on_strip) * whole(on_board)
  not (is_share(time) and is_share(on_strip) and is_share(on_board))
    or x * x + y * y > reach * reach
}

// At no moment of the move is any point of the strip within the radius of any point of the board.
pub spec fn never_enters(strip: Sweep, board: Sweep, radius: Int) -> Bool {
  opaque

  every time: Share {
    every on_strip: Share {
      every on_board: Share { is_beyond(strip, board, radius, time, on_strip, on_board) }
    }
  }
}

// This errs on the safe side for a move, and is exact for a strip and a board that are at rest.
pub fn stays_out(strip: Sweep, board: Sweep, radius: u16) -> Bool {
  claim if result { never_enters(strip, board, radius) }

  if not strip.bounds().is_within(radius, board.bounds()) {
    proof distant_never_enters(strip, board, radius)
    return true
  }

  // At rest, the way from the board to the strip is along one of these. Those from later in the
  // move let a bolt turn quickly with cloth lying on it.
  (a, b) = (strip.before, board.before)
  keeps_out(b.normal(), strip, board, radius)
    or keeps_out(board.after.normal(), strip, board, radius)
    or keeps_out(halfway(b.normal(), board.after.normal()), strip, board, radius)
    or keeps_out(halfway(a.normal(), strip.after.normal()), strip, board, radius)
    or keeps_out(a.normal(), strip, board, radius)
    or keeps_out(between(b.start, a.start), strip, board, radius)
    or keeps_out(between(b.start, a.end), strip, board, radius)
    or keeps_out(between(b.end, a.start), strip, board, radius)
    or keeps_out(between(b.end, a.end), strip, board, radius)
}

fn keeps_out(axis: Axis, strip: Sweep, board: Sweep, radius: u16) -> Bool {
  claim if result { never_enters(strip, board, radius) } by {
    led_never_enters(axis, strip, board, radius)

    // The strip may be on either side of the board.
    led_never_enters(reversed(axis), strip, board, radius)
  }

  leads_by(axis, strip, board, radius) or leads_by(reversed(axis), strip, board, radius)
}

fn halfway(a: Axis, b: Axis) -> Axis { Axis { x: (a.x + b.x) / 2, y: (a.y + b.y) / 2 } }
fn reversed(axis: Axis) -> Axis { Axis { x: -axis.x, y: -axis.y } }

// How far all of the strip is beyond all of the board, times the length of the axis.
fn lead(axis: Axis, strip: Segment, board: Segment) -> Int {
  min(axis.measure(strip.start), axis.measure(strip.end))
    - max(axis.measure(board.start), axis.measure(board.end))
}

fn least_lead(axis: Axis, strip: Sweep, board: Sweep) -> Int {
  min(lead(axis, strip.before, board.before), lead(axis, strip.after, board.after))
}

// Whether the strip leads by more than the radius, both before the move and after it.
fn leads_by(axis: Axis, strip: Sweep, board: Sweep, radius: u16) -> Bool {
  least = least_lead(axis, strip, board)
  least > 0 and squared(least) > squared(radius) * (squared(axis.x) + squared(axis.y))
}

fn squared(number: Int) -> i128 { i128(number) * number }

proof fn distant_never_enters(strip: Sweep, board: Sweep, radius: u16) {
  claim strip.bounds().is_within(radius, board.bounds()) or never_enters(strip, board, radius)

  (a, b) = (strip.bounds(), board.bounds())
  axis = if a.left > b.right + radius {
    Axis { x: 1, y: 0 }
  } else if b.left > a.right + radius {
    Axis { x: -1, y: 0 }
  } else if a.top > b.bottom + radius {
    Axis { x: 0, y: 1 }
  } else {
    Axis { x: 0, y: -1 }
  }

  if not a.is_within(radius, b) {
    squares_grow(radius + 1, least_lead(axis, strip, board))
    led_never_enters(axis, strip, board, radius)
  }
}

pub proof fn out_at_the_end(strip: Sweep, board: Sweep, radius: u16) {
  require never_enters(strip, board, radius)
  claim never_enters(strip.after.at_rest(), board.after.at_rest(), radius)

  prove every time: Share {
    every on_strip: Share {
      every on_board: Share {
        is_beyond(strip.after.at_rest(), board.after.at_rest(), radius, time, on_strip, on_board)
      }
    }
  } by {
    end = Share { done: whole(time), left: 0 }
    prove is_beyond(strip, board, radius, end, on_strip, on_board)
    prove x_at(strip.after.at_rest(), time, on_strip) == x_at(strip, end, on_strip)
      and y_at(strip.after.at_rest(), time, on_strip) == y_at(strip, end, on_strip)
    prove x_at(board.after.at_rest(), time, on_board) == x_at(board, end, on_board)
      and y_at(board.after.at_rest(), time, on_board) == y_at(board, end, on_board)
  }
}

proof fn led_never_enters(axis: Axis, strip: Sweep, board: Sweep, radius: u16) {
  claim if leads_by(axis, strip, board, radius) { never_enters(strip, board, radius) }

  if leads_by(axis, strip, board, radius) {
    prove every time: Share {
      every on_strip: Share {
        every on_board: Share { is_beyond(strip, board, radius, time, on_strip, on_board) }
      }
    } by {
      led_points_are_beyond(axis, strip, board, radius, time, on_strip, on_board)
    }
  }
}

// A fence that moves at a steady speed stays in front of the board, and the strip keeps its lead.
proof fn led_points_are_beyond(
  axis: Axis,
  strip: Sweep,
  board: Sweep,
  radius: u16,
  time: Share,
  on_strip: Share,
  on_board: Share,
) {
  require leads_by(axis, strip, board, radius)
  claim is_beyond(strip, board, radius, time, on_strip, on_board)

  if is_share(time) and is_share(on_strip) and is_share(on_board) {
    least = least_lead(axis, strip, board)
    first = max(axis.measure(board.before.start), axis.measure(board.before.end))
    last = max(axis.measure(board.after.start), axis.measure(board.after.end))
    fence = mix(first, last, time)
    ahead = fence + least * whole(time)
    board_start = mix(axis.measure(board.before.start), axis.measure(board.after.start), time)
    board_end = mix(axis.measure(board.before.end), axis.measure(board.after.end), time)
    strip_start = mix(axis.measure(strip.before.start), axis.measure(strip.after.start), time)
    strip_end = mix(axis.measure(strip.before.end), axis.measure(strip.after.end), time)
    prove board_start <= fence and board_end <= fence
    prove strip_start >= ahead and strip_end >= ahead
    near = mix(board_start, board_end, on_board)
    far = mix(strip_start, strip_end, on_strip)
    prove near <= fence * whole(on_board)
    prove far >= ahead * whole(on_strip)
    scale = whole(time) * whole(on_strip) * whole(on_board)
    prove far * whole(on_board) - near * whole(on_strip) >= least * scale
    x = x_at(strip, time, on_strip) * whole(on_board)
      - x_at(board, time, on_board) * whole(on_strip)
    y = y_at(strip, time, on_strip) * whole(on_board)
      - y_at(board, time, on_board) * whole(on_strip)
    prove far * whole(on_board) - near * whole(on_strip) == axis.x * x + axis.y * y
    longer_than_its_shadow(axis.x, axis.y, x, y, least, radius, scale)
  }
}

// A line from (0, 0) to (x, y) is at least as long as the way that it goes along any axis.
proof fn longer_than_its_shadow(
  axis_x: Int,
  axis_y: Int,
  x: Int,
  y: Int,
  least: Int,
  radius: Int,
  scale: Int,
) {
  require least > 0 and scale > 0 and axis_x * x + axis_y * y >= least * scale
  require least * least > radius * radius * (axis_x * axis_x + axis_y * axis_y)
  claim x * x + y * y > (radius * scale) * (radius * scale)

  (along, across) = (axis_x * x + axis_y * y, axis_x * y - axis_y * x)
  norm = axis_x * axis_x + axis_y * axis_y
  prove norm * (x * x + y * y) == along * along + across * across
  squares_grow(least * scale, along)
  prove (least * scale) * (least * scale) > norm * ((radius * scale) * (radius * scale))
  prove norm * (x * x + y * y) > norm * ((radius * scale) * (radius * scale))
}

proof fn squares_grow(less: Int, more: Int) {
  require 0 <= less <= more
  claim less * less <= more * more
}
