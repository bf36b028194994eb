// Turns the side view into panels to paint. Each strip runs back from its selvedge at a slant,
// which is what lets the print be seen.
import ./stage
import ./stall { Stall }
import ./stock { BoltId, Joint, Strip, StripCount, strips_per_yard }
import ./vector { Vector }

// From the near selvedge to the far one.
pub const depth = Vector(212.0, -104.0)
const to_sun = Vector(0.2, -1.0).unit()

// A shade is 0 in full sun, and 1 deep in a fold.
pub data Panel { strip: Strip, start: Vector, end: Vector, start_shade: F64, end_shade: F64 }

// Where two panels overlap on the screen, the one that's further along the slant is in front.
pub fn Panel.nearness(self) -> F64 { (@start + @end).dot(depth) }

// The unwound strips, in the order of the cloth.
pub fn loose_panels(stall: Stall) -> List<Panel> {
  claim result.map(panel => Joint.after(panel.strip))
    == stall.cloth.stock.joints.filter(joint => joint != :hem)

  (joints, places) = (stall.cloth.stock.joints, eased_places(stall))
  crowd = Crowd(places)
  var panels = List<Panel>()
  for at, joint in joints {
    :after(strip) = joint else continue
    before = if joints[at - 1] is :hem { at - 1 } else { at - 2 }
    beyond = if joints.get(at + 1) is some(:after(_)) { at + 1 } else { at }
    panels.push(panel(strip, [places[before], places[at - 1], places[at], places[beyond]], crowd))
  }

  panels
}

// Where the pale edge is marked: at every yard from the free end of each length.
pub fn yard_marks(stall: Stall) -> List<Vector> {
  var marks = List<Vector>(), hem = 0
  for at, place in eased_places(stall) {
    if stall.cloth.stock.joints[at] is :hem {
      hem = at
    } else if (at - hem) % strips_per_yard == 0 {
      marks.push(place)
    }
  }

  marks
}

// The strips of a bolt's outer turn that face the viewer. The tail is where its print ends.
pub fn wound_panels(bolt: BoltId, tail: StripCount, spiral: [Vector]) -> List<Panel> {
  wound = spiral.size - 1
  var panels = List<Panel>(), turned = 0.0
  for inside in reverse 0..wound {
    places = [
      spiral[min(inside + 2, wound)],
      spiral[inside + 1],
      spiral[inside],
      spiral[max(inside - 1, 0)],
    ]
    strip = Strip { bolt, number: tail - inside - 1 }
    (along, next) = (places[2] - places[1], places[3] - places[2])
    if along.turned().dot(depth) > 0.0 { panels.push(panel(strip, places, Crowd { cells: [] })) }
    turned += along.cross(next).atan2(along.dot(next)).abs()
    if turned > 6.3 { break }
  }

  // The inner end of the turn is painted first, since the outer one laps over it.
  panels.reversed()
}

// The corners are eased a little, as real cloth has none.
fn eased_places(stall: Stall) -> List<Vector> {
  joints = stall.cloth.stock.joints
  List.filled_by(joints.size, at => {
    if joints[at] is :hem or joints.get(at + 1) is not some(:after(_)) { return stall.place(at) }
    stall.place(at).toward(stall.place(at - 1).toward(stall.place(at + 1), 0.5), 0.25)
  })
}

// The places are the strip's two joints, between the joints on either side of them.
fn panel(strip: Strip, places: [Vector; 4], crowd: Crowd) -> Panel {
  [before, start, end, beyond] = places
  side = if (end - start).turned().dot(depth) > 0.0 { 1.0 } else { -1.0 }
  Panel {
    strip,
    start,
    end,
    start_shade: crowd.shade(start, (end - before).turned().unit() * side),
    end_shade: crowd.shade(end, (beyond - start).turned().unit() * side),
  }
}

// How much cloth there is in each cell of a grid over the picture.
type Crowd { cells: List<F64> }

const cell_size = 10.0
const columns = 130
const rows = 70

fn Crowd.new(places: [Vector]) -> Crowd {
  var cells = List.filled(columns * rows, 0.0)
  for place in places {
    for (cell, share) in cells_around(place) { cells[cell] += share }
  }

  Crowd { cells }
}

fn cells_around(place: Vector) -> [(Int, F64); 4] {
  (x, y) = (place.x / cell_size, place.y / cell_size)
  cell = y.floor().to_int_clamped(0, rows - 2) * columns + x.floor().to_int_clamped(0, columns - 2)
  (right, down) = (x - x.floor(), y - y.floor())
  [
    (cell, (1.0 - right) * (1.0 - down)),
    (cell + 1, right * (1.0 - down)),
    (cell + columns, (1.0 - right) * down),
    (cell + columns + 1, right * down),
  ]
}

// A face is darker if it's turned from the sun, or if other cloth is close in front of it.
fn Crowd.shade(self, place: Vector, normal: Vector) -> F64 {
  var cover = 0.0
  if not @cells.is_empty() {
    for distance in [15.0, 26.0, 40.0] {
      for (cell, share) in cells_around(place + normal * distance) { cover += @cells[cell] * share }
    }
  }

  min(0.36 * (1.0 - normal.dot(to_sun)) + 0.22 * min(cover, 2.0), 1.0)
}
