// Finds the strips that are close to each other, without comparing every one with every other.
import ./clearance { Bounds }

// Strips that follow each other in the cloth lie close together, so one box round a run of them
// usually rules them all out.
const run_length = 12

fn joined(a: Bounds, b: Bounds) -> Bounds {
  Bounds {
    left: min(a.left, b.left),
    right: max(a.right, b.right),
    top: min(a.top, b.top),
    bottom: max(a.bottom, b.bottom),
  }
}

spec fn encloses(outer: Bounds, inner: Bounds) -> Bool {
  outer.left <= inner.left
    and outer.right >= inner.right
    and outer.top <= inner.top
    and outer.bottom >= inner.bottom
}

fn runs_of(boxes: [Bounds]) -> List<Bounds> {
  claim result.size == boxes.size.ceil_div(run_length)
  claim every at in 0..boxes.size { encloses(result[at / run_length], boxes[at]) }

  var runs = List<Bounds>()
  for at, box in boxes {
    run = at / run_length
    if run == runs.size { runs.push(box) } else { runs[run] = joined(runs[run], box) }
  }

  runs
}

// For each box, this lists the earlier ones that are within the gap of it, in order.
pub fn earlier_neighbors(boxes: [Bounds], gap: u16) -> List<List<Size>> {
  claim result.size == boxes.size
  claim every later in 0..boxes.size { are_neighbors(boxes, gap, later, result[later]) }

  runs = runs_of(boxes)
  List.filled_by(boxes.size, later => neighbors_of(boxes, runs, gap, later))
}

pub spec fn are_neighbors(boxes: [Bounds], gap: u16, later: Size, found: [Size]) -> Bool {
  require later < boxes.size

  (every earlier in found { earlier < later }) and every earlier in 0..later {
    found.has(earlier) == boxes[earlier].is_within(gap, boxes[later])
  }
}

fn neighbors_of(boxes: [Bounds], runs: [Bounds], gap: u16, later: Size) -> List<Size> {
  proved require later < boxes.size and runs.size == boxes.size.ceil_div(run_length)
  proved require every at in 0..boxes.size { encloses(runs[at / run_length], boxes[at]) }
  claim are_neighbors(boxes, gap, later, result)

  box = boxes[later]
  var found = List<Size>(), earlier: Size = 0
  while earlier < later {
    invariant every at in 0..min(earlier, later) { found.has(at) == boxes[at].is_within(gap, box) }

    if earlier % run_length == 0 and not runs[earlier / run_length].is_within(gap, box) {
      earlier += run_length
    } else {
      if boxes[earlier].is_within(gap, box) { found.push(earlier) }
      earlier += 1
    }
  }

  found
}
