// Most of a pile is hidden behind the layers in front. This finds how much of each panel can be
// seen, so that the rest needn't be painted.
import ./drape { Panel, depth }
import ./vector { Vector }

// The share is how far the panel shows, from its near selvedge toward its far one.
pub data Showing { panel: Panel, share: F64 }

// The picture is ruled into lanes along the slant, each a pixel wide.
const lane_count = 1600
const lanes_above_picture = 300.0
const across_lanes = depth.turned().unit()

fn lane_of(place: Vector) -> Int {
  (place.dot(across_lanes) + lanes_above_picture).round().to_int_clamped(1, lane_count - 1)
}

// How far along the slant a place is, in widths of cloth.
fn reach_of(place: Vector) -> F64 { place.dot(depth) / depth.dot(depth) }

// A panel's nearness, as a whole number to sort by.
fn rank(panel: Panel) -> Int { (panel.nearness() * 16.0).to_int_clamped() }

pub fn far_to_near(panels: [Panel]) -> List<Showing> {
  // Every strip is painted once, and never over one that's nearer.
  claim is_permutation(result.map(showing => showing.panel), panels)
  claim every at in 1..result.size { rank(result[at - 1].panel) <= rank(result[at].panel) }

  ordered = panels.sorted_by(rank)
  var hidden_from = List.filled(lane_count, F64.infinity()), found = List<Showing>()
  for at, panel in reverse ordered {
    invariant found.size == ordered.size - at

    // The panels are found nearest first, since a nearer one hides those behind it.
    invariant every done in 0..found.size {
      identical(found[done].panel, ordered[ordered.size - 1 - done])
    }

    (start, end) = (lane_of(panel.start), lane_of(panel.end))
    (first, last) = (min(start, end), max(start, end))
    nearest = min(reach_of(panel.start), reach_of(panel.end))
    furthest = max(reach_of(panel.start), reach_of(panel.end))
    var share = 0.02
    for lane in first - 1..=last { share = max(share, hidden_from[lane] - nearest) }
    for lane in first..last { hidden_from[lane] = min(hidden_from[lane], furthest) }
    found.push(Showing { panel, share: min(share, 1.0) })
  }

  prove identical(found.reversed().map(showing => showing.panel), ordered)
  found.reversed()
}
