// Taking a cut length off the mat: by selling it, or by sewing it back.
part of stall

// Hands over a cut length. The rest of the pile keeps its place, its speed and the forces on it, so
// a fold that's being held has no moment without friction.
pub fn Stall.sell(edit self, length: Length) {
  // Selling never takes cloth from under another length.
  proved require is_cut_length(@cloth.stock, length)
  proved require cover.lies_free(@cloth.stock.joints, @cloth.points, length)
  claim stock.has_sold(old @cloth.stock, @cloth.stock, length)

  // It moves none of the cloth that it leaves.
  claim @cloth.points == (old @cloth.points)[..length.hem] + (old @cloth.points)[length.end()..]

  // A hand that was on it lets go, and any other has the same hold on the same joint.
  claim if old @hand is some(held) and not (length.hem <= held.joint < length.end()) {
    @hand is some(holding)
      and holding.joint
        == held.joint - (if held.joint < length.hem { 0 } else { length.strips + 1 })
      and holding.is_buried == held.is_buried
      and holding.load_grams() == held.load_grams()
  } else {
    @hand is none
  }

  @cloth.sell(length)
  @forget(length)
  @hand = @hand?.without(length)
}

// Drops the speeds and forces of a length that has left the mat.
fn Stall.forget(edit self, length: Length) {
  @velocities.remove_range(length.hem, length.end())
  @tensions.remove_range(length.hem, length.end())
  @touching = @touching.filter_map(contact => contact.without(length))
}

pub fn Stall.last_cut(self) -> Length? { @cloth.stock.last_cut(@chosen) }

// Why a length can't be sewn back.
pub type Hitch = covered | unmatched

// The first thing that keeps the chosen bolt's last cut length from being sewn back, if any does.
pub fn Stall.hitch(self, length: Length) -> Hitch? {
  proved require is_cut_length(@cloth.stock, length)
  claim result == :covered or is_free_to_sew(self, length)
  claim result == :covered or (result is none) == not @cloth.stock.has_gap_after(length)

  if cover.is_under_another(@cloth.stock.joints, @cloth.points, length) or @is_end_covered() {
    return :covered
  }

  if @cloth.stock.has_gap_after(length) { :unmatched } else { none }
}

// No other length lies over any part of a cut length, or of the attached end.
pub spec fn is_free_to_sew(shown: Stall, length: Length) -> Bool {
  require is_cut_length(shown.cloth.stock, length)

  (joints, points) = (shown.cloth.stock.joints, shown.cloth.points)
  cover.lies_free(joints, points, length)
    and every strip in joints.size - shown.attached_strips()..joints.size {
      cover.is_uncovered(joints, points, strip)
    }
}

// Whether all of a cut length and the attached end are on the chosen bolt, and all the other cloth
// is just where it was.
pub spec fn has_sewn(before: Stall, after: Stall, length: Length) -> Bool {
  (was, now, end) = (before.cloth, after.cloth, before.attached_strips())
  kept = was.points.size - if before.is_attached() { end + 1 } else { 0 }
  length.end() <= kept
    and now.points == was.points[..length.hem] + was.points[length.end()..kept]
    and now.stock.joints == was.stock.joints[..length.hem] + was.stock.joints[length.end()..kept]
    and now.stock.sold == was.stock.sold
    and after.chosen == before.chosen
    and every id in 0..stock.bolt_count {
      now.stock.wound[id]
        == was.stock.wound[id] + if id == before.chosen { length.strips + end } else { 0 }
    }
}

// Winds the attached end and a cut length on the chosen bolt. That's done at the stack, so she then
// has to fetch it.
pub fn Stall.sew_back(edit self, length: Length) {
  proved require @hand is none
    and length.bolt == @chosen
    and stock.is_last_cut(@cloth.stock, length)
  proved require is_free_to_sew(self, length) and not @cloth.stock.has_gap_after(length)
  claim has_sewn(old self, self, length) and @hand is none

  @return_bolt(tucks_end: true)
  @cloth.sew_back(length)
  @fetch_bolt(@chosen)
  @forget(length)
  @fit_joints()
}
