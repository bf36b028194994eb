// Parting the bolt in use from its end: by a cut, or by a change of bolts.
part of stall

// An end that's longer than this is always cut off when its bolt is put away, and not wound back.
const longest_tucked_end = 54

// A sweep takes well under a second, unless the cloth is caught under the bolt.
const sweeping_steps = 2 * stage.steps_per_second

// Puts the bolt away and fetches another. An end that can't be tucked back is cut off, and stays in
// the pile.
pub fn Stall.take_bolt(edit self, next: BoltId) {
  // Changing bolts never takes cloth out from under another length, and moves none that it leaves.
  claim @cloth.points.size <= old @cloth.points.size
    and @cloth.points == (old @cloth.points)[..@cloth.points.size]
  claim every strip in @cloth.points.size..old @cloth.points.size {
    (old @cloth.stock.joints)[strip] == :hem
      or cover.is_uncovered(old @cloth.stock.joints, old @cloth.points, strip)
  }

  // The end goes back whole, or not at all.
  claim if next != old @chosen and (old self).can_tuck_end() {
    @cloth.points.size <= old @cloth.points.size - (old self).attached_strips()
  } else {
    @cloth.stock.wound == old @cloth.stock.wound
  }

  if next == @chosen { return }
  @return_bolt(tucks_end: @can_tuck_end())

  // Only the end's hem, and the strips that were checked for cover, can have gone.
  spec first_checked = old @cloth.points.size - (old self).attached_strips()
  prove every at in @cloth.points.size..old @cloth.points.size {
    (old @cloth.stock.joints)[at] == :hem or (at >= first_checked and (old self).can_tuck_end())
  }

  @fetch_bolt(next)
  @fit_joints()
}

// Whether the chosen bolt's end is short, and has no other length lying over it.
fn Stall.can_tuck_end(self) -> Bool {
  claim if result {
    every strip in @cloth.points.size - @attached_strips()..@cloth.points.size {
      cover.is_uncovered(@cloth.stock.joints, @cloth.points, strip)
    }
  }

  @attached_strips() <= longest_tucked_end and not @is_end_covered()
}

fn Stall.is_end_covered(self) -> Bool {
  joints = @cloth.stock.joints
  for strip in joints.size - @attached_strips()..joints.size {
    if cover.has_other_length_over(joints, @cloth.points, strip) { return true }
  }

  false
}

// Takes the bolt in use back to the stack, where it's out of the cloth's way and has room to grow.
// Any attached end is wound on, or else cut off.
fn Stall.return_bolt(edit self, tucks_end: Bool = false) {
  @cloth.put_bolt_away()
  if @cloth.stock.open is not none {
    if tucks_end { @cloth.take_in_end() } else { @cloth.cut() }
  }

  (@arrival.progress, @sweeping_left) = (0.0, 0)
}

// Starts a bolt on its way from the stack. It may be the one that has just been returned.
fn Stall.fetch_bolt(edit self, next: BoltId) {
  proved require @cloth.core is none and @cloth.stock.open is none

  wound = @cloth.stock.wound
  (@chosen, @bolt, @arrival) = (next, Bolt(wound[next]), arrival.from_stack(wound, next))
}

// Parts the attached end from its bolt. No new end is begun until that one is off the counter.
pub fn Stall.cut(edit self) {
  // Every strip stays where it is, and none of them can go back.
  claim not @is_attached() and @cloth.stock.wound == old @cloth.stock.wound
  claim if (old self).attached_strips() > 0 { @cloth.points == old @cloth.points }

  @cloth.cut()
  @fit_joints()
  @sweeping_left = sweeping_steps
}

fn Stall.is_sweeping(self) -> Bool { @sweeping_left > 0 and not @is_attached() }

// If the cloth won't come free, she takes the bolt off it, and fetches it from the stack again.
fn Stall.go_on_sweeping(edit self, is_way_clear: Bool) {
  if not @is_sweeping() { return }
  if is_way_clear {
    @sweeping_left = 0
  } else if @hand is none {
    @sweeping_left -= 1
    if @sweeping_left > 0 { return }
    @return_bolt()
    @fetch_bolt(@chosen)
  }
}
