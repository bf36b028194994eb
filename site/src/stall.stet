// The whole stall, a step at a time: the bolt on the counter, and all the cloth that's out.
import ./arrival { Arrival }
import ./bolt { Bolt, Pose }
import ./care { Care, Handling }
import ./cloth { Cloth }
import ./contacts { Contact }
import ./core { Core }
import ./cover
import ./friction { Finish, Tug }
import ./hand { Hand }
import ./headway { FoldHeadway }
import ./motion { Motion, Root }
import ./nudges
import ./pressing
import ./stage { place_of, point_at }
import ./stock { BoltId, Length, StripCount, is_cut_length }
import ./vector { Vector }
import ./weave { Threads }

const solver_rounds = 3

// An end that's longer than this is always cut off when its bolt is put away, and not wound back.
const longest_tucked_end = 54

// A strip comes off or goes on only while the last joint is this close to its seat.
const seat_tolerance = 4.0

// A sweep takes well under a second, unless the cloth is caught under the bolt.
const sweeping_steps = 2 * stage.steps_per_second

// Why a length can't be sewn back.
pub type Hitch = covered | unmatched

pub type Stall {
  pub readonly cloth: Cloth =
    Cloth(core: core_of(Bolt(stock.strips_per_bolt), stock.strips_per_bolt, Arrival {})),
  pub readonly chosen: BoltId = 0,
  pub readonly bolt: Bolt = Bolt(stock.strips_per_bolt),
  pub readonly arrival: Arrival = Arrival {},
  pub readonly touching: List<Contact> = [],
  pub readonly hand: Hand? = none,
  pub readonly finish: Finish = :stiff,

  // How many more steps the seller will spend on sweeping a cut end off the counter.
  sweeping_left: Int = 0,

  // This starts afresh with each pinch, and whenever the pull isn't beating a fold's friction.
  headway: FoldHeadway = FoldHeadway(),

  velocities: List<Vector> = [],
  tensions: List<F64> = [],

  // Whether any joint had to wait in the last step.
  has_jammed: Bool = false,
}
  claim @cloth.stock.open is none or @cloth.stock.open == @chosen
  claim @cloth.stock.open is none or @cloth.core is not none
  // The core that the cloth keeps out of is the chosen bolt's, once that has left the stack.
  claim if @cloth.core is some(solid) {
    solid == core_of(@bolt, @cloth.stock.wound[@chosen], @arrival)
  } else {
    @arrival.progress == 0.0
  }
  // Whatever is done, a buried fold slides only when the hand's pull beats the friction on it.
  // A sale renumbers the joints, so it has claims of its own, that nothing slides at all.
  claim every pub method except [sell] {
    if old @hand is some(held) and has_slid(old @cloth, @cloth, held.joint) {
      @hand is some(holding)
        and holding.joint == held.joint
        and is_free(holding, old @cloth, @finish)
    }
  }

spec fn is_free(holding: Hand, cloth: Cloth, finish: Finish) -> Bool {
  require holding.joint < cloth.points.size

  pull = holding.pull_grams(place_of(cloth.points[holding.joint]))
  is_buried =
    holding.is_buried or cover.has_layer_over(cloth.stock.joints, cloth.points, holding.joint)
  not is_buried or pull * 100 > holding.load_grams() * finish.grip_percent
}

spec fn has_slid(before: Cloth, after: Cloth, joint: Size) -> Bool {
  joint < before.points.size
    and joint < after.points.size
    and after.points[joint] != before.points[joint]
}

fn core_of(roll: Bolt, wound: StripCount, way: Arrival) -> Core {
  roll.pose(wound).shifted(way.shift()).core()
}

pub fn Stall.new() -> Stall { Stall {} }

pub fn Stall.wound(self) -> StripCount { @cloth.stock.wound[@chosen] }
pub fn Stall.is_attached(self) -> Bool { @cloth.stock.open is not none }
pub fn Stall.is_bare(self) -> Bool { @wound() == 0 and not @is_attached() }
pub fn Stall.pose(self) -> Pose { @bolt.pose(@wound()).shifted(@arrival.shift()) }
pub fn Stall.place(self, joint: Size) -> Vector { place_of(@cloth.points[joint]) }

// What the gauge shows.
pub fn Stall.tug(self) -> Tug? {
  claim result
    == if @hand is some(held) and held.is_buried {
      some(Tug {
        joint: held.joint,
        pull: held.pull_grams(@place(held.joint)),
        load: held.load_grams(),
        finish: @finish,
      })
    } else {
      none
    }

  holding = try @hand
  holding.tug(@place(holding.joint), @finish)
}

fn Stall.is_pull_winning(self) -> Bool { @tug() is some(tug) and tug.beats_friction() }

// Whether something other than friction is stopping the buried fold that's being pulled.
pub fn Stall.is_fold_blocked(self) -> Bool { @is_pull_winning() and @headway.has_stalled() }

pub fn Stall.has_pile(self) -> Bool { @touching.count(contact => contact.strip is not none) > 40 }

// The buried joint that has the most pressing on it, of those that a hand can easily shift.
pub fn Stall.deep_fold(self) -> Size? {
  joints = List.filled_by(@cloth.points.size / 4, at => Size(at * 4))
  tugs = joints.filter_map(joint => @hand_on(joint).tug(@place(joint), @finish))
  tugs.filter(tug => tug.friction() < hand.hardest_pull_grams / 2).max_by(tug => tug.load)?.joint
}

pub fn Stall.is_covered(self, joint: Size) -> Bool {
  require joint < @cloth.points.size

  cover.has_layer_over(@cloth.stock.joints, @cloth.points, joint)
}

fn Stall.hand_on(self, joint: Size) -> Hand {
  Hand(joint, @place(joint), @cloth.stock.joints, @touching, @is_covered(joint))
}

pub fn Stall.pinch(edit self, joint: Size) {
  require joint < @cloth.points.size
  claim @hand is some(held) and held.joint == joint and (held.is_buried or not @is_covered(joint))

  (@hand, @headway) = (@hand_on(joint), FoldHeadway())
}

pub fn Stall.move_hand(edit self, target: Vector) {
  if edit @hand is some(holding) { holding.target = stage.within_reach(target, holding.target) }
}

pub fn Stall.is_on_attached_end(self, joint: Size) -> Bool {
  @is_attached() and stock.is_one_length(@cloth.stock.joints, joint, @cloth.points.size - 1)
}

pub fn Stall.let_go(edit self) { @hand = none }
pub fn Stall.set_finish(edit self, finish: Finish) { @finish = finish }

// Where the latest length of cloth begins.
pub fn Stall.free_end(self) -> Size? { @cloth.stock.joints.find_last_where(joint => joint is :hem) }

// How many unwound strips are still part of the chosen bolt.
pub fn Stall.attached_strips(self) -> Int {
  // The measure and the buyers' orders rely on this to be the whole of the last length, and no
  // more.
  spec joints = @cloth.stock.joints
  claim if @is_attached() {
    0 <= result < joints.size
      and joints[joints.size - 1 - result] == :hem
      and every at in joints.size - result..joints.size { joints[at] != :hem }
  } else {
    result == 0
  }

  if @is_attached() and @free_end() is some(hem) { @cloth.points.size - 1 - hem } else { 0 }
}

// Whether the chosen bolt's end is short, and has no other length lying over it.
fn Stall.can_tuck_end(self) -> Bool {
  claim if result {
    every strip in @cloth.points.size - @attached_strips()..@cloth.points.size {
      cover.is_uncovered(@cloth.stock.joints, @cloth.points, strip)
    }
  }

  @attached_strips() <= longest_tucked_end and not @is_end_covered()
}

fn Stall.is_end_covered(self) -> Bool {
  joints = @cloth.stock.joints
  for strip in joints.size - @attached_strips()..joints.size {
    if cover.has_other_length_over(joints, @cloth.points, strip) { return true }
  }

  false
}

// Puts the bolt away and fetches another. An end that can't be tucked back is cut off, and stays in
// the pile.
pub fn Stall.take_bolt(edit self, next: BoltId) {
  // Changing bolts never takes cloth out from under another length, and moves none that it leaves.
  claim @cloth.points.size <= old @cloth.points.size
    and @cloth.points == (old @cloth.points)[..@cloth.points.size]
  claim every strip in @cloth.points.size..old @cloth.points.size {
    (old @cloth.stock.joints)[strip] == :hem
      or cover.is_uncovered(old @cloth.stock.joints, old @cloth.points, strip)
  }

  // The end goes back whole, or not at all.
  claim if next != old @chosen and (old self).can_tuck_end() {
    @cloth.points.size <= old @cloth.points.size - (old self).attached_strips()
  } else {
    @cloth.stock.wound == old @cloth.stock.wound
  }

  if next == @chosen { return }
  @return_bolt(tucks_end: @can_tuck_end())
  @fetch_bolt(next)
  @fit_joints()
}

// Takes the bolt in use back to the stack, where it's out of the cloth's way and has room to grow.
// Any attached end is wound on, or else cut off.
fn Stall.return_bolt(edit self, tucks_end: Bool = false) {
  @cloth.put_bolt_away()
  if @cloth.stock.open is not none {
    if tucks_end { @cloth.take_in_end() } else { @cloth.cut() }
  }

  (@arrival.progress, @sweeping_left) = (0.0, 0)
}

// Starts a bolt on its way from the stack. It may be the one that has just been returned.
fn Stall.fetch_bolt(edit self, next: BoltId) {
  proved require @cloth.core is none and @cloth.stock.open is none

  wound = @cloth.stock.wound
  (@chosen, @bolt, @arrival) = (next, Bolt(wound[next]), arrival.from_stack(wound, next))
}

// Parts the attached end from its bolt. No new end is begun until that one is off the counter.
pub fn Stall.cut(edit self) {
  // Every strip stays where it is, and none of them can go back.
  claim not @is_attached() and @cloth.stock.wound == old @cloth.stock.wound
  claim if (old self).attached_strips() > 0 { @cloth.points == old @cloth.points }

  @cloth.cut()
  @fit_joints()
  @sweeping_left = sweeping_steps
}

fn Stall.is_sweeping(self) -> Bool { @sweeping_left > 0 and not @is_attached() }

// If the cloth won't come free, she takes the bolt off it, and fetches it from the stack again.
fn Stall.go_on_sweeping(edit self, is_way_clear: Bool) {
  if not @is_sweeping() { return }
  if is_way_clear {
    @sweeping_left = 0
  } else if @hand is none {
    @sweeping_left -= 1
    if @sweeping_left > 0 { return }
    @return_bolt()
    @fetch_bolt(@chosen)
  }
}

// Hands over a cut length. The rest of the pile keeps its place, its speed and the forces on it, so
// a fold that's being held has no moment without friction.
pub fn Stall.sell(edit self, length: Length) {
  // Selling never takes cloth from under another length.
  proved require is_cut_length(@cloth.stock, length)
  proved require cover.lies_free(@cloth.stock.joints, @cloth.points, length)
  claim stock.has_sold(old @cloth.stock, @cloth.stock, length)

  // It moves none of the cloth that it leaves.
  claim @cloth.points == (old @cloth.points)[..length.hem] + (old @cloth.points)[length.end()..]

  // A hand that was on it lets go, and any other has the same hold on the same joint.
  claim if old @hand is some(held) and not (length.hem <= held.joint < length.end()) {
    @hand is some(holding)
      and holding.joint
        == held.joint - (if held.joint < length.hem { 0 } else { length.strips + 1 })
      and holding.is_buried == held.is_buried
      and holding.load_grams() == held.load_grams()
  } else {
    @hand is none
  }

  @cloth.sell(length)
  @forget(length)
  @hand = @hand?.without(length)
}

// Drops the speeds and forces of a length that has left the mat.
fn Stall.forget(edit self, length: Length) {
  @velocities.remove_range(length.hem, length.end())
  @tensions.remove_range(length.hem, length.end())
  @touching = @touching.filter_map(contact => contact.without(length))
}

pub fn Stall.last_cut(self) -> Length? { @cloth.stock.last_cut(@chosen) }

// The first thing that keeps the chosen bolt's last cut length from being sewn back, if any does.
pub fn Stall.hitch(self, length: Length) -> Hitch? {
  proved require is_cut_length(@cloth.stock, length)
  claim result == :covered or is_free_to_sew(self, length)
  claim result == :covered or (result is none) == not @cloth.stock.has_gap_after(length)

  if cover.is_under_another(@cloth.stock.joints, @cloth.points, length) or @is_end_covered() {
    return :covered
  }

  if @cloth.stock.has_gap_after(length) { :unmatched } else { none }
}

// No other length lies over any part of a cut length, or of the attached end.
pub spec fn is_free_to_sew(shown: Stall, length: Length) -> Bool {
  require is_cut_length(shown.cloth.stock, length)

  (joints, points) = (shown.cloth.stock.joints, shown.cloth.points)
  cover.lies_free(joints, points, length)
    and every strip in joints.size - shown.attached_strips()..joints.size {
      cover.is_uncovered(joints, points, strip)
    }
}

// Whether all of a cut length and the attached end are on the chosen bolt, and all the other cloth
// is just where it was.
pub spec fn has_sewn(before: Stall, after: Stall, length: Length) -> Bool {
  (was, now, end) = (before.cloth, after.cloth, before.attached_strips())
  kept = was.points.size - if before.is_attached() { end + 1 } else { 0 }
  length.end() <= kept
    and now.points == was.points[..length.hem] + was.points[length.end()..kept]
    and now.stock.joints == was.stock.joints[..length.hem] + was.stock.joints[length.end()..kept]
    and now.stock.sold == was.stock.sold
    and after.chosen == before.chosen
    and every id in 0..stock.bolt_count {
      now.stock.wound[id]
        == was.stock.wound[id] + if id == before.chosen { length.strips + end } else { 0 }
    }
}

// Winds the attached end and a cut length on the chosen bolt. That's done at the stack, so she then
// has to fetch it.
pub fn Stall.sew_back(edit self, length: Length) {
  proved require @hand is none
    and length.bolt == @chosen
    and stock.is_last_cut(@cloth.stock, length)
  proved require is_free_to_sew(self, length) and not @cloth.stock.has_gap_after(length)
  claim has_sewn(old self, self, length) and @hand is none

  @return_bolt(tucks_end: true)
  @cloth.sew_back(length)
  @fetch_bolt(@chosen)
  @forget(length)
  @fit_joints()
}

pub fn Stall.shake_end(edit self) {
  (pose, root) = (@pose(), @cloth.points.size - 1)
  for at in root - @attached_strips()..root {
    @velocities[at] = nudges.shaken(@velocities[at], @place(at), pose)
  }
}

// Whether the chosen bolt is at the lip, and ready to be turned.
pub fn Stall.has_bolt(self) -> Bool { @arrival.is_over() and not @is_sweeping() }

pub fn Stall.step(edit self, care: Care) {
  claim if care.keeps_tail and (old self).is_attached() { @is_attached() }
  claim if care.stilled is not none { identical(@cloth.stock, old @cloth.stock) }

  // The gauge stays up for as long as a layer is over the pinch.
  claim if (old self).hand is some(held)
      and held.joint < old @cloth.points.size
      and (old self).is_covered(held.joint)
      and held.joint < @cloth.points.size {
    @hand is some(holding) and holding.is_buried
  }

  is_covered = @hand is some(holding) and @is_covered(holding.joint)
  handling = care.handling()
  if handling is not :stilled { @pass_strips(care.keeps_tail) }
  @drive_bolt(handling)
  var moving = @begin_motion(handling)
  @pull_by_hand(edit moving, is_covered)
  is_way_clear = @is_attached() or nudges.clear_counter(edit moving, @pose(), @is_sweeping())
  if handling is not :stilled and @hand is none and @is_snagged() and @free_end() is some(hem) {
    nudges.free_bolt(edit moving, hem)
  }

  weave.fall_through_air(edit moving)
  weave.resist_bending(edit moving, @finish)
  @balance(edit moving, handling)
  @carry_out(moving, @arrival.next(is_way_clear))
  @go_on_sweeping(is_way_clear)
  if @hand is some(holding) and @is_pull_winning() {
    @headway.record(@place(holding.joint))
  } else {
    @headway = FoldHeadway()
  }
}

// Moves a strip between the bolt and the loose cloth, if the bolt has turned far enough.
fn Stall.pass_strips(edit self, keeps_tail: Bool) {
  claim if keeps_tail and (old self).is_attached() { @is_attached() }
  claim every at in 0..@cloth.points.size { not has_slid(old @cloth, @cloth, at) }
  claim if old @hand is some(held) and held.joint < @cloth.points.size {
    identical(@hand, old @hand)
  }

  wound = @wound()
  if not @is_attached() {
    if wound > 0 and @has_bolt() { _ = @cloth.begin(@chosen, point_at(@bolt.root(wound))) }
  } else if @root_lag().length() > seat_tolerance {
    return
  } else if @bolt.frees_a_strip(wound) {
    _ = @cloth.unwind(point_at(@bolt.root(wound - 1)), core: core_of(@bolt, wound - 1, @arrival))
  } else if @bolt.gathers_a_strip(wound) and wound < stock.strips_per_bolt {
    _ = @cloth.rewind(core: core_of(@bolt, wound + 1, @arrival))
  } else if @bolt.drops_the_tail(wound) and not keeps_tail {
    @cloth.cut()
  }

  @fit_joints()
}

fn Stall.fit_joints(edit self) {
  count = @cloth.points.size
  if count > @velocities.size {
    // A new strip carries on as its neighbor was going.
    is_woven_on = @attached_strips() > 0
    @velocities.push(if is_woven_on { @velocities[count - 2] } else { Vector {} })
    @tensions.push(if is_woven_on { @tensions[count - 2] } else { 0.0 })
  }

  @velocities.truncate(count)
  @tensions.truncate(count)
  if @hand is some(holding) and holding.joint >= count { @let_go() }
}

fn Stall.root_lag(self) -> Vector { @bolt.root(@wound()) - @place(@cloth.points.size - 1) }

fn Stall.is_snagged(self) -> Bool {
  @is_attached() and (@bolt.is_snagged(@wound()) or @root_lag().length() > 2.0 * seat_tolerance)
}

fn Stall.drive_bolt(edit self, handling: Handling) {
  match handling {
    :stilled => @bolt.spin = 0.0
    :turned(feed) => @bolt.spin = bolt.spin_for(feed, @wound())
    :steadied => @bolt.set_down(@wound())
    :left_alone => @bolt.feel_weight(@wound())
  }
}

fn Stall.begin_motion(self, handling: Handling) -> Motion {
  is_snagged = @is_snagged()
  is_free = handling is :left_alone and @has_bolt() and not is_snagged
  Motion {
    places: @cloth.points.map(place_of),
    velocities: @velocities,
    woven: @cloth.stock.joints.map(joint => joint is not :hem),
    spin: if is_snagged { 0.0 } else { @bolt.spin },
    give: if is_free { 1.0 / bolt.inertia(@wound()) } else { 0.0 },
    root: @root(),
  }
}

fn Stall.root(self) -> Root? {
  if not @is_attached() { return none }
  Root { lever: @pose().lever(@bolt.root(@wound())), slip: (@root_lag() * 0.1).limited_to(0.4) }
}

// Until the pull on a buried fold beats its friction, that friction takes all of it.
fn Stall.pull_by_hand(edit self, edit moving: Motion, is_covered: Bool) {
  claim identical(self, Stall { ..old self, hand: @hand })
  claim if old @hand is some(held) {
    @hand is some(holding) and holding.joint == held.joint and (holding.is_buried or not is_covered)
  }

  if edit @hand is some(holding) {
    holding.advance(@cloth.stock.joints, @touching, moving, is_covered)
  }

  if @tug() is some(tug) and not tug.beats_friction() {
    moving.stuck = tug.joint
  } else if @hand is some(holding) {
    holding.act_on(edit moving)
  }
}

// Threads and contacts take turns, since each upsets the other a little.
fn Stall.balance(edit self, edit moving: Motion, handling: Handling) {
  claim identical(self, Stall { ..old self, touching: @touching, tensions: @tensions })

  threads = Threads(moving)
  threads.pull(edit moving, @tensions)
  earlier = replace(edit @touching, contacts.find(moving, @pose()))

  // The forces on a joint that has to wait would grow without end, and tear the cloth.
  if not @has_jammed { pressing.carry_over(edit @touching, earlier, edit moving) }
  for _ in 0..solver_rounds {
    threads.tighten(edit moving, edit @tensions)
    pressing.press(edit @touching, edit moving, @finish)

    // Only the seller turns a bolt back past flat.
    if handling is not :turned(_) { moving.spin = max(moving.spin, -@bolt.tilt) }
    moving.restore_holds()
  }
}

fn Stall.carry_out(edit self, moving: Motion, way: Arrival) {
  claim identical(@hand, old @hand)
    and @finish == old @finish
    and @cloth.points.size == old @cloth.points.size
  claim if (old self).tug() is some(tug) and has_slid(old @cloth, @cloth, tug.joint) {
    tug.beats_friction()
  }

  @velocities = moving.velocities.map(velocity => velocity.limited_to(stage.strip_length))
  var turned = Bolt { ..@bolt, spin: moving.spin }
  turned.turn()
  pose = turned.pose(@wound()).shifted(way.shift())
  targets = List.filled_by(
    @velocities.size,
    at => point_at(pose.lifted_out(stage.lifted_out(moving.places[at] + @velocities[at]))),
  )
  if @cloth.move_to(targets, tug: @tug(), core: core_of(turned, @wound(), way)) {
    (@bolt, @arrival) = (turned, way)
  } else {
    @bolt.spin = 0.0
  }

  for at, target in targets {
    if @cloth.points[at] != target { @velocities[at] = Vector {} }
  }

  @has_jammed = @cloth.points != targets
}
