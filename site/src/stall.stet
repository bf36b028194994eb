// The whole stall: the bolt on the counter, all the cloth that's out, and a hand on that cloth. Its
// parts have the things that change it.
import ./arrival { Arrival }
import ./bolt { Bolt, Pose }
import ./care { Care, Handling }
import ./cloth { Cloth }
import ./contacts { Contact }
import ./core { Core }
import ./cover
import ./friction { Finish, Tug }
import ./hand { Hand }
import ./headway { FoldHeadway }
import ./motion { Motion, Root }
import ./nudges
import ./pressing
import ./stage { place_of, point_at }
import ./stock { BoltId, Length, StripCount, is_cut_length }
import ./vector { Vector }
import ./weave { Threads }

part stall/step, stall/cutting, stall/trading

pub type Stall {
  pub readonly cloth: Cloth =
    Cloth(core: core_of(Bolt(stock.strips_per_bolt), stock.strips_per_bolt, Arrival {})),
  pub readonly chosen: BoltId = 0,
  pub readonly bolt: Bolt = Bolt(stock.strips_per_bolt),
  pub readonly arrival: Arrival = Arrival {},
  pub readonly touching: List<Contact> = [],
  pub readonly hand: Hand? = none,
  pub readonly finish: Finish = :stiff,

  // How many more steps the seller will spend on sweeping a cut end off the counter.
  sweeping_left: Int = 0,

  // This starts afresh with each pinch, and whenever the pull isn't beating a fold's friction.
  headway: FoldHeadway = FoldHeadway(),

  velocities: List<Vector> = [],
  tensions: List<F64> = [],

  // Whether any joint had to wait in the last step.
  has_jammed: Bool = false,
}
  claim @cloth.stock.open is none or @cloth.stock.open == @chosen
  claim @cloth.stock.open is none or @cloth.core is not none
  // The core that the cloth keeps out of is the chosen bolt's, once that has left the stack.
  claim if @cloth.core is some(solid) {
    solid == core_of(@bolt, @cloth.stock.wound[@chosen], @arrival)
  } else {
    @arrival.progress == 0.0
  }
  // Whatever is done, a buried fold slides only when the hand's pull beats the friction on it.
  // A sale renumbers the joints, so it has claims of its own, that nothing slides at all.
  claim every pub method except [sell] {
    if old @hand is some(held) and has_slid(old @cloth, @cloth, held.joint) {
      @hand is some(holding)
        and holding.joint == held.joint
        and is_free(holding, old @cloth, @finish)
    }
  }

spec fn is_free(holding: Hand, cloth: Cloth, finish: Finish) -> Bool {
  require holding.joint < cloth.points.size

  pull = holding.pull_grams(place_of(cloth.points[holding.joint]))
  is_buried =
    holding.is_buried or cover.has_layer_over(cloth.stock.joints, cloth.points, holding.joint)
  not is_buried or pull * 100 > holding.load_grams() * finish.grip_percent
}

spec fn has_slid(before: Cloth, after: Cloth, joint: Size) -> Bool {
  joint < before.points.size
    and joint < after.points.size
    and after.points[joint] != before.points[joint]
}

fn core_of(roll: Bolt, wound: StripCount, way: Arrival) -> Core {
  roll.pose(wound).shifted(way.shift()).core()
}

pub fn Stall.new() -> Stall { Stall {} }

pub fn Stall.wound(self) -> StripCount { @cloth.stock.wound[@chosen] }
pub fn Stall.is_attached(self) -> Bool { @cloth.stock.open is not none }
pub fn Stall.is_bare(self) -> Bool { @wound() == 0 and not @is_attached() }
pub fn Stall.pose(self) -> Pose { @bolt.pose(@wound()).shifted(@arrival.shift()) }
pub fn Stall.place(self, joint: Size) -> Vector { place_of(@cloth.points[joint]) }

// What the gauge shows.
pub fn Stall.tug(self) -> Tug? {
  claim result
    == if @hand is some(held) and held.is_buried {
      some(Tug {
        joint: held.joint,
        pull: held.pull_grams(@place(held.joint)),
        load: held.load_grams(),
        finish: @finish,
      })
    } else {
      none
    }

  holding = try @hand
  holding.tug(@place(holding.joint), @finish)
}

fn Stall.is_pull_winning(self) -> Bool { @tug() is some(tug) and tug.beats_friction() }

// Whether something other than friction is stopping the buried fold that's being pulled.
pub fn Stall.is_fold_blocked(self) -> Bool { @is_pull_winning() and @headway.has_stalled() }

pub fn Stall.has_pile(self) -> Bool { @touching.count(contact => contact.strip is not none) > 40 }

// The buried joint that has the most pressing on it, of those that a hand can easily shift.
pub fn Stall.deep_fold(self) -> Size? {
  joints = List.filled_by(@cloth.points.size / 4, at => Size(at * 4))
  tugs = joints.filter_map(joint => @hand_on(joint).tug(@place(joint), @finish))
  tugs.filter(tug => tug.friction() < hand.hardest_pull_grams / 2).max_by(tug => tug.load)?.joint
}

pub fn Stall.is_covered(self, joint: Size) -> Bool {
  require joint < @cloth.points.size

  cover.has_layer_over(@cloth.stock.joints, @cloth.points, joint)
}

fn Stall.hand_on(self, joint: Size) -> Hand {
  Hand(joint, @place(joint), @cloth.stock.joints, @touching, @is_covered(joint))
}

pub fn Stall.pinch(edit self, joint: Size) {
  require joint < @cloth.points.size
  claim @hand is some(held) and held.joint == joint and (held.is_buried or not @is_covered(joint))

  (@hand, @headway) = (@hand_on(joint), FoldHeadway())
}

pub fn Stall.move_hand(edit self, target: Vector) {
  if edit @hand is some(holding) { holding.target = stage.within_reach(target, holding.target) }
}

pub fn Stall.is_on_attached_end(self, joint: Size) -> Bool {
  @is_attached() and stock.is_one_length(@cloth.stock.joints, joint, @cloth.points.size - 1)
}

pub fn Stall.let_go(edit self) { @hand = none }
pub fn Stall.set_finish(edit self, finish: Finish) { @finish = finish }

// Where the latest length of cloth begins.
pub fn Stall.free_end(self) -> Size? { @cloth.stock.joints.find_last_where(joint => joint is :hem) }

// How many unwound strips are still part of the chosen bolt.
pub fn Stall.attached_strips(self) -> Int {
  // The measure and the buyers' orders rely on this to be the whole of the last length, and no
  // more.
  spec joints = @cloth.stock.joints
  claim if @is_attached() {
    0 <= result < joints.size
      and joints[joints.size - 1 - result] == :hem
      and every at in joints.size - result..joints.size { joints[at] != :hem }
  } else {
    result == 0
  }

  if @is_attached() and @free_end() is some(hem) { @cloth.points.size - 1 - hem } else { 0 }
}

// Whether the chosen bolt is at the lip, and ready to be turned.
pub fn Stall.has_bolt(self) -> Bool { @arrival.is_over() and not @is_sweeping() }

fn Stall.fit_joints(edit self) {
  count = @cloth.points.size
  if count > @velocities.size {
    // A new strip carries on as its neighbor was going.
    is_woven_on = @attached_strips() > 0
    @velocities.push(if is_woven_on { @velocities[count - 2] } else { Vector {} })
    @tensions.push(if is_woven_on { @tensions[count - 2] } else { 0.0 })
  }

  @velocities.truncate(count)
  @tensions.truncate(count)
  if @hand is some(holding) and holding.joint >= count { @let_go() }
}
