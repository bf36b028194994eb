// One step of the physics.
part of stall

const solver_rounds = 3

// A strip comes off or goes on only while the last joint is this close to its seat.
const seat_tolerance = 4.0

pub fn Stall.step(edit self, care: Care) {
  claim if care.keeps_tail and (old self).is_attached() { @is_attached() }
  claim if care.stilled is not none { identical(@cloth.stock, old @cloth.stock) }

  // The gauge stays up for as long as a layer is over the pinch.
  claim if (old self).hand is some(held)
      and held.joint < old @cloth.points.size
      and (old self).is_covered(held.joint)
      and held.joint < @cloth.points.size {
    @hand is some(holding) and holding.is_buried
  }

  is_covered = @hand is some(holding) and @is_covered(holding.joint)
  handling = care.handling()
  if handling is not :stilled { @pass_strips(care.keeps_tail) }
  @drive_bolt(handling)
  var moving = @begin_motion(handling)
  @pull_by_hand(edit moving, is_covered)
  is_way_clear = @is_attached() or nudges.clear_counter(edit moving, @pose(), @is_sweeping())
  if handling is not :stilled and @hand is none and @is_snagged() and @free_end() is some(hem) {
    nudges.free_bolt(edit moving, hem)
  }

  weave.fall_through_air(edit moving)
  weave.resist_bending(edit moving, @finish)
  @balance(edit moving, handling)
  @carry_out(moving, @arrival.next(is_way_clear))
  @go_on_sweeping(is_way_clear)
  if @hand is some(holding) and @is_pull_winning() {
    @headway.record(@place(holding.joint))
  } else {
    @headway = FoldHeadway()
  }
}

// Moves a strip between the bolt and the loose cloth, if the bolt has turned far enough.
fn Stall.pass_strips(edit self, keeps_tail: Bool) {
  claim if keeps_tail and (old self).is_attached() { @is_attached() }
  claim every at in 0..@cloth.points.size { not has_slid(old @cloth, @cloth, at) }
  claim if old @hand is some(held) and held.joint < @cloth.points.size {
    identical(@hand, old @hand)
  }

  wound = @wound()
  if not @is_attached() {
    if wound > 0 and @has_bolt() { _ = @cloth.begin(@chosen, point_at(@bolt.root(wound))) }
  } else if @root_lag().length() > seat_tolerance {
    return
  } else if @bolt.frees_a_strip(wound) {
    _ = @cloth.unwind(point_at(@bolt.root(wound - 1)), core: core_of(@bolt, wound - 1, @arrival))
  } else if @bolt.gathers_a_strip(wound) and wound < stock.strips_per_bolt {
    _ = @cloth.rewind(core: core_of(@bolt, wound + 1, @arrival))
  } else if @bolt.drops_the_tail(wound) and not keeps_tail {
    @cloth.cut()
  }

  @fit_joints()
}

fn Stall.root_lag(self) -> Vector { @bolt.root(@wound()) - @place(@cloth.points.size - 1) }

fn Stall.is_snagged(self) -> Bool {
  @is_attached() and (@bolt.is_snagged(@wound()) or @root_lag().length() > 2.0 * seat_tolerance)
}

fn Stall.drive_bolt(edit self, handling: Handling) {
  match handling {
    :stilled => @bolt.spin = 0.0
    :turned(feed) => @bolt.spin = bolt.spin_for(feed, @wound())
    :steadied => @bolt.set_down(@wound())
    :left_alone => @bolt.feel_weight(@wound())
  }
}

fn Stall.begin_motion(self, handling: Handling) -> Motion {
  is_snagged = @is_snagged()
  turns_freely = handling is :left_alone and @has_bolt() and not is_snagged
  Motion {
    places: @cloth.points.map(place_of),
    velocities: @velocities,
    woven: @cloth.stock.joints.map(joint => joint is not :hem),
    spin: if is_snagged { 0.0 } else { @bolt.spin },
    give: if turns_freely { 1.0 / bolt.inertia(@wound()) } else { 0.0 },
    root: @root(),
  }
}

fn Stall.root(self) -> Root? {
  if not @is_attached() { return none }
  Root { lever: @pose().lever(@bolt.root(@wound())), slip: (@root_lag() * 0.1).limited_to(0.4) }
}

// Until the pull on a buried fold beats its friction, that friction takes all of it.
fn Stall.pull_by_hand(edit self, edit moving: Motion, is_covered: Bool) {
  claim identical(self, Stall { ..old self, hand: @hand })
  claim if old @hand is some(held) {
    @hand is some(holding) and holding.joint == held.joint and (holding.is_buried or not is_covered)
  }

  if edit @hand is some(holding) {
    holding.advance(@cloth.stock.joints, @touching, moving, is_covered)
  }

  if @tug() is some(tug) and not tug.beats_friction() {
    moving.stuck = tug.joint
  } else if @hand is some(holding) {
    holding.act_on(edit moving)
  }
}

// Threads and contacts take turns, since each upsets the other a little.
fn Stall.balance(edit self, edit moving: Motion, handling: Handling) {
  claim identical(self, Stall { ..old self, touching: @touching, tensions: @tensions })

  threads = Threads(moving)
  threads.pull(edit moving, @tensions)
  earlier = replace(edit @touching, contacts.find(moving, @pose()))

  // The forces on a joint that has to wait would grow without end, and tear the cloth.
  if not @has_jammed { pressing.carry_over(edit @touching, earlier, edit moving) }
  for _ in 0..solver_rounds {
    threads.tighten(edit moving, edit @tensions)
    pressing.press(edit @touching, edit moving, @finish)

    // Only the seller turns a bolt back past flat.
    if handling is not :turned(_) { moving.spin = max(moving.spin, -@bolt.tilt) }
    moving.restore_holds()
  }
}

fn Stall.carry_out(edit self, moving: Motion, way: Arrival) {
  claim identical(@hand, old @hand)
    and @finish == old @finish
    and @cloth.points.size == old @cloth.points.size
  claim if (old self).tug() is some(tug) and has_slid(old @cloth, @cloth, tug.joint) {
    tug.beats_friction()
  }

  @velocities = moving.velocities.map(velocity => velocity.limited_to(stage.strip_length))
  var turned = Bolt { ..@bolt, spin: moving.spin }
  turned.turn()
  pose = turned.pose(@wound()).shifted(way.shift())
  targets = List.filled_by(
    @velocities.size,
    at => point_at(pose.lifted_out(stage.lifted_out(moving.places[at] + @velocities[at]))),
  )
  if @cloth.move_to(targets, tug: @tug(), core: core_of(turned, @wound(), way)) {
    (@bolt, @arrival) = (turned, way)
  } else {
    @bolt.spin = 0.0
  }

  for at, target in targets {
    if @cloth.points[at] != target { @velocities[at] = Vector {} }
  }

  @has_jammed = @cloth.points != targets
}

// Adds a shake to the attached end's speed, for the next step.
pub fn Stall.shake_end(edit self) {
  (pose, root) = (@pose(), @cloth.points.size - 1)
  for at in root - @attached_strips()..root {
    @velocities[at] = nudges.shaken(@velocities[at], @place(at), pose)
  }
}
