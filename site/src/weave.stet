// What the cloth does by itself: it falls, catches the air, resists bending and doesn't stretch.
import ./friction { Finish }
import ./motion { Motion }
import ./stage { gravity, strip_length }
import ./vector { Vector }

const broadside_drag = 0.004
const edgewise_drag = 0.0012
const top_speed = 4.0
const bending_damping = 0.05

// The share of any stretch that's taken back in one step.
const recovery = 0.25

// A trace of give, without which cloth that's taut between two holds would have no solution.
const slack = 0.015

pub fn fall_through_air(edit motion: Motion) {
  for at in 0..motion.places.size {
    motion.velocities[at] =
      motion.velocities[at].limited_to(top_speed) * (1.0 - edgewise_drag) + Vector(0.0, gravity)
    if not motion.woven[at] { continue }
    normal = (motion.places[at] - motion.places[at - 1]).turned().unit()
    speed = (motion.velocities[at - 1] + motion.velocities[at]).dot(normal) / 2.0
    drag = normal * (broadside_drag * speed * (1.0 + speed.abs()) / 2.0)
    motion.velocities[at - 1] -= drag
    motion.velocities[at] -= drag
  }
}

pub fn resist_bending(edit motion: Motion, finish: Finish) {
  stiffness = gravity * finish.bending_length.powi(3) / strip_length.powi(4)
  for at in 2..motion.places.size {
    if not motion.woven[at] or not motion.woven[at - 1] { continue }
    force = bend(motion.places, at) * stiffness + bend(motion.velocities, at) * bending_damping
    motion.velocities[at - 2] -= force
    motion.velocities[at - 1] += force * 2.0
    motion.velocities[at] -= force
  }
}

fn bend(values: [Vector], last: Size) -> Vector {
  values[last - 2] + values[last] - values[last - 1] * 2.0
}

// Each strip's tension depends only on its neighbors', so all of them can be found in two sweeps
// along the cloth, as for any tridiagonal system. A pull then reaches the bolt in the same step.
pub type Threads { strips: List<Thread> }

data Thread { along: Vector = Vector {}, stretch: F64 = 0.0, coupling: F64 = 0.0, mass: F64 = 0.0 }

pub fn Threads.new(motion: Motion) -> Threads {
  var strips = List.filled(motion.places.size, Thread {})
  for at in 1..strips.size {
    if not motion.woven[at] { continue }
    line = motion.places[at] - motion.places[at - 1]
    along = line.unit()
    (start_give, end_give) = (motion.give_of(at - 1, along), motion.give_of(at, along))
    coupling = along.dot(strips[at - 1].along) * start_give
    mass = 1.0 / (start_give + end_give + slack - coupling * coupling * strips[at - 1].mass)
    strips[at] = Thread { along, stretch: line.length() - strip_length, coupling, mass }
  }

  Threads { strips }
}

// Adds whatever tension it takes to stop each strip from changing its length.
pub fn Threads.tighten(self, edit motion: Motion, edit tensions: List<F64>) {
  var added = List.filled(@strips.size, 0.0)
  for at in 1..added.size {
    thread = @strips[at]
    parting = (motion.velocities[at] - motion.velocities[at - 1]).dot(thread.along)
    excess = parting + recovery * thread.stretch - slack * tensions[at]
    added[at] = (excess + thread.coupling * added[at - 1]) * thread.mass
  }

  for at in reverse 1..added.size {
    added[at - 1] += @strips[at].coupling * @strips[at - 1].mass * added[at]
    tensions[at] += added[at]
  }

  @pull(edit motion, added)
}

pub fn Threads.pull(self, edit motion: Motion, tensions: [F64]) {
  for at in 1..@strips.size {
    force = @strips[at].along * tensions[at]
    motion.velocities[at - 1] += force
    motion.velocities[at] -= force
    if at + 1 == @strips.size and motion.root is some(root) {
      motion.spin -= root.lever.dot(force) * motion.give
    }
  }

  motion.restore_holds()
}
