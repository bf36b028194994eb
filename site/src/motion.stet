// How the joints and the bolt mean to move in one step, while the forces on them are worked out.
import ./vector { Vector }

pub data Motion {
  places: List<Vector>,
  velocities: List<Vector>,

  // Whether a strip joins each joint to the one before it.
  woven: List<Bool>,
  spin: F64 = 0.0,

  // How readily the cloth turns the bolt. It's zero while the seller is turning it.
  give: F64 = 0.0,
  root: Root? = none,
}

// The last joint rides on the bolt. The slip takes it back to its seat, if it has been held up.
pub data Root { lever: Vector, slip: Vector }

pub fn Motion.carry_root(edit self) {
  root = @root else return
  @velocities[@velocities.size - 1] = root.lever * @spin + root.slip
}
