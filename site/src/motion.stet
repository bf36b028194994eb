// How the joints and the bolt mean to move in one step, while the forces on them are worked out.
import ./vector { Vector }

pub data Motion {
  places: List<Vector>,
  velocities: List<Vector>,

  // Whether a strip joins each joint to the one before it.
  woven: List<Bool>,
  spin: F64 = 0.0,

  // How readily the cloth turns the bolt. It's zero while the seller is turning it.
  give: F64 = 0.0,
  root: Root? = none,

  // The joint of a tugged fold, while friction is holding it.
  stuck: Size? = none,
}

// The last joint rides on the bolt. The slip takes it back to its seat, if it has been held up.
pub data Root { lever: Vector, slip: Vector }

// Puts back the velocities of the joints that aren't free to move.
pub fn Motion.restore_holds(edit self) {
  if @stuck is some(joint) { @velocities[joint] = Vector {} }
  root = @root else return
  @velocities[@velocities.size - 1] = root.lever * @spin + root.slip
}

// How far a joint moves for each unit of force in a direction.
pub fn Motion.give_of(self, joint: Size, direction: Vector) -> F64 {
  if joint + 1 == @places.size and @root is some(root) {
    return root.lever.dot(direction).powi(2) * @give
  }

  if @stuck == joint { 0.0 } else { 1.0 }
}
