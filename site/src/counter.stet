// Where each bolt is shown: the chosen one at the lip, and the others in a stack behind it.
import ./bolt { Bolt, radius_with }
import ./stall { Stall }
import ./stock { BoltId, StripCount, bolt_count }
import ./vector { Vector }

const stack_shift = -262.0

pub data ShownBolt { id: BoltId, spiral: List<Vector>, back: Vector, front: Vector }

// The bolts come in the order that they're painted.
pub fn shown_bolts(stall: Stall) -> List<ShownBolt> {
  var bolts = List<ShownBolt>(), height = 0.0
  for id in reverse 0..bolt_count {
    if id == stall.chosen { continue }
    wound = stall.cloth.stock.wound[id]
    bolts.push(
      shown(id, Bolt(wound), wound, Vector(stack_shift + 22.0 - 18.0 * F64(bolts.size), -height))
    )
    height += 2.0 * radius_with(wound) + 1.0
  }

  share = stall.arrival * stall.arrival * (3.0 - 2.0 * stall.arrival)
  shift = Vector(stack_shift * (1.0 - share), -height * (1.0 - share.powi(3)))
  bolts.push(shown(stall.chosen, stall.bolt, stall.wound(), shift))
  bolts
}

fn shown(id: BoltId, roll: Bolt, wound: StripCount, shift: Vector) -> ShownBolt {
  pose = roll.pose(wound)
  spiral = roll.spiral(wound).map(place => place + shift)
  ShownBolt { id, spiral, back: pose.back + shift, front: pose.front + shift }
}
