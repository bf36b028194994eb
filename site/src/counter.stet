// Where each bolt is shown: the chosen one at the lip, and the others in a stack behind it.
import ./bolt { Bolt, height_in_stack }
import ./stage { stack_shift }
import ./stall { Stall }
import ./stock { BoltId, StripCount, bolt_count }
import ./vector { Vector }

pub data ShownBolt { id: BoltId, spiral: List<Vector>, back: Vector, front: Vector }

// The bolts come in the order that they're painted.
pub fn shown_bolts(stall: Stall) -> List<ShownBolt> {
  var bolts = List<ShownBolt>(), height = 0.0
  for id in reverse 0..bolt_count {
    if id == stall.chosen { continue }
    wound = stall.cloth.stock.wound[id]
    bolts.push(
      shown(id, Bolt(wound), wound, Vector(stack_shift + 22.0 - 18.0 * F64(bolts.size), -height))
    )
    height += height_in_stack(wound)
  }

  bolts.push(shown(stall.chosen, stall.bolt, stall.wound(), stall.arrival.shift()))
  bolts
}

fn shown(id: BoltId, roll: Bolt, wound: StripCount, shift: Vector) -> ShownBolt {
  pose = roll.pose(wound)
  spiral = roll.spiral(wound).map(place => place + shift)
  ShownBolt { id, spiral, back: pose.back + shift, front: pose.front + shift }
}
