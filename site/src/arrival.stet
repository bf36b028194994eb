// The chosen bolt's way from the top of the stack to the counter's lip.
import ./bolt
import ./stage { stack_shift }
import ./stock { BoltId, StripCount }
import ./vector { Vector }

const steps = 180.0

// Up to here, the bolt is behind any cloth that's on the counter.
const end_of_stack = 0.3

// The progress goes from 0 to 1.
pub data Arrival { progress: F64 = 1.0, stack_height: F64 = 0.0 }

// The chosen bolt sets out from on top of all the others.
pub fn from_stack(counts: [StripCount], chosen: BoltId) -> Arrival {
  var stack_height = 0.0
  for id, wound in counts {
    if id != chosen { stack_height += bolt.height_in_stack(wound) }
  }

  Arrival { progress: 0.0, stack_height }
}

pub fn Arrival.is_over(self) -> Bool { @progress == 1.0 }

pub fn Arrival.next(self, is_way_clear: Bool) -> Arrival {
  if not is_way_clear and @progress >= end_of_stack { return self }
  Arrival { ..self, progress: min(@progress + 1.0 / steps, 1.0) }
}

// Where the bolt is, from where it will end up.
pub fn Arrival.shift(self) -> Vector {
  share = @progress * @progress * (3.0 - 2.0 * @progress)
  Vector(stack_shift * (1.0 - share), -@stack_height * (1.0 - share.powi(3)))
}
