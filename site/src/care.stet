// The seller's care of the bolt in use. She keeps it, and the stall obeys it in each step.
//
// Her hands do one thing to the bolt at a time, which `handling` picks. Whatever that is, she may
// also be keeping the cloth's tail on its board.
import ./stage { steps_per_second }

// This is long enough to set a bolt down, and for the cloth that was falling from it to pull up.
const steadying_steps = steps_per_second

// The bolt had settled and its cloth has only been touched, or she has given up turning it.
pub type WhyStilled = touched | caught

pub type Handling =
  // It doesn't move at all, and no strip comes off it or goes on.
  | stilled
  // It turns to pay out so many pixels a step, or to wind them back.
  | turned(feed: F64)
  // It's set down flat and kept there, whatever its cloth weighs.
  | steadied
  // Its own weight and its cloth's pull decide.
  | left_alone

pub data Care {
  // This lasts until a pull, or until she's given something else to do with the bolt.
  stilled: WhyStilled? = none,

  // This lasts no longer than the move that sets it.
  feed: F64? = none,

  // How many more steps she'll go on steadying the bolt for.
  steadying_left: Int = 0,

  // Whether the attached end stays on its board, even if that turns too far. This lasts from when
  // she begins to lay the bolt out, until a pull or another move.
  keeps_tail: Bool = false,
}

pub fn Care.handling(self) -> Handling {
  if @stilled is not none { return :stilled }
  if @feed is some(feed) { return :turned(feed) }
  if @steadying_left > 0 { :steadied } else { :left_alone }
}

// A bolt that's let go while it turns can be kept flopping by the weight of its own cloth. So she
// steadies it for a moment.
pub fn Care.steady(edit self) { @steadying_left = steadying_steps }

// That moment runs out even while she's doing something else with the bolt.
pub fn Care.count_step(edit self) {
  if @steadying_left > 0 { @steadying_left -= 1 }
}

// A pull on any cloth takes the bolt from her, though she goes on steadying it unless that cloth is
// its own attached end.
pub fn Care.yield_to_pull(edit self, is_on_attached_end: Bool) {
  (@stilled, @keeps_tail) = (none, false)
  if is_on_attached_end { @steadying_left = 0 }
}
