// Tells whether a fold that's being pulled, or a bolt that's being turned, is getting anywhere.
import ./stage { steps_per_second, strip_length }
import ./stock { StripCount }
import ./vector { Vector }

const quarter_inch = strip_length / 4.0

// The seller gives up on a bolt that has made no headway for this many steps.
const patience = 5 * steps_per_second

// Where the pinch has been after each step of the last second, and where it was when that began.
pub type FoldHeadway { places: Deque<Vector> = Deque() }

pub fn FoldHeadway.new() -> FoldHeadway { FoldHeadway {} }

pub fn FoldHeadway.record(edit self, place: Vector) {
  if @places.size > steps_per_second { _ = @places.pop_front() }
  @places.push_back(place)
}

// Whether a whole second has gone by, with the pinch never a quarter of an inch from where it
// began.
pub fn FoldHeadway.has_stalled(self) -> Bool {
  @places.size > steps_per_second
    and @places.all(place => (place - @places[0]).length() < quarter_inch)
}

// What was on a bolt when one move had got furthest with it, and how many steps ago that was. So a
// bolt that only rocks to and fro makes no headway.
pub type BoltHeadway { pub readonly furthest_wound: StripCount, pub readonly steps_stuck: Size = 0 }

pub fn BoltHeadway.new(wound: StripCount) -> BoltHeadway { BoltHeadway { furthest_wound: wound } }

// Counts a step, and returns false if it's time to give up. A bolt that's on its way from the stack
// isn't stuck.
pub fn BoltHeadway.record(
  edit self,
  wound: StripCount,
  is_winding_back: Bool,
  is_arriving: Bool,
) -> Bool {
  is_further = if is_winding_back { wound > @furthest_wound } else { wound < @furthest_wound }
  steps_stuck = if is_further or is_arriving { 0 } else { @steps_stuck + 1 }
  if steps_stuck >= patience { return false }
  if is_further { @furthest_wound = wound }
  @steps_stuck = steps_stuck
  true
}
