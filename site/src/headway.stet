// Tells whether a fold is getting anywhere, while the pull on it beats its friction.
import ./stage { steps_per_second, strip_length }
import ./vector { Vector }

const quarter_inch = strip_length / 4.0

// Where the pinch has been after each step of the last second, and where it was when that began.
pub type Headway { places: Deque<Vector> = Deque() }

pub fn Headway.new() -> Headway { Headway {} }

pub fn Headway.record(edit self, place: Vector) {
  if @places.size > steps_per_second { _ = @places.pop_front() }
  @places.push_back(place)
}

// Whether a whole second has gone by, with the pinch never a quarter of an inch from where it
// began.
pub fn Headway.has_stalled(self) -> Bool {
  @places.size > steps_per_second
    and @places.all(place => (place - @places[0]).length() < quarter_inch)
}
