// The page's state: the seller and her stall, and the day's prints.
import ./friction { Finish }
import ./prints
import ./seller { Move, Seller }
import ./stage
import ./stock { BoltId }

pub type Seed = Int where 1 <= it <= last_seed, "Choose a number from 1 to 9999."
const last_seed = 9999

// A slow device shows slow motion, which is better than falling further and further behind.
const longest_frame_ms = 34.0

pub var trader = Seller()
pub var seed: Seed = 4
pub live designs = prints.from_seed(@seed)

var steps_owed = 0.0

pub fn advance(milliseconds: F64) {
  if @trader.is_at_rest { return }
  @steps_owed += min(milliseconds, longest_frame_ms) * F64(stage.steps_per_second) / 1000.0
  while @steps_owed >= 1.0 {
    @trader.step()
    @steps_owed -= 1.0
  }
}

pub fn start(move: Move) { @trader.start(move) }

pub fn toggle(move: Move) {
  if @trader.move == move { @trader.stop() } else { @trader.start(move) }
}

pub fn take_bolt(bolt: BoltId) { @trader.take_bolt(bolt) }
pub fn set_finish(finish: Finish) { @trader.set_finish(finish) }
pub fn set_seed(chosen: Seed) { @seed = chosen }

// This skips ahead by less than a whole lap, so it never lands on the same prints.
pub fn shuffle_prints() {
  @seed = (@seed + Random.below(last_seed - 1)) % last_seed + 1
}

pub fn start_over() {
  finish = @trader.stall.finish
  @trader = Seller()
  @trader.set_finish(finish)
}
