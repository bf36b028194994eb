// The page's state: the seller and her stall, and the day's buyers and prints.
import ./day { BuyerNumber, Day }
import ./friction { Finish }
import ./picking
import ./prints
import ./reasons
import ./seller { Move, Seller }
import ./stage
import ./stock { BoltId }
import ./vector { Vector }

pub type Seed = Int where 1 <= it <= last_seed
pub const last_seed = 9999

// A slow device shows slow motion, which is better than falling further and further behind.
const longest_frame_ms = 34.0

pub var seller = Seller()
pub var today = Day()
pub var seed: Seed = 4
pub live designs = prints.from_seed(@seed)

// A buyer who's still walking off, with the print that she's carrying.
pub data Departure { key buyer: BuyerNumber, bought: BoltId? }

pub var leaving: List<Departure> = []

// When the last frame was, in milliseconds.
var last_frame: F64? = none
var steps_owed = 0.0

// The pointer that has hold of the cloth, and how far it is from the selvedge that the hand moves.
data Grip { pointer: Int, offset: Vector }

var grip: Grip? = none

// A button that's pressed in the middle of a drag takes the cloth out of the player's hand.
pub live is_holding = @grip is not none and @seller.move is none and @seller.stall.hand is not none
pub live hand_offset = if @is_holding { @grip?.offset else Vector {} } else { Vector {} }

pub fn advance_to(frame: F64) {
  milliseconds = frame - (@last_frame else frame)
  @last_frame = frame
  if @seller.is_at_rest { return }
  @steps_owed += min(milliseconds, longest_frame_ms) * F64(stage.steps_per_second) / 1000.0
  while @steps_owed >= 1.0 {
    @seller.step()
    @steps_owed -= 1.0
  }
}

// She says that the cloth is caught as she gives up, and takes that back if she's given something
// else to do with the bolt.
task explain_giving_up {
  restart on @seller.has_given_up()

  if @seller.has_given_up() {
    reasons.give(:caught)
  } else if reasons.current == :caught {
    reasons.withdraw()
  }
}

pub fn start(move: Move) { @seller.start(move) }

pub fn toggle(move: Move) {
  if @seller.move == move { @seller.stop() } else { start(move) }
}

pub fn cut() {
  @seller.cut()
  reasons.withdraw()
}

pub fn sew_back() {
  @seller.sew_back() catch hitch {
    reasons.give(:no_seam(hitch))
    return
  }

  reasons.withdraw()
}

pub fn sell() {
  gone = Departure { buyer: @today.buyer, bought: @today.order?.bolt else return }
  @today.sell(edit @seller, @seed) catch refusal {
    reasons.give(:no_sale(refusal))
    return
  }

  see_off(gone)
}

pub fn send_off() {
  if @today.order is none { return }
  see_off(Departure { buyer: @today.buyer, bought: none })
  @today.send_off(@seller.stall, @seed)
}

// The style sheet has her out of the picture by the time that this ends.
action see_off(gone: Departure) {
  restart if running

  reasons.withdraw()
  @leaving.push(gone)
  await sleep(3s)
  @leaving.clear()
}

pub fn take_bolt(bolt: BoltId) { @seller.take_bolt(bolt) }
pub fn set_finish(finish: Finish) { @seller.set_finish(finish) }
pub fn set_seed(chosen: Seed) { @seed = chosen }

// This skips ahead by less than a whole lap, so it never lands on the same prints.
pub fn shuffle_prints() {
  @seed = (@seed + Random.below(last_seed - 1)) % last_seed + 1
}

pub fn start_over() {
  finish = @seller.stall.finish
  (@seller, @today, @leaving) = (Seller(), Day(), [])
  @seller.set_finish(finish)
  reasons.withdraw()
}

pub fn press(pointer: Int, place: Vector) {
  if @is_holding { return }
  picked = picking.pick(@seller.stall, place) else return
  match picked {
    :spare_bolt(bolt) => take_bolt(bolt)
    :joint(joint) => {
      @grip = Grip { pointer, offset: place - @seller.stall.place(joint) }
      @seller.hand_over(joint)
      reasons.withdraw()
    }
  }
}

pub fn drag(pointer: Int, place: Vector) {
  if @grip is some(grip) and grip.pointer == pointer { @seller.guide_hand(place - grip.offset) }
}

pub fn lift(pointer: Int) {
  if @grip?.pointer == pointer { let_go() }
}

fn let_go() {
  if @is_holding { @seller.stop() }
  @grip = none
}

// A button that's released in another window is never reported.
task let_go_on_leaving {
  loop {
    await Window.wait_for(["blur"])
    let_go()
  }
}
