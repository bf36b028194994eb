// Ways to set up a seller and her stall, and to let time pass for them, with no page.
import ../cover
import ../friction { Finish }
import ../seller { Move, Seller }
import ../stage { steps_per_second }

pub fn play(edit seller: Seller, seconds: F64) {
  for _ in 0..(seconds * F64(steps_per_second)).to_int_clamped() { seller.step() }
}

// A stall as Start over leaves it.
pub fn fresh(finish: Finish) -> Seller {
  var seller = Seller()
  seller.set_finish(finish)
  seller
}

// A stall whose first bolt has been laid out, in new cotton.
pub fn ready() -> Seller {
  var seller = Seller()
  play(edit seller, 3.0)
  seller
}

pub fn after_move(move: Move, seconds: F64) -> Seller {
  var seller = ready()
  seller.start(move)
  play(edit seller, seconds)
  seller
}

pub fn finish_move(edit seller: Seller, move: Move) {
  seller.start(move)
  while seller.move == move { seller.step() }
}

// Starts Lower, and leaves it on once so many strips are attached.
pub fn lower_to(edit seller: Seller, strips: Int, advance: fn(edit Seller) = one_step) {
  seller.start(:lower)
  while seller.stall.attached_strips() < strips { advance(edit seller) }
}

pub fn one_step(edit seller: Seller) { seller.step() }

pub fn sell_last_length(edit seller: Seller) {
  cloth = seller.stall.cloth
  length = cloth.stock.cut_lengths().last() else panic("nothing has been cut")
  if cover.is_under_another(cloth.stock.joints, cloth.points, length) { panic("it's covered") }
  seller.sell(length)
}
