// How much of an end she lays out, and that a remnant stays with its bolt.
import ../friction { Finish }
import ../helpers/playing { finish_move, fresh, lower_to, play, ready, sell_last_length }
import ../seller { Seller }
import ../stage

test "a bolt that she's stopped from laying out still ends up with an end to hold" {
  var seller = ready()
  seller.take_bolt(3)
  seller.stop()
  play(edit seller, 3.0)
  expect seller.stall.attached_strips() > 15
}

test "a full bolt is laid out to a yard again once the mat is empty" {
  var seller = ready()
  seller.cut()
  sell_last_length(edit seller)
  seller.take_bolt(1)
  play(edit seller, 4.0)
  expect seller.stall.attached_strips() == 36
}

// The first bolt still has all of its remnant once the stall is at rest, and Lower takes it off.
fn expect_remnant_to_stay(take seller: Seller, strips: Int) {
  play(edit seller, 20.0)
  expect seller.is_at_rest and seller.stall.wound() + seller.stall.attached_strips() == strips
  expect seller.stall.attached_strips() >= min(strips, 13)
  finish_move(edit seller, :lower)
  expect seller.stall.cloth.stock.cut_lengths().last()?.strips == strips and not seller.can_cut()
}

test "every remnant stays with its bolt, however that comes to be laid out" {
  set_time_limit(300s)
  var seller = fresh(each(Finish.stiff, Finish.washed))
  for strips in reverse 1..=40 {
    lower_to(edit seller, 216 - strips)
    var cut = copy seller
    cut.cut()
    expect_remnant_to_stay(copy cut, strips)

    // Over an empty mat, she'd go on to a longer end.
    sell_last_length(edit cut)
    expect_remnant_to_stay(copy cut, strips)

    cut.take_bolt(1)
    cut.take_bolt(0)
    expect_remnant_to_stay(copy cut, strips)

    // A finger stops her part of the way through, and doesn't pull.
    while not cut.can_cut() { cut.step() }
    play(edit cut, 0.1 * F64(strips % 8))
    cut.hand_over(0)
    cut.stop()
    expect_remnant_to_stay(cut, strips)
  }
}

// There's an end to hold, and all of it is more than four inches above a pile of 13.
fn expect_short_end(take seller: Seller) {
  left = seller.stall.wound()
  play(edit seller, 4.0)
  (stall, out) = (seller.stall, seller.stall.attached_strips())
  expect seller.move is none and out >= min(left, 13)
  for at in stall.cloth.points.size - 1 - out..stall.cloth.points.size {
    expect stall.place(at).y < stage.ground - 170.0
  }
}

test "above cut cloth, an end hangs 17 inches clear of the mat, however much is on its bolt" {
  set_time_limit(300s)
  var seller = fresh(each(Finish.stiff, Finish.washed))
  seller.take_bolt(1)
  lower_to(edit seller, 2)
  seller.cut()
  seller.take_bolt(0)
  expect_short_end(copy seller)
  for strips in 1..216 {
    lower_to(edit seller, strips)

    // The scrap is enough to keep the end short, and is quicker to simulate than a pile.
    var cut = copy seller
    cut.cut()
    sell_last_length(edit cut)
    expect_short_end(copy cut)
    cut.take_bolt(2)
    cut.take_bolt(0)
    expect_short_end(cut)
  }
}
