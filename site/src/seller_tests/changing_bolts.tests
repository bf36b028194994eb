// What becomes of the cloth that's out when another bolt is taken.
import ../helpers/playing { after_move, lower_to, play, ready }
import ../helpers/watching { watch }
import ../seller { Seller }
import ../stall { Stall }
import ../vector { Vector }

test "changing bolts tucks a short end back, and cuts a long one off" {
  var seller = ready()
  seller.take_bolt(1)
  expect seller.stall.cloth.points.is_empty()
  seller.start(:lower)
  play(edit seller, 4.0)
  left = seller.stall.wound()
  seller.take_bolt(2)
  play(edit seller, 3.0)
  expect left < 130 and seller.stall.cloth.stock.wound[1] == left
  expect seller.stall.cloth.stock.open == 2 and seller.stall.attached_strips() > 15
}

// The first bolt's cloth is cut off, and 51 strips of the second have come down on top of it.
fn second_end_on_first() -> Seller {
  var seller = after_move(:lower, 3.0)
  seller.take_bolt(1)
  play(edit seller, 3.0)
  lower_to(edit seller, 51)
  seller.stop()
  play(edit seller, 3.0)
  expect seller.stall.attached_strips() == 51
  seller
}

// Whether a joint of the first bolt's cloth lies close above one of the second's.
fn is_first_over_second(shown: Stall) -> Bool {
  first_joints = shown.cloth.stock.unwound(0) + 1
  first_joints.any_below(upper => (shown.cloth.stock.unwound(1) + 1).any_below(lower => {
    offset = shown.place(first_joints + lower) - shown.place(upper)
    offset.x.abs() < 5.0 and 2.0 < offset.y < 20.0
  }))
}

test "a short end that's under another length is cut off, and stays under it" {
  set_time_limit(120s)
  var seller = second_end_on_first()
  seller.hand_over(0)
  for place in [Vector(620.0, 600.0), Vector(640.0, 480.0), Vector(470.0, 500.0)] {
    seller.guide_hand(place)
    play(edit seller, 0.6)
  }

  seller.stop()
  play(edit seller, 3.0)
  before = copy seller.stall.cloth
  expect seller.stall.attached_strips() <= 54 and is_first_over_second(seller.stall)
  seller.take_bolt(2)
  expect seller.stall.cloth.stock.wound == before.stock.wound
  expect seller.stall.cloth.points == before.points
  watch(edit seller, 3.0)
  expect seller.stall.cloth.stock.wound[..2] == before.stock.wound[..2]
  expect is_first_over_second(seller.stall)
}

test "a short end that's on top of another length is wound back" {
  set_time_limit(120s)
  var seller = second_end_on_first()
  first = seller.stall.cloth.stock.wound[0]
  seller.take_bolt(2)
  expect first < 160 and seller.stall.cloth.stock.wound[..2] == [first, 216]
}
