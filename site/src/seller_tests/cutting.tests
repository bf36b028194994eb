// Cutting a length, and what a cut or a sale does to her move.
import ../friction { Finish }
import ../helpers/playing { after_move, fresh, lower_to, play, ready, sell_last_length }
import ../helpers/watching { watch }
import ../seller { Move, Seller }
import ../stage
import ../stock

// Cuts, and checks that the length comes down on the mat, and that the bolt is laid out again.
fn expect_clean_cut(take seller: Seller) {
  before = copy seller.stall.cloth
  expect seller.can_cut()
  seller.cut()
  expect seller.stall.cloth.points == before.points
  expect seller.stall.cloth.stock.joints == before.stock.joints
  expect not seller.can_cut() and not seller.can_make(:wind_back) and seller.stall.hand is none
  watch(edit seller, 5.0)
  expect before.points.size.all_below(at => seller.stall.place(at).y > stage.ground - 150.0)
  expect seller.move is none
  left = before.stock.wound[seller.stall.chosen]
  expect min(left, 13) <= seller.stall.attached_strips() <= 54

  // The print carries on from where it was cut, and the cut cloth stays off the bolt.
  (bolt, joints) = (seller.stall.chosen, seller.stall.cloth.stock.joints)
  number = 216 - before.stock.wound[bolt]
  expect joints[..before.points.size] == before.stock.joints
  expect number == 216 or joints[before.points.size + 1] == :after(stock.Strip { bolt, number })
}

test "a length that's cut drops to the mat, however short, and she lays the bolt out again" {
  set_time_limit(240s)
  var seller = fresh(each(Finish.stiff, Finish.washed))
  lower_to(edit seller, each(1, 2, 5, 12, 36, 77, 150, 216))
  expect_clean_cut(seller)
}

test "a cut stops any move, and clears cloth that's been whipped over the bolt" {
  set_time_limit(240s)
  var seller = after_move(:fling, 0.3)
  seller.start(each(Move.fling, Move.snap, Move.wind_back))
  play(edit seller, each(0.2, 0.5, 1.2))
  expect_clean_cut(seller)
}

test "there's nothing to cut until a strip is attached, and trying stops no move" {
  var seller = Seller()
  for _ in 0..2 {
    expect seller.stall.attached_strips() == 0 and not seller.can_cut()
    before = copy seller
    seller.cut()
    expect seller.stall.cloth == before.stall.cloth and seller.stall.has_bolt()
    seller.step()
  }
}

test "another bolt can be taken while she's still sweeping a cut length off" {
  var seller = ready()
  seller.cut()
  seller.take_bolt(1)
  watch(edit seller, 4.0)
  expect seller.stall.cloth.stock.unwound(0) == 36 and seller.stall.attached_strips() == 21
}

test "her move goes on through a sale, unless it's the cloth in her hand that's sold" {
  set_time_limit(120s)
  var seller = after_move(:lower, 1.0)
  seller.cut()
  play(edit seller, 3.0)
  move = each(Move.lower, Move.snap)
  laid_out = seller.stall.attached_strips()
  seller.start(move)
  play(edit seller, 0.05)
  sell_last_length(edit seller)
  expect seller.move == move and (move == :lower or seller.stall.hand?.joint == 0)
  watch(edit seller, 1.0)
  expect seller.stall.attached_strips() > laid_out + 27

  seller = after_move(:lower, 10.0)
  seller.start(each(Move.tug, Move.snap))
  play(edit seller, 0.1)
  expect seller.stall.hand is not none
  sell_last_length(edit seller)
  expect seller.move is none and seller.stall.hand is none
}
