// Tug a fold, on the piles that her other moves leave.
import ../friction { Finish }
import ../helpers/playing { after_move, fresh, play }
import ../helpers/watching { watch }
import ../seller { Move }

test "the fold that she tugs stays put while her pull is light, and then comes out" {
  set_time_limit(120s)
  var seller = after_move(:lower, 10.0), held_steps = 0
  seller.start(:tug)
  seller.step()
  joint = seller.stall.hand?.joint else panic("she has found no fold")
  start = seller.stall.place(joint)
  while seller.move == :tug {
    before = seller.stall.place(joint)
    seller.step()
    if seller.stall.tug() is some(tug) and tug.pull < tug.friction() / 2 {
      expect seller.stall.place(joint) == before
      held_steps += 1
    }
  }

  expect held_steps > 200 and seller.stall.place(joint).x > start.x + 150.0
}

// How far Tug a fold takes its fold, after each of these moves has had three seconds.
fn tugged_after(moves: [Move], finish: Finish) -> F64 {
  var seller = fresh(finish)
  play(edit seller, 3.0)
  for move in moves {
    seller.start(move)
    play(edit seller, 3.0)
  }

  seller.start(:tug)
  seller.step()
  joint = seller.stall.hand?.joint else panic("she has found no fold")
  start = seller.stall.place(joint)
  watch(edit seller, 3.0)
  (seller.stall.place(joint) - start).length()
}

test "she can tug a fold that has been flung to the far end of the mat" {
  set_time_limit(120s)
  expect tugged_after([:lower, :fling, :fling], :stiff) > 150.0
}

test "wherever her moves have left the pile, the fold that she tugs comes out" {
  set_time_limit(300s)
  moves = [each(Move.fling, Move.lower), each(Move.fling, Move.snap), each(Move.fling, Move.lower)]
  expect tugged_after(moves, each(Finish.stiff, Finish.washed)) > 150.0
}

test "all four bolts can be lowered onto one pile, which comes to rest" {
  set_time_limit(300s)
  var seller = fresh(each(Finish.stiff, Finish.washed))
  for bolt in 0..4 {
    seller.take_bolt(bolt)
    seller.start(:lower)
    play(edit seller, 10.0)
  }

  play(edit seller, 15.0)
  expect seller.stall.cloth.stock.wound == [0, 0, 0, 0] and seller.is_at_rest

  // The bottom of this pile is too heavy to shift, so she has to choose a fold that isn't.
  seller.start(:tug)
  play(edit seller, 0.1)
  joint = seller.stall.hand?.joint else panic("she has found no fold")
  start = seller.stall.place(joint)
  play(edit seller, 3.0)
  expect seller.stall.place(joint).x > start.x + 50.0
}
