// Runs the stall, and checks as it goes that the cloth stays whole and out of the furniture.
pub fn run(edit stall: Stall, seconds: F64) {
  for step in 0..(seconds * F64(stage.steps_per_second)).to_int_clamped() {
    stall.step()
    if step % 40 != 0 { continue }
    for at, joint in stall.cloth.stock.joints {
      place = stall.place(at)
      expect stage.Solid.all.all(solid => solid.clearing(place).distance > -2.0)
      if joint is not :hem { expect 7.5 < (place - stall.place(at - 1)).length() < 12.5 }
    }
  }
}

fn paid_out(finish: Finish) -> Stall {
  var stall = Stall { finish, feed: 0.6 }
  run(edit stall, 9.0)
  stall
}

// How many times the cloth turns back on itself.
fn fold_count(stall: Stall) -> Int {
  goes_right = List.filled_by(216, at => stall.place(at + 1).x > stall.place(at).x)
  List.filled_by(215, at => goes_right[at] != goes_right[at + 1]).count(turns => turns)
}

test "a whole bolt piles up in folds, which are broader in new cotton than in washed" {
  set_time_limit(120s)
  (stiff, washed) = (paid_out(:stiff), paid_out(:washed))
  expect stiff.wound() == 0 and not stiff.is_attached()
  expect fold_count(stiff) >= 10
  expect fold_count(washed) * 2 >= fold_count(stiff) * 3
}
