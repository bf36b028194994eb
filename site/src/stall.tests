// Runs the stall, and checks as it goes that the cloth stays whole and out of the furniture.
pub fn run(edit stall: Stall, seconds: F64, care: Care = Care {}) {
  for step in 0..(seconds * F64(stage.steps_per_second)).to_int_clamped() {
    stall.step(care)
    if step % 40 != 0 { continue }
    for at, joint in stall.cloth.stock.joints {
      place = stall.place(at)
      expect stage.Solid.all.all(solid => solid.clearing(place).distance > -2.0)
      if joint is not :hem { expect 7.5 < (place - stall.place(at - 1)).length() < 12.5 }
    }
  }
}

fn paid_out(finish: Finish) -> Stall {
  var stall = Stall { finish }
  run(edit stall, 9.0, care: Care { feed: 0.6 })
  stall
}

// How many times the cloth turns back on itself.
fn fold_count(stall: Stall) -> Int {
  goes_right = List.filled_by(216, at => stall.place(at + 1).x > stall.place(at).x)
  List.filled_by(215, at => goes_right[at] != goes_right[at + 1]).count(turns => turns)
}

test "a whole bolt piles up in folds, which are broader in new cotton than in washed" {
  set_time_limit(120s)
  (stiff, washed) = (paid_out(:stiff), paid_out(:washed))
  expect stiff.wound() == 0 and not stiff.is_attached()
  expect fold_count(stiff) >= 10

  // Washed cloth spreads into a puddle, and doesn't stand in a tower.
  expect 217.all_below(at => washed.place(at).y > stage.ground - 90.0)
  expect fold_count(washed) * 2 >= fold_count(stiff) * 3
}

// A whole bolt on the mat, with a hand on the fold that has the most friction on it.
fn pinched_deep(finish: Finish) -> (Stall, Size) {
  var stall = paid_out(finish), deepest = (0, 0)
  run(edit stall, 4.0)
  for joint in 0..=216 {
    stall.pinch(joint)
    deepest = max(deepest, (stall.tug()?.friction() else 0, joint))
  }

  stall.pinch(deepest.1)
  (stall, deepest.1)
}

test "a buried fold holds against a light pull, and a hard one drags the layers above it" {
  set_time_limit(120s)
  (finish, pixels, grams) = each((Finish.stiff, 8.0, 160), (Finish.washed, 4.0, 80))
  (pile, joint) = pinched_deep(finish)
  var stall = copy pile

  // The hand pulls with 20 grams for each pixel that it moves.
  stall.move_hand(pile.place(joint) + Vector(pixels, 0.0))
  run(edit stall, 1.0)
  expect stall.tug() is some(tug) and tug.pull == grams and tug.friction() > grams
  expect stall.place(joint) == pile.place(joint)
  expect 217.all_below(at => (stall.place(at) - pile.place(at)).length() < 2.0)

  stall.move_hand(pile.place(joint) + Vector(200.0, 0.0))
  run(edit stall, 1.0)
  expect stall.place(joint).x > pile.place(joint).x + 100.0

  // This much cloth is too far along to have been pulled by its threads.
  dragged = List.filled_by(
    217,
    at => (at - joint).abs() > 40 and stall.place(at).x > pile.place(at).x + 20.0,
  )
  expect dragged.count(was => was) > 40
}

// How far it is up to the nearest layer over a joint, of those that are five strips or more from
// it.
fn gap_over(stall: Stall, joint: Size) -> F64 {
  var least = F64.infinity()
  place = stall.place(joint)
  for at in 1..=216 {
    (start, end) = (stall.place(at - 1), stall.place(at))
    if joint - 5 < at <= joint + 5 or (start.x < place.x) == (end.x < place.x) { continue }
    gap = place.y - start.toward(end, (place.x - start.x) / (end.x - start.x)).y
    if gap > 0.0 { least = min(least, gap) }
  }

  least
}

test "every fold with a layer over it is buried, and holds until the pull beats its friction" {
  set_time_limit(240s)
  var pile = paid_out(each(Finish.stiff, Finish.washed))
  run(edit pile, 4.0)
  covered = List.filled_by(217, at => Size(at)).filter(joint => gap_over(pile, joint) <= 40.0)
  expect covered.size > 150 and covered.has(145) and covered.has(175)
  for joint in covered {
    var stall = copy pile
    stall.pinch(joint)
    friction = stall.tug()?.friction() else panic("joint {joint} isn't buried")
    expect friction > 10

    // The hand pulls with 20 grams for each pixel, so this is half of what it would take.
    stall.move_hand(pile.place(joint) + Vector(F64(friction) / 40.0, 0.0))
    run(edit stall, 0.1)
    expect stall.tug() is not none and stall.place(joint) == pile.place(joint)
  }
}

// Three lengths of 60 strips, lying flat on top of each other. They run from left to right, unless
// they zigzag, so that each begins over the end of the one before.
fn stacked(finish: Finish, zigzags: Bool = false) -> Stall {
  var stall = Stall { finish }
  for layer in 0..3 {
    y = stage.ground - 2.5 - 5.0 * F64(layer)
    (x, pace) = if zigzags and layer == 1 { (1000.0, -10.0) } else { (400.0, 10.0) }
    expect stall.cloth.begin(layer + 1, point_at(Vector(x, y)))
    stall.fit_joints()
    for strip in 1..=60 {
      expect stall.cloth.unwind(
        point_at(Vector(x + pace * F64(strip), y)),
        core: copy stall.cloth.core,
      )
      stall.fit_joints()
    }
  }

  stall.cloth.cut()
  run(edit stall, 1.0)
  stall
}

test "a fold's friction is its cotton's grip times the weight on both its faces" {
  set_time_limit(120s)
  (finish, grip) = each((Finish.stiff, 0.45), (Finish.washed, 0.16))
  var stall = stacked(finish)

  // A fold is 29 strips of 4 grams. The bottom one has two layers on it, and three on the mat.
  for (joint, layers) in [(30, 2.0 + 3.0), (61 + 30, 1.0 + 2.0)] {
    stall.pinch(joint)
    run(edit stall, 0.2)
    expect (F64(stall.tug()?.friction() else 0) / (grip * layers * 116.0)).is_near(1.0, 0.03)
  }

  stall.pinch(2 * 61 + 30)
  run(edit stall, 0.2)
  expect stall.tug() is none
}

test "wherever a layer is pinched, its friction is for its own strips, and all that's on them" {
  set_time_limit(120s)
  (finish, grip) = each((Finish.stiff, 0.45), (Finish.washed, 0.16))
  var stall = stacked(finish, zigzags: each(false, true))
  for inch in 0..=60 {
    grams = 4.0 * F64(min(inch + 14, 60) - max(inch - 14, 0) + 1)
    for (hem, layers) in [(0, 2.0 + 3.0), (61, 1.0 + 2.0)] {
      stall.pinch(hem + inch)

      // It may be out by the one strip at the edge of the fold.
      friction = F64(stall.tug()?.friction() else 0)
      expect friction.is_near(grip * layers * grams, grip * layers * 4.0)
    }

    stall.pinch(2 * 61 + inch)
    expect stall.tug() is none
  }
}

test "the end of the top layer isn't buried, though the end of the length before it is" {
  var stall = stacked(:stiff)
  stall.pinch(2 * 61 - 1)
  expect stall.tug() is not none
  stall.pinch(2 * 61)
  expect stall.tug() is none
}

test "a layer that isn't buried is held by its own cotton's grip too" {
  set_time_limit(120s)
  (finish, grip) = each((Finish.stiff, 0.45), (Finish.washed, 0.16))
  var stall = stacked(finish)
  (end, start) = (3 * 61 - 1, stall.place(3 * 61 - 1))
  stall.pinch(end)

  // The top layer weighs 244 grams, and the hand pulls with 20 for each pixel that it's ahead.
  for tenths in 1..=200 {
    stall.move_hand(start + Vector(F64(tenths) / 10.0, 0.0))
    run(edit stall, 0.02)
  }

  pull = (start.x + 20.0 - stall.place(end).x) * 20.0
  expect (pull / (grip * 244.0)).is_near(1.0, 0.15)
}

test "a pull on the free end turns the bolt, and the end's own weight doesn't" {
  var stall = Stall()
  run(edit stall, 0.9, care: Care { feed: 0.6 })
  run(edit stall, 2.0)
  at_rest = stall.wound()
  run(edit stall, 2.0)
  expect stall.wound() == at_rest and at_rest > 160

  stall.pinch(0)
  expect stall.tug() is none
  stall.move_hand(Vector(1000.0, 200.0))
  run(edit stall, 2.0)
  expect stall.wound() <= 216 - 60
}

test "a tail that's kept stays on its board, however far that's turned, until it's let go" {
  set_time_limit(120s)
  var stall = Stall()
  for _ in 0..9 * stage.steps_per_second { stall.step(Care { feed: 0.6, keeps_tail: true }) }
  expect stall.attached_strips() == 216 and stall.bolt.drops_the_tail(0)
  stall.step(Care { feed: 0.6 })
  expect not stall.is_attached()
}

// Lays out lengths of cloth through these places. The last is the end of the chosen bolt.
fn laid_through(lengths: [List<Vector>], others_from: BoltId = 1) -> Stall {
  var stall = Stall()
  for at, places in lengths {
    bolt = if at + 1 == lengths.size { stall.chosen } else { others_from }
    stall.cloth.put_bolt_away()
    expect stall.cloth.begin(bolt, point_at(places[0]))
    stall.fit_joints()
    for place in places[1..] {
      expect stall.cloth.unwind(point_at(place))
      stall.fit_joints()
    }
  }

  stall
}

fn level_length(x: F64, y: F64, strips: Int) -> List<Vector> {
  List.filled_by(strips + 1, at => Vector(x + 10.0 * F64(at), y))
}

// Changes bolts. The end has to go back whole, or else stay just as it is.
fn is_wound_back(take stall: Stall) -> Bool {
  (before, strips) = (copy stall.cloth, stall.attached_strips())
  stall.take_bolt(2)
  if stall.cloth.points == before.points { return false }
  expect stall.cloth.stock.wound[0] == before.stock.wound[0] + strips
  expect stall.cloth.points == before.points[..before.points.size - strips - 1]
  true
}

test "an end is wound back if it has 54 strips or fewer, and no other length just over it" {
  (end, bolt) = (level_length(400.0, 600.0, 54), each(0, 1))
  expect is_wound_back(laid_through([end]))
  expect not is_wound_back(laid_through([level_length(400.0, 600.0, 55)]))
  for x in [381.0, 655.0, 939.0] {
    for (y, is_over) in [(605.0, false), (595.0, true), (560.0, true), (559.9, false)] {
      stall = laid_through([level_length(x, y, 2), end], others_from: bolt)
      expect is_wound_back(stall) == not is_over
    }
  }

  for x in [379.9, 940.1] {
    expect is_wound_back(laid_through([level_length(x, 595.0, 2), end]))
  }
}

test "a length that dips over an end between two of its joints is enough, but its own fold isn't" {
  lean = each(0.5, 0.0)
  dip = List.filled_by(4, at => Vector(504.0 + lean * F64(at), 595.0 - 10.0 * F64(at)))
  expect not is_wound_back(laid_through([dip, level_length(400.0, 600.0, 20)]))

  folded = level_length(400.0, 595.0, 20) + level_length(400.0, 600.0, 20).reversed()
  expect is_wound_back(laid_through([level_length(400.0, 605.0, 20), folded]))
}

// Sells one of the cut lengths, counted from the earliest, if there's nothing over it.
fn try_to_sell(edit stall: Stall, number: Size) -> Bool {
  length = stall.cloth.stock.cut_lengths()[number]
  if cover.is_under_another(stall.cloth.stock.joints, stall.cloth.points, length) { return false }
  stall.sell(length)
  true
}

test "a stack is sold from the top down, and a hand lets go only of the length that's sold" {
  var stall = stacked(:stiff)
  expect not try_to_sell(edit stall, 0) and not try_to_sell(edit stall, 1)
  (pile, joint) = (copy stall.cloth.points, each(0, 121, 122, 182))
  stall.pinch(joint)
  expect try_to_sell(edit stall, 2)
  expect stall.cloth.points == pile[..122] + pile[183..]
  expect (stall.hand is none) == (joint >= 122)
  expect try_to_sell(edit stall, 1) and try_to_sell(edit stall, 0)
  expect stall.cloth.points == pile[183..] and stall.hand is none
  run(edit stall, 0.5)
}

test "a sale of other cloth makes no difference to a buried fold that's being pulled" {
  set_time_limit(120s)
  (finish, pixels) = each((Finish.stiff, 5.0), (Finish.washed, 1.5), (Finish.stiff, 30.0))
  var stall = laid_through([
    level_length(900.0, 633.5, 10),
    level_length(400.0, 633.5, 40),
    level_length(400.0, 628.5, 40),
  ])
  stall.cloth.cut()
  stall.arrival = Arrival { progress: 0.0 }
  stall.set_finish(finish)
  run(edit stall, 1.0)
  (joint, start) = (11 + 20, stall.place(11 + 20))
  stall.pinch(joint)
  stall.move_hand(start + Vector(pixels, 0.0))
  run(edit stall, 0.02)

  var unsold = copy stall
  expect try_to_sell(edit stall, 0)
  for _ in 0..240 {
    expect stall.cloth.points == unsold.cloth.points[11..]
    expect stall.tug() == Tug { ..(unsold.tug() else panic("it isn't buried")), joint: 20 }
    stall.step(Care {})
    unsold.step(Care {})
  }

  expect (stall.place(20) == start) == (pixels < 30.0)
}
