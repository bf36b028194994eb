import ./motion { Root }

// Twenty strips start level, held at one end, and swing down for twenty seconds.
fn hung(finish: Finish) -> (Motion, List<F64>) {
  var cloth = Motion {
    places: List.filled_by(21, at => Vector(200.0 - F64(at) * 10.0, 0.0)),
    velocities: List.filled(21, Vector {}),
    woven: List.filled_by(21, at => at > 0),
    root: Root { lever: Vector {}, slip: Vector {} },
  }

  var tensions = List.filled(21, 0.0)
  for _ in 0..20 * stage.steps_per_second {
    fall_through_air(edit cloth)
    resist_bending(edit cloth, finish)
    threads = Threads(cloth)
    threads.pull(edit cloth, tensions)
    threads.tighten(edit cloth, edit tensions)
    for at in 0..21 { cloth.places[at] += cloth.velocities[at] }
  }

  (cloth, tensions)
}

test "cloth comes to hang straight down, at its full length" (finish: Finish) {
  (cloth, _) = hung(finish)
  expect (cloth.places[0] - Vector(0.0, 200.0)).length() < 0.5
}

test "each strip of limp cloth bears the weight of those below it" {
  (_, tensions) = hung(:washed)
  for at in 1..21 { expect (tensions[at] / gravity).is_near(F64(at), 0.1) }
}
