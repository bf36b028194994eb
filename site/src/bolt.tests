test "each joint is wound on about a strip's length from the next" {
  bolt = Bolt(216)
  for wound in 0..216 {
    // A strip cuts the corner at a thin bolt's edge.
    expect 9.2 < (bolt.root(wound + 1) - bolt.root(wound)).length() < 10.2
  }
}

test "a bolt is laid down with its free end where it can be reached" (wound: StripCount) {
  expect peeling_angle <= Bolt(wound).facing(wound) < peeling_angle + pi
}

test "each flop frees fewer strips as the bolt thins" {
  var bolt = Bolt(216), wound: StripCount = 216, freed = List<Int>()
  while wound > 0 {
    before = wound
    while bolt.frees_a_strip(wound) { wound -= 1 }
    freed.push(before - wound)
    bolt.flops += 1
  }

  // Half a turn is the board's 72 pixels, and half a circle of 26 at first or 9 at the end.
  expect 15 <= freed[1] <= 16
  expect 10 <= freed[freed.size - 2] <= 11
}

test "a bolt that's past upright falls forward, and one that isn't falls back" {
  (tilt, flops) = each((1.7, 1), (1.4, -1))
  var bolt = Bolt { flops: 0, tilt }
  while bolt.flops == 0 {
    bolt.feel_weight(100)
    bolt.turn()
  }

  expect bolt.flops == flops
}

test "a bolt's core lies just inside its outer turn, however the bolt is tilted" (
  wound: StripCount,
  tenths: u8,
) {
  bolt = Bolt { ..Bolt(wound), tilt: F64(tenths % 32) / 10.0 }
  (solid, root) = (bolt.pose(wound).core(), bolt.root(wound))
  (back, front) = (stage.place_of(solid.board.start), stage.place_of(solid.board.end))
  nearest = back.toward(front, root.share_along(back, front).clamp(0.0, 1.0))
  expect (front - back).length().is_near(72.0, 0.01)
  expect ((root - nearest).length() - F64(solid.radius) / 256.0).is_near(2.5, 0.15)
}
