fn square(x: u8, y: u8) -> Bounds {
  Bounds { left: x, right: i32(x) + 10, top: y, bottom: i32(y) + 10 }
}

test "it finds what comparing every pair finds" (corners: List<(u8, u8)>, gap: u8) {
  boxes = corners.map(((x, y)) => square(x, y))
  for later, found in earlier_neighbors(boxes, gap) {
    var expected = List<Size>()
    for earlier in 0..later {
      across = (Int(corners[earlier].0) - corners[later].0).abs()
      down = (Int(corners[earlier].1) - corners[later].1).abs()
      if max(across, down) <= Int(gap) + 10 { expected.push(earlier) }
    }

    expect found == expected
  }
}
