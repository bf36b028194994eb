test "the print runs on unbroken from the loose cloth onto the bolt" {
  var shown = Stall()
  shown.feed = 0.6
  for _ in 0..each(300, 500, 700) { shown.step() }
  out = 216 - shown.wound()
  loose = loose_panels(shown)
  expect loose.map(panel => Int(panel.strip.number)) == List.filled_by(out, number => number)

  spiral = shown.bolt.spiral(shown.wound())
  expect (loose[out - 1].end - spiral[shown.wound()]).length() < 1.0
  wound = wound_panels(0, spiral)
  expect wound.size > 8
  for panel in wound {
    expect panel.start == spiral[shown.wound() - (panel.strip.number - out)]
  }
}
