test "the spare bolts are stacked behind the cabinet's side, where no loose cloth goes" {
  var shown = Stall()
  shown.take_bolt(each(1, 2, 3))
  bolts = shown_bolts(shown)
  expect bolts.map(bolt => Int(bolt.id)).sorted() == [0, 1, 2, 3]
  for bolt in bolts {
    expect bolt.spiral.all(place => place.x < stage.counter_side)
  }

  // The chosen one sets out from the top of the other three.
  expect bolts[3].id == shown.chosen and (bolts[2].back.y - bolts[3].back.y).is_near(55.0, 0.01)
}
