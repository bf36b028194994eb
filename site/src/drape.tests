import ./care { Care }

test "the print runs on unbroken from the loose cloth onto the bolt" {
  var shown = Stall()
  for _ in 0..each(300, 500, 700) { shown.step(Care { feed: 0.6 }) }
  out = 216 - shown.wound()
  loose = loose_panels(shown)
  expect loose.map(panel => Int(panel.strip.number)) == List.filled_by(out, number => number)

  spiral = shown.bolt.spiral(shown.wound())
  expect (loose[out - 1].end - spiral[shown.wound()]).length() < 1.0
  wound = wound_panels(0, 216, spiral)
  expect wound.size > 8
  for panel in wound {
    expect panel.start == spiral[shown.wound() - (panel.strip.number - out)]
  }
}

// The joints that have a mark on them.
fn marked_joints(shown: Stall) -> List<Int> {
  joints = List.filled_by(shown.cloth.points.size, at => at)
  yard_marks(shown).map(mark => {
    joints.min_by(at => ((shown.place(at) - mark).length() * 100.0).to_int_clamped()) else -1
  })
}

fn pay_out(edit shown: Stall, strips: Int) {
  while shown.attached_strips() < strips {
    shown.step(Care { feed: if shown.has_bolt() { 0.6 } else { none } })
  }
}

test "each length is marked at every yard from its own free end, whether or not it's been cut" {
  var shown = Stall()
  for (strips, yards) in [(35, 0), (36, 1), (71, 1), (77, 2)] {
    pay_out(edit shown, strips)
    expect marked_joints(shown) == [36, 72][..yards]
  }

  shown.cut()
  pay_out(edit shown, 35)
  expect marked_joints(shown) == [36, 72]
  pay_out(edit shown, 40)
  expect marked_joints(shown) == [36, 72, 78 + 36]
}
