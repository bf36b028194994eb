expect resisted(3.0, 5.0) == 3.0
expect resisted(-8.0, 5.0) == -5.0
expect resisted(8.0, 0.0) == 0.0

test "a pull that only equals the friction doesn't beat it" {
  tug = Tug { joint: 0, pull: 90, load: 200, finish: :stiff }
  expect tug.friction() == 90 and not tug.beats_friction()
  expect Tug { ..tug, pull: 91 }.beats_friction()
  expect Tug { ..tug, finish: :washed }.friction() == 32
}
