expect from_seed(7) == from_seed(7)
expect from_seed(7) != from_seed(8)

test "the four bolts differ in both motif and dyes" (seed: Int) {
  expect Set.of(from_seed(seed).map(print => print.motif)).size == 4
  expect Set.of(from_seed(seed).map(print => print.dyes)).size == 4
}
