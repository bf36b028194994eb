import ./helpers/playing { after_move, play }

fn are_in_order(touching: [Contact]) -> Bool {
  for at in 1..touching.size {
    (first, second) = (touching[at - 1], touching[at])
    if not first.comes_before(second) or second.comes_before(first) or first.is_same_as(second) {
      return false
    }
  }

  true
}

test "contacts are found once each and in order, and stay so when any length is taken away" {
  set_time_limit(120s)
  var seller = after_move(:fling, 1.0), kinds = Set<(Bool, Solid?)>()
  for bolt in 1..4 {
    seller.take_bolt(bolt)
    seller.start(:lower)
    for _ in 0..20 {
      play(edit seller, 0.1)
      touching = seller.stall.touching
      expect are_in_order(touching)
      for contact in touching { kinds.add((contact.strip is not none, contact.solid)) }
      for length in seller.stall.cloth.stock.cut_lengths() {
        expect are_in_order(touching.filter_map(contact => contact.without(length)))
      }
    }
  }

  // That has met strips, the mat, the counter's top and the bolt.
  expect kinds.has((true, none)) and kinds.has((false, none))
  expect kinds.has((false, Solid.floor)) and kinds.has((false, Solid.slab))
}
