type Deed = begin(BoltId) | unwind(u8) | rewind(u8) | cut | sell(u8)

fn numbers(joints: [Joint], bolt: BoltId) -> List<Int> {
  var found = List<Int>()
  for joint in joints {
    if joint is :after(strip) and strip.bolt == bolt { found.push(strip.number) }
  }

  found
}

test "a bolt gives 216 strips and no more" {
  var stock = Stock()
  expect not stock.unwind()
  stock.begin(2)
  for _ in 0..216 { expect stock.unwind() }
  expect not stock.unwind()
  expect stock.wound == [216, 216, 0, 216]
}

test "the print carries on after a cut, and what was cut off can't be wound back" {
  var stock = Stock()
  stock.begin(1)
  for _ in 0..2 { expect stock.unwind() }
  stock.cut()
  expect not stock.rewind()
  stock.begin(1)
  expect stock.unwind()
  expect numbers(stock.joints, 1) == [0, 1, 2]
  expect stock.rewind()
  expect not stock.rewind()
  expect stock.unwound(1) == 2
}

test "only whole cut lengths can be sold, and the rest keep their places in the print" {
  var stock = Stock()
  for (bolt, strips) in [(1, 2), (0, 1), (1, 3), (1, 1)] {
    stock.cut()
    stock.begin(bolt)
    for _ in 0..strips { expect stock.unwind() }
  }

  lengths = stock.cut_lengths()
  expect lengths.map(length => (Int(length.bolt), Int(length.strips))) == [(1, 2), (0, 1), (1, 3)]
  stock.sell(lengths[2])
  expect stock.unwind()
  expect numbers(stock.joints, 1) == [0, 1, 5, 6] and numbers(stock.sold, 1) == [2, 3, 4]
  expect (stock.wound[1], stock.unwound(1), stock.sold_from(1)) == (209, 4, 3)
  expect stock.cut_lengths() == lengths[..2]
}

test "whatever is done, each print comes off in order, and no strip is sold twice" (
  deeds: List<Deed>,
) {
  var stock = Stock()
  for deed in deeds {
    match deed {
      :begin(bolt) => stock.begin(bolt)
      :unwind(count) => for _ in 0..count { _ = stock.unwind() }
      :rewind(count) => for _ in 0..count { _ = stock.rewind() }
      :cut => stock.cut()
      :sell(choice) => {
        lengths = stock.cut_lengths()
        if not lengths.is_empty() { stock.sell(lengths[choice % lengths.size]) }
      }
    }
  }

  for bolt in 0..bolt_count {
    (come_off, sold) = (List.filled_by(216 - stock.wound[bolt], n => n), numbers(stock.sold, bolt))
    expect numbers(stock.joints, bolt) == come_off.filter(number => not sold.has(number))
    expect sold.sorted() == come_off.filter(number => sold.has(number))
  }
}
