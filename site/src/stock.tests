type Deed = begin(BoltId) | unwind(u8) | rewind(u8) | cut

fn numbers(stock: Stock, bolt: BoltId) -> List<Int> {
  var found = List<Int>()
  for joint in stock.joints {
    if joint is :after(strip) and strip.bolt == bolt { found.push(strip.number) }
  }

  found
}

test "a bolt gives 216 strips and no more" {
  var stock = Stock()
  expect not stock.unwind()
  stock.begin(2)
  for _ in 0..216 { expect stock.unwind() }
  expect not stock.unwind()
  expect stock.wound == [216, 216, 0, 216]
}

test "the print carries on after a cut, and what was cut off can't be wound back" {
  var stock = Stock()
  stock.begin(1)
  for _ in 0..2 { expect stock.unwind() }
  stock.cut()
  expect not stock.rewind()
  stock.begin(1)
  expect stock.unwind()
  expect numbers(stock, 1) == [0, 1, 2]
  expect stock.rewind()
  expect not stock.rewind()
  expect stock.unwound(1) == 2
}

test "whatever is done, each print comes off in order" (deeds: List<Deed>) {
  var stock = Stock()
  for deed in deeds {
    match deed {
      :begin(bolt) => stock.begin(bolt)
      :unwind(count) => for _ in 0..count { _ = stock.unwind() }
      :rewind(count) => for _ in 0..count { _ = stock.rewind() }
      :cut => stock.cut()
    }
  }

  for bolt in 0..bolt_count {
    expect numbers(stock, bolt) == List.filled_by(216 - stock.wound[bolt], n => n)
  }
}
