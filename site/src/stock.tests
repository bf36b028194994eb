type Deed = begin(BoltId) | unwind(u8) | rewind(u8) | cut | sell(u8)

fn numbers(joints: [Joint], bolt: BoltId) -> List<Int> {
  var found = List<Int>()
  for joint in joints {
    if joint is :after(strip) and strip.bolt == bolt { found.push(strip.number) }
  }

  found
}

test "a bolt gives 216 strips and no more" {
  var stock = Stock()
  expect not stock.unwind()
  stock.begin(2)
  for _ in 0..216 { expect stock.unwind() }
  expect not stock.unwind()
  expect stock.wound == [216, 216, 0, 216]
}

test "the print carries on after a cut, and what was cut off can't be wound back" {
  var stock = Stock()
  stock.begin(1)
  for _ in 0..2 { expect stock.unwind() }
  stock.cut()
  expect not stock.rewind()
  stock.begin(1)
  expect stock.unwind()
  expect numbers(stock.joints, 1) == [0, 1, 2]
  expect stock.rewind()
  expect not stock.rewind()
  expect stock.unwound(1) == 2
}

test "only whole cut lengths can be sold, and the rest keep their places in the print" {
  var stock = Stock()
  for (bolt, strips) in [(1, 2), (0, 1), (1, 3), (1, 1)] {
    stock.cut()
    stock.begin(bolt)
    for _ in 0..strips { expect stock.unwind() }
  }

  lengths = stock.cut_lengths()
  expect lengths.map(length => (Int(length.bolt), Int(length.strips))) == [(1, 2), (0, 1), (1, 3)]
  stock.sell(lengths[2])
  expect stock.unwind()
  expect numbers(stock.joints, 1) == [0, 1, 5, 6] and numbers(stock.sold, 1) == [2, 3, 4]
  expect (stock.wound[1], stock.unwound(1), stock.sold_from(1)) == (209, 4, 3)
  expect stock.cut_lengths() == lengths[..2]
}

test "whatever is done, each print comes off in order, and no strip is sold twice" (
  deeds: List<Deed>,
) {
  var stock = Stock()
  for deed in deeds {
    match deed {
      :begin(bolt) => stock.begin(bolt)
      :unwind(count) => for _ in 0..count { _ = stock.unwind() }
      :rewind(count) => for _ in 0..count { _ = stock.rewind() }
      :cut => stock.cut()
      :sell(choice) => {
        lengths = stock.cut_lengths()
        if not lengths.is_empty() { stock.sell(lengths[choice % lengths.size]) }
      }
    }
  }

  for bolt in 0..bolt_count {
    (come_off, sold) = (List.filled_by(216 - stock.wound[bolt], n => n), numbers(stock.sold, bolt))
    expect numbers(stock.joints, bolt) == come_off.filter(number => not sold.has(number))
    expect sold.sorted() == come_off.filter(number => sold.has(number))
  }
}

// These lengths have been cut, one after another.
fn cut_up(lengths: [(BoltId, Int)]) -> Stock {
  var stock = Stock()
  for (bolt, strips) in lengths {
    stock.begin(bolt)
    for _ in 0..strips { expect stock.unwind() }
    stock.cut()
  }

  stock
}

fn latest(stock: Stock, bolt: BoltId) -> Length {
  stock.last_cut(bolt) else panic("none of that print is cut")
}

test "a print's lengths are sewn back from the last one cut, and come off again as one" {
  var stock = cut_up([(1, 2), (1, 3), (0, 1)])
  expect stock.last_cut(2) is none
  for (strips, left) in [(3, 2), (2, 0)] {
    length = latest(stock, 1)
    expect length.strips == strips and not stock.has_gap_after(length)
    stock.sew_back(length)
    expect (stock.wound[1], stock.unwound(1)) == (216 - left, left)
  }

  stock.begin(1)
  for _ in 0..6 { expect stock.unwind() }
  expect numbers(stock.joints, 1) == [0, 1, 2, 3, 4, 5] and numbers(stock.joints, 0) == [0]
  expect stock.last_cut(1) is none
}

test "selling a length leaves a gap after the one before it, and not after the next" {
  var stock = cut_up([(0, 2), (0, 3), (0, 4)])
  stock.sell(stock.cut_lengths()[1])
  expect not stock.has_gap_after(latest(stock, 0))
  stock.sew_back(latest(stock, 0))
  expect stock.has_gap_after(latest(stock, 0))
}

test "a bare board takes a length from before a gap, which keeps its place in the print" {
  var stock = cut_up([(0, 2), (0, 3), (0, 211)])
  stock.sell(latest(stock, 0))
  expect not stock.has_gap_after(latest(stock, 0))
  stock.sew_back(latest(stock, 0))
  stock.begin(0)
  while stock.unwind() {}
  expect numbers(stock.joints, 0) == [0, 1, 2, 3, 4] and stock.sold_from(0) == 211
}

// A plain model of one print, which lists the strips on its bolt and in each cut length.
data Pieces { wound: List<Int>, lengths: List<List<Int>> = [] }

type Trade = cut(u8) | sell(u8) | sew

test "a length is sewn back just when the print would run on unbroken" (trades: List<Trade>) {
  var stock = Stock(), model = Pieces { wound: List.filled_by(216, number => number) }
  for trade in trades {
    match trade {
      :cut(wanted) => {
        strips = min(Int(wanted), model.wound.size)
        if strips > 0 { model.lengths.push(model.wound[..strips]) }
        model.wound.remove_range(0, strips)
        stock.begin(0)
        for _ in 0..wanted { _ = stock.unwind() }
        stock.cut()
      }
      :sell(choice) => if not model.lengths.is_empty() {
        stock.sell(stock.cut_lengths()[choice % model.lengths.size])
        _ = model.lengths.remove(choice % model.lengths.size)
      }
      :sew => if model.lengths.last() is some(last) {
        sewn = last + model.wound
        is_unbroken = sewn.size.all_below(at => sewn[at] == sewn[0] + at)
        expect stock.has_gap_after(latest(stock, 0)) == not is_unbroken
        if is_unbroken {
          stock.sew_back(latest(stock, 0))
          model.wound = sewn
          _ = model.lengths.pop()
        }
      }
    }
  }

  stock.begin(0)
  while stock.unwind() {}
  expect numbers(stock.joints, 0) == model.lengths.flat_map(length => length) + model.wound
}
