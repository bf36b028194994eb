// What a buyer may ask for, and which length she takes.
import random

import ./cloth { Cloth }
import ./cover
import ./stall { Stall }
import ./stock { BoltId, Length, bolt_count, is_cut_length, strips_per_yard }

const most_yards = 4

pub type Yards = Int where 1 <= it <= most_yards
pub data Order { bolt: BoltId, yards: Yards }

pub fn Order.strips(self) -> Int { @yards * strips_per_yard }
pub fn Order.amount(self) -> Text { @yards.with_noun("yard", "yards") }

pub fn Order.is_met_by(self, length: Length) -> Bool {
  claim result == (length.bolt == @bolt and length.strips >= 36 * @yards)

  length.bolt == @bolt and length.strips >= @strips()
}

fn attached_to(stall: Stall, bolt: BoltId) -> Int {
  if bolt == stall.chosen { stall.attached_strips() } else { 0 }
}

// Whether the stall has an order in one piece: a cut length, or a bolt with its attached end.
pub fn is_in_stock(stall: Stall, order: Order) -> Bool {
  claim result
    == (stall.cloth.stock.wound[order.bolt] + attached_to(stall, order.bolt) >= 36 * order.yards
      or any length: Length {
        is_cut_length(stall.cloth.stock, length) and order.is_met_by(length)
      })

  stall.cloth.stock.wound[order.bolt] + attached_to(stall, order.bolt) >= order.strips()
    or stall.cloth.stock.cut_lengths().any(length => order.is_met_by(length))
}

// Each buyer of each seed has her own luck, so her order doesn't depend on earlier draws.
pub fn next_order(stall: Stall, seed: Int, buyer: Int) -> Order? {
  // She never asks for more than there is in one piece, and only stays away if there's no yard.
  claim if result is some(order) {
    is_in_stock(stall, order)
  } else {
    every bolt in 0..bolt_count { not is_in_stock(stall, Order { bolt, yards: 1 }) }
  }

  var possible = List<Order>()
  for bolt in 0..bolt_count {
    for yards in 1..=most_yards {
      if is_in_stock(stall, Order { bolt, yards }) { possible.push(Order { bolt, yards }) }
    }
  }

  if possible.is_empty() { return none }
  var rng = random.stream(seed, buyer)
  possible[rng.below(possible.size)]
}

// Why there's no sale.
pub type Refusal = covered | uncut | lacking

spec fn would_do(cloth: Cloth, order: Order, length: Length) -> Bool {
  is_cut_length(cloth.stock, length) and order.is_met_by(length)
}

spec fn qualifies(cloth: Cloth, order: Order, length: Length) -> Bool {
  would_do(cloth, order, length)
    and not cover.is_under_another(cloth.stock.joints, cloth.points, length)
}

// The length that a buyer takes, if any qualifies.
pub fn length_for(cloth: Cloth, order: Order) -> Length? {
  claim if result is some(taken) {
    would_do(cloth, order, taken) and cover.lies_free(cloth.stock.joints, cloth.points, taken)
  }

  // She takes the shortest, and of equals the earliest cut.
  claim every other: Length {
    if qualifies(cloth, order, other) {
      result is some(taken) and (taken.strips, taken.hem) <= (other.strips, other.hem)
    }
  }

  cloth.stock.cut_lengths()
    .filter(length => order.is_met_by(length))
    .filter(length => not cover.is_under_another(cloth.stock.joints, cloth.points, length))
    .min_by(length => (length.strips, length.hem))
}

// The first reason that fits, when no length qualifies.
pub fn refusal_of(stall: Stall, order: Order) -> Refusal {
  claim (result == :covered) == any length: Length { would_do(stall.cloth, order, length) }
  claim result == :covered
    or (result == :uncut) == (attached_to(stall, order.bolt) >= 36 * order.yards)

  if stall.cloth.stock.cut_lengths().any(length => order.is_met_by(length)) { return :covered }
  if attached_to(stall, order.bolt) >= order.strips() { :uncut } else { :lacking }
}
