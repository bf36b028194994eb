// A market day: who is at the stall, and what has been sold to those who came before her.
import ./cover
import ./orders { Order, Refusal }
import ./seller { Seller }
import ./stall { Stall }
import ./stock { Length }

pub const buyers_per_day = 8
const francs_per_yard = 1500

pub type BuyerNumber = Int where 1 <= it <= buyers_per_day

// What a buyer asked for, and the length that she was given, as it then lay in the pile.
pub data Sale { order: Order, length: Length }

pub type Day {
  pub readonly buyer: BuyerNumber = 1,

  // This is none once the day has ended.
  pub readonly order: Order? = Order { bolt: 0, yards: 2 },
  pub readonly sales: List<Sale> = [],
}
  // A buyer who pays gets at least her order, in her own print.
  claim every sale in @sales {
    sale.length.bolt == sale.order.bolt and sale.length.strips >= 36 * sale.order.yards
  }
  // Nobody is served twice, and nobody pays except by `sell`.
  claim @sales.size <= @buyer - (if @order is none { 0 } else { 1 })
  claim every method except [sell] { @sales == old @sales }

pub fn Day.new() -> Day { Day {} }

pub fn Day.takings(self) -> Int {
  claim result == 1500 * @sales.sum(sale => Int(sale.order.yards))

  francs_per_yard * @sales.sum(sale => Int(sale.order.yards))
}

pub fn Day.inches_given(self) -> Int {
  claim result == @sales.sum(sale => sale.length.strips - 36 * sale.order.yards) and result >= 0

  @sales.sum(sale => sale.length.strips - sale.order.strips())
}

// Serves the buyer who's waiting, and brings the next.
pub fn Day.sell(edit self, edit seller: Seller, seed: Int) fails Refusal {
  require @order is not none
  spec was = old seller.stall.cloth
  claim if old @order is some(order) { succeeds == (orders.length_for(was, order) is not none) }
  claim if fails { identical(self, old self) and identical(seller, old seller) }

  // She pays for her own order, and the length that's booked to her is the one that leaves the mat.
  // It's in one piece, and no other length was over it.
  claim if succeeds {
    @sales.last() is some(sale)
      and @sales == old @sales + [sale]
      and old @order == sale.order
      and orders.length_for(was, sale.order) == sale.length
      and stock.has_sold(was.stock, seller.stall.cloth.stock, sale.length)
      and cover.lies_free(was.stock.joints, was.points, sale.length)
  }

  claim if succeeds { has_moved_on(old self, self, seller.stall) }

  order = @order else panic("the day has ended")
  length =
    orders.length_for(seller.stall.cloth, order) else fail orders.refusal_of(seller.stall, order)
  seller.sell(length)
  (@buyer, @order) = after(@buyer, seller.stall, seed)
  @sales.push(Sale { order, length })
}

// Sends the buyer who's waiting off with nothing, and brings the next.
pub fn Day.send_off(edit self, stall: Stall, seed: Int) {
  require @order is not none
  claim has_moved_on(old self, self, stall)

  (@buyer, @order) = after(@buyer, stall, seed)
}

// The next buyer has come, and wants what the stall has in one piece. Or else the day has ended,
// because the eighth has gone or there's no yard left.
spec fn has_moved_on(was: Day, now: Day, stall: Stall) -> Bool {
  if now.order is some(order) {
    now.buyer == was.buyer + 1 and orders.is_in_stock(stall, order)
  } else {
    was.buyer == 8 or every bolt in 0..stock.bolt_count {
      not orders.is_in_stock(stall, Order { bolt, yards: 1 })
    }
  }
}

fn after(buyer: BuyerNumber, stall: Stall, seed: Int) -> (BuyerNumber, Order?) {
  next = BuyerNumber.of(buyer + 1) else return (buyer, none)
  order = orders.next_order(stall, seed, next) else return (buyer, none)
  (next, order)
}
