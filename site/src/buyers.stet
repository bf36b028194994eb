// The buyers behind the mat. Each has a canvas of her own that's under the cloth's, and the style
// sheet walks her on and off.
import browser

import ./brush
import ./day { BuyerNumber }
import ./market
import ./portrait
import ./stock { BoltId }

pub view Buyers() {
  <div class="buyers">
    for gone in market.leaving {
      <Buyer number={gone.buyer} bought={gone.bought} class="buyer leaving" aria-hidden="true"/>
    }
    if market.today.order is not none {
      <Buyer
        key={market.today.buyer}
        number={market.today.buyer}
        class="buyer waiting"
        class.next={market.today.buyer > 1}
        role="img"
        aria-label="A buyer, waiting behind the mat"
      />
    }
  </div>
}

view Buyer(number: BuyerNumber, bought: BoltId? = none, ...canvas) {
  live parcel = bought.map(bolt => market.designs[bolt])

  <canvas
    ...
    width="300"
    height="720"
    on.mount={brush.keep_painted(element, pen => portrait.paint(pen, number, @parcel))}
  ></canvas>
}
