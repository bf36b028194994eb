// The row under the picture, where cloth is measured, cut, sewn back and sold.
import icons { Icon }

import ./controls { Swatch }
import ./day { buyers_per_day }
import ./market
import ./orders { Order }
import ./placement { Landmark }
import ./stock { strips_per_yard }

pub view Till() {
  live attached = market.seller.stall.attached_strips()
  live is_closed = market.today.order is none

  <div class="till">
    <div class="order" role="status">
      if market.today.order is some(order) { <Wanted order={order}/> } else { <Summary/> }
    </div>
    <dl class="figures">
      <Figure label="Measure">
        "{@attached / strips_per_yard} yd {@attached % strips_per_yard} in"
      </Figure>
      <Figure label="Takings">"{market.today.takings().with_commas()} F"</Figure>
      <Figure label="Given away">"{market.today.inches_given()} in"</Figure>
    </dl>
    <div class="row" id={Landmark.till_buttons.id} role="group" aria-label="Selling">
      <button disabled={not market.seller.can_cut()} on.click={market.cut()}>
        <Icon name={icons.scissors}/>"Cut"
      </button>
      <button disabled={not market.seller.can_sew()} on.click={market.sew_back()}>
        <Icon name={icons.spool}/>"Sew back"
      </button>
      <button disabled={@is_closed} on.click={market.sell()}>
        <Icon name={icons.hand_coins}/>"Sell"
      </button>
      <button disabled={@is_closed} on.click={market.send_off()}>"Not today"</button>
    </div>
  </div>
}

view Wanted(order: Order) {
  live print = market.designs[order.bolt]

  <Swatch key={(market.seed, order.bolt)} print={@print}/>
  <p>
    <small>"Buyer {market.today.buyer} of {buyers_per_day} wants"</small>" "
    <strong>"{order.amount()} of "<span lang="fr">{@print.motif.title}</span></strong>
  </p>
}

view Summary() {
  live served = market.today.sales.size.with_noun("buyer", "buyers")
  live given = market.today.inches_given().with_noun("inch", "inches")
  live unsold = market.seller.stall.cloth.stock.unsold().with_noun("inch", "inches")

  <p class="summary">
    <strong>"The day is over."</strong>" "
    <small>
      "{@served} served, {market.today.takings().with_commas()} F taken, {@given} given, "
      "{@unsold} unsold."
    </small>
  </p>
}

view Figure(label: Str, children: view()) {
  <div><dt>{label}</dt><dd>children()</dd></div>
}
