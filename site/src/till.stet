// The row under the picture, where cloth is measured, cut and sold.
import icons { Icon }

import ./market
import ./stock { strips_per_yard }

pub view Till() {
  live attached = market.trader.stall.attached_strips()

  <div class="till">
    <dl class="figures">
      <Figure label="Measure">
        "{@attached / strips_per_yard} yd {@attached % strips_per_yard} in"
      </Figure>
    </dl>
    <div class="row" role="group" aria-label="Selling">
      <button disabled={not market.trader.can_cut()} on.click={market.cut()}>
        <Icon name={icons.scissors}/>"Cut"
      </button>
    </div>
  </div>
}

view Figure(label: Str, children: view()) {
  <div><dt>{label}</dt><dd>children()</dd></div>
}
