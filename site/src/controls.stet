// The buttons and figures under the picture.
import browser
import icons { Icon }
import widgets/toasts

import ./brush
import ./friction { Finish }
import ./market { Seed, last_seed }
import ./motifs
import ./placement { Landmark }
import ./prints { Print }
import ./seller { Move }
import ./stock { BoltId, bolt_count, strips_per_bolt }

pub view Moves() {
  <div class="moves">
    <div class="row" id={Landmark.move_buttons.id} role="group" aria-label="The seller's moves">
      <button
        class="primary"
        disabled={not market.seller.can_make(:fling)}
        on.click={market.start(:fling)}
      >
        <Icon name={icons.wind}/>"Fling"
      </button>
      <button disabled={not market.seller.can_make(:snap)} on.click={market.start(:snap)}>
        <Icon name={icons.activity}/>"Snap"
      </button>
      <Toggle move={:lower}><Icon name={icons.arrow_down}/>"Lower"</Toggle>
      <Toggle move={:tug}><Icon name={icons.hand}/>"Tug a fold"</Toggle>
      <Toggle move={:wind_back}><Icon name={icons.rotate_ccw}/>"Wind back"</Toggle>
    </div>
    <div class="segmented" role="group" aria-label="The cotton">
      for finish in Finish.all {
        <button
          aria-pressed={market.seller.stall.finish == finish}
          on.click={market.set_finish(finish)}
        >
          {finish.label}
        </button>
      }
    </div>
  </div>
}

// A move that goes on until it's done, or its button is pressed again.
view Toggle(move: Move, children: view()) {
  live is_on = market.seller.move == move

  <button
    aria-pressed={@is_on}
    disabled={not @is_on and not market.seller.can_make(move)}
    on.click={market.toggle(move)}
  >
    children()
  </button>
}

pub view Bolts() {
  <div class="bolts" role="group" aria-label="The bolts">
    for bolt in 0..bolt_count { <BoltButton bolt={bolt}/> }
  </div>
}

view BoltButton(bolt: BoltId) {
  live print = market.designs[bolt]
  live wound = market.seller.stall.cloth.stock.wound[bolt]
  live unwound = market.seller.stall.cloth.stock.unwound(bolt)
  live sold = market.seller.stall.cloth.stock.sold_from(bolt)

  <button
    class="plain bolt"
    aria-pressed={market.seller.stall.chosen == bolt}
    on.click={market.take_bolt(bolt)}
  >
    <Swatch key={market.seed} print={@print}/>
    <span class="about">
      <span class="name">
        <strong lang="fr">{@print.motif.title}</strong>" "<small>{@print.motif.meaning}</small>
      </span>
      <span class="bar">
        <span
          style.width="{100 * @wound / strips_per_bolt}%"
          style.background-color={@print.dyes.ground}
        ></span>
      </span>
      <small class="count">
        "{@wound} wound + {@unwound} out"
        if @sold > 0 { " "<span class="sold">"+ {@sold} sold"</span> }
      </small>
    </span>
  </button>
}

pub view Swatch(print: Print) {
  <canvas
    class="swatch"
    width="180"
    height="180"
    aria-hidden="true"
    on.mount={brush.keep_painted(element, pen => motifs.stamp_repeat(pen, print))}
  ></canvas>
}

// A field that's tied to a Seed would only say that the entry isn't valid.
fn enter_seed(typed: Str) {
  if typed.trim().to_int() is some(number) and Seed.of(number) is some(seed) {
    market.set_seed(seed)
  } else {
    toasts.show("Choose a number from 1 to {last_seed}.", kind: :error)
  }
}

pub view Settings() {
  <div class="row settings">
    <label>
      "Prints no."
      <input inputmode="numeric" value="{market.seed}" on.change={enter_seed(value)}/>
    </label>
    <button class="ghost" on.click={market.shuffle_prints()}>
      <Icon name={icons.shuffle}/>"New prints"
    </button>
    <button class="ghost" on.click={market.start_over()}>"Start over"</button>
  </div>
}
