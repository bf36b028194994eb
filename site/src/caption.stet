// The note in the picture's corner: what to try next, how a tug is going, or why the seller has
// refused or given up.
import page

import ./friction { Tug }
import ./hand { hardest_pull_grams }
import ./market
import ./reasons { Reason }
import ./stall { Stall }

// This is a little over the half second that it takes to read a sentence.
const shortest_stay = 550ms

// The note is in the picture's corner, unless it's at the top or the bottom of the window.
type Spot = corner | top | bottom

pub view Caption() {
  var spot = Spot.corner

  // The advice that's showing while cloth is held, which may be behind the latest.
  var kept: Literal? = none
  live latest = advice(market.seller.stall)
  live pinch = if reasons.current is none { market.seller.stall.hand?.pinched_at } else { none }
  live tug = market.seller.stall.tug()
  live words = if reasons.current is some(reason) {
    explanation(reason)
  } else {
    "{@kept else @latest}"
  }

  // A fold that's about to slide can beat its friction and be held again many times a second.
  task steady_advice {
    restart on @pinch

    @kept = none
    if @pinch is none { return }
    loop {
      @kept = @latest
      await sleep(shortest_stay)
      await until @kept != @latest
    }
  }

  task keep_reason_in_view {
    restart on reasons.current

    @spot = :corner
    reason = reasons.current else return
    loop {
      @spot = spot_for(reason)
      await Window.wait_for(["scroll", "resize"])
    }
  }

  <div class="caption at-{@spot.name}" class.refusal={reasons.current is not none}>
    if @tug is some(tug) { <Gauge tug={tug}/> }
    <p role="status">{@words}</p>
  </div>
}

// Once the corner is scrolled away, a reason goes to the edge that's further from its button.
fn spot_for(reason: Reason) -> Spot {
  scene = page.rect(".scene") else panic("the note is in the picture")
  if scene.y >= 0.0 { return :corner }
  row = if reason == :caught { ".moves .row" } else { ".till .row" }
  buttons = page.rect(row) else panic("the buttons are always drawn")
  if 2.0 * buttons.y + buttons.height < F64(Window.size().1) { :bottom } else { :top }
}

fn explanation(reason: Reason) -> Text {
  match reason {
    :no_sale(:covered) | :no_seam(:covered) => "It's under other cloth. Pull it free."
    :no_seam(:unmatched) => "The print wouldn't match. The cloth between is sold."
    :caught => "The cloth is caught on the bolt. Pull it free, or cut it."
    :no_sale(:uncut) => "Cut it off the bolt first."
    :no_sale(:lacking) => {
      order = market.today.order else panic("a buyer's reason goes when she does")
      "She wants {order.amount()} of {market.designs[order.bolt].motif.title}."
    }
  }
}

fn advice(stall: Stall) -> Literal {
  if stall.tug() is some(tug) {
    if tug.friction() >= hardest_pull_grams { return "It's too deep to shift. Try higher up." }
    if stall.is_fold_blocked() { return "Something's in the way. Try lifting it." }
    return if tug.beats_friction() {
      "The pull wins, and the fold gives."
    } else {
      "Friction is holding this fold."
    }
  }

  if stall.is_bare() and stall.cloth.stock.wound.all(wound => wound == 0) {
    if stall.cloth.points.is_empty() { return "Every inch is sold. Start over for a new day." }
    return if stall.cloth.stock.sold.is_empty() {
      "All four bolts are on the mat. Rummage in the pile, or start over."
    } else {
      "All that's left is on the mat. Rummage in the pile, or start over."
    }
  }

  if stall.is_bare() {
    if stall.cloth.points.is_empty() { return "That board is bare. Take another bolt." }
    return "That board is bare. Take another bolt, or tug a fold."
  }

  if stall.has_pile() { return "Pinch a buried fold by its pale edge, and tug." }
  "Take hold of the cloth. Pull it, flick it or let it down."
}

view Gauge(tug: Tug) {
  <Force label="Pull" grams={tug.pull} color="#ffc013"/>
  <Force label="Friction" grams={tug.friction()} color="#5fd6e0"/>
}

view Force(label: Str, grams: Int, color: Literal) {
  <div class="force">
    <span>"{label} {grams.with_commas()} g"</span>
    <span class="bar">
      <span
        style.width="{min(100 * grams / hardest_pull_grams, 100)}%"
        style.background-color={color}
      ></span>
    </span>
  </div>
}
