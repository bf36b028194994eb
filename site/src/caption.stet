// The note in the picture's corner: what to try next, or how a tug is going.
import ./friction { Tug }
import ./hand { hardest_pull_grams }
import ./market
import ./stall { Stall }

pub view Caption() {
  live tug = market.trader.stall.tug()
  live words = advice(market.trader.stall)

  <div class="caption">
    if @tug is some(tug) { <Gauge tug={tug}/> }
    <p role="status">{@words}</p>
  </div>
}

fn advice(stall: Stall) -> Literal {
  if stall.tug() is some(tug) {
    if tug.friction() >= hardest_pull_grams { return "It's too deep to shift. Try higher up." }
    if stall.is_fold_blocked() { return "Something's in the way. Try lifting it." }
    return if tug.beats_friction() {
      "The pull wins, and the fold gives."
    } else {
      "Friction is holding this fold."
    }
  }

  if stall.cloth.stock.wound.all(wound => wound == 0) {
    return "All four bolts are on the mat. Rummage in the pile, or start over."
  }

  if stall.wound() == 0 {
    return "That board is bare. Take another bolt, or tug a fold."
  }

  if stall.has_pile() { return "Pinch a buried fold by its pale edge, and tug." }
  "Take hold of the cloth. Pull it, flick it or let it down."
}

view Gauge(tug: Tug) {
  <Force label="Pull" grams={tug.pull} color="#ffc013"/>
  <Force label="Friction" grams={tug.friction()} color="#5fd6e0"/>
}

view Force(label: Str, grams: Int, color: Literal) {
  <div class="force">
    <span>"{label} {grams.with_commas()} g"</span>
    <span class="bar">
      <span
        style.width="{min(100 * grams / hardest_pull_grams, 100)}%"
        style.background-color={color}
      ></span>
    </span>
  </div>
}
