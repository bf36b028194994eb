// The note in the picture's corner: what to try next, or how a tug is going.
import ./friction { Tug }
import ./market
import ./stall { Stall }

// The gauge's full width, which is as hard as the hand can pull.
const gauge_grams = 2000

pub view Caption() {
  live tug = market.trader.stall.tug()
  live words = advice(market.trader.stall)

  <div class="caption">
    if @tug is some(tug) { <Gauge tug={tug}/> }
    <p role="status">{@words}</p>
  </div>
}

fn advice(stall: Stall) -> Literal {
  if stall.tug() is some(tug) {
    return if tug.beats_friction() {
      "The pull wins, and the fold gives."
    } else {
      "Friction is holding this fold."
    }
  }

  if stall.cloth.stock.wound.all(wound => wound == 0) {
    return "All four bolts are on the mat. Rummage in the pile, or start over."
  }

  if stall.wound() == 0 {
    return "That board is bare. Take another bolt, or tug a fold."
  }

  if stall.cloth.points.size > 120 { return "Pinch a buried fold by its pale edge, and tug." }
  "Take hold of the cloth. Pull it, flick it or let it down."
}

view Gauge(tug: Tug) {
  <Force label="Pull" grams={tug.pull} color="#ffc013"/>
  <Force label="Friction" grams={tug.friction()} color="#5fd6e0"/>
}

view Force(label: Str, grams: Int, color: Literal) {
  <div class="force">
    <span>"{label} {grams.with_commas()} g"</span>
    <span class="bar">
      <span
        style.width="{min(100 * grams / gauge_grams, 100)}%"
        style.background-color={color}
      ></span>
    </span>
  </div>
}
