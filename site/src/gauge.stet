// The bars that set the pull on a buried fold against its friction.
import ./friction { Tug }
import ./hand { hardest_pull_grams }

pub view Gauge(tug: Tug) {
  <Force label="Pull" grams={tug.pull} color="#ffc013"/>
  <Force label="Friction" grams={tug.friction()} color="#5fd6e0"/>
}

view Force(label: Str, grams: Int, color: Literal) {
  <div class="force">
    <span>"{label} {grams.with_commas()} g"</span>
    <span class="bar">
      <span
        style.width="{min(100 * grams / hardest_pull_grams, 100)}%"
        style.background-color={color}
      ></span>
    </span>
  </div>
}
