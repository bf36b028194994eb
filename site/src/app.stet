import browser

import ./motifs
import ./prints { Print }

view Page() {
  <main>
    for bolt, print in prints.from_seed(1) key bolt {
      <Swatch print={print}/>
      <p>{print.motif.title}</p>
    }
  </main>
}

view Swatch(print: Print) {
  <canvas
    class="swatch"
    width="240"
    height="180"
    on.mount={if element.get_context("2d") is some(pen) { motifs.stamp_repeat(pen, print) }}
  ></canvas>
}
