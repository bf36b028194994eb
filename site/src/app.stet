import widgets/toasts

import ./controls { Bolts, Moves, Settings }
import ./day
import ./scene { Scene }
import ./stock
import ./till { Till }

// No cloth leaves the stall unless a buyer pays for it.
claim never uses stock.Stock.sell except [day.Day.sell]

view Page() {
  <main class="dark">
    <hgroup>
      <h1>"Unrolling the Market Prints"</h1>
      <p>"Grand Marché, Lomé. Each bolt is six yards, in 216 strips."</p>
    </hgroup>
    <Scene/>
    <Till/>
    <Moves/>
    <Bolts/>
    <Settings/>
    <toasts.ToastList/>
  </main>
}
