import widgets/toasts

import ./controls { Bolts, Moves, Settings }
import ./scene { Scene }

view Page() {
  <main class="dark">
    <hgroup>
      <h1>"Unrolling the Market Prints"</h1>
      <p>"Grand Marché, Lomé. Each bolt is six yards, in 216 strips."</p>
    </hgroup>
    <Scene/>
    <Moves/>
    <Bolts/>
    <Settings/>
    <toasts.ToastList/>
  </main>
}
