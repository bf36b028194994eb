import widgets/toasts

import ./controls { Bolts, Moves, Settings }
import ./scene { Scene }
import ./till { Till }

view Page() {
  <main class="dark">
    <hgroup>
      <h1>"Unrolling the Market Prints"</h1>
      <p>"Grand Marché, Lomé. Each bolt is six yards, in 216 strips."</p>
    </hgroup>
    <Scene/>
    <Till/>
    <Moves/>
    <Bolts/>
    <Settings/>
    <toasts.ToastList/>
  </main>
}
