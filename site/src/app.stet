// Pour the Grain Ship: a game about loading a floating ship from a spout on the quay.
import ./panels/controls { Controls }
import ./panels/tally { Tally }
import ./scene/scene { Scene }

view Page() {
  <main class="dark">
    <header>
      <h1>"Pour the Grain Ship"</h1>
    </header>
    <div class="dock">
      <div class="stage"><Scene/></div>
      <Controls/>
    </div>
    <aside>
      <Tally/>
    </aside>
  </main>
}
