// Pour the Grain Ship: a game about loading a floating ship from a spout on the quay.
import ./scene/scene { Scene }

view Page() {
  <main class="dark">
    <h1>"Pour the Grain Ship"</h1>
    <Scene/>
  </main>
}
