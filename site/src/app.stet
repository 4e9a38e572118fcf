// Pour the Grain Ship: a game about loading a floating ship from a spout on the quay.
import widgets/dialog
import widgets/tooltips
import ./harbor
import ./panels/controls { Controls }
import ./panels/holds { Holds }
import ./panels/inspection { Inspection, Refusal }
import ./panels/tally { Tally }
import ./scene/scene { Scene }

view Page() {
  <main class="dark">
    <header>
      <h1>"Pour the Grain Ship"</h1>
    </header>
    <div class="dock">
      <div class="stage">
        <Scene/>
        if harbor.is_refused { <Refusal/> }
      </div>
      <Controls/>
      <Holds/>
    </div>
    <aside>
      <Tally/>
      <Inspection/>
    </aside>
    <dialog.ConfirmDialog/>
    <tooltips.Tooltips/>
  </main>
}
