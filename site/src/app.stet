// Pour the Grain Ship: a game about loading a floating ship from a spout on the quay.
import icons { Icon }
import widgets/dialog
import widgets/tooltips
import ./harbor
import ./panels/advice { Advice }
import ./panels/controls { Controls }
import ./panels/holds { Holds }
import ./panels/inspection { Inspection, Refusal }
import ./panels/logbook { Logbook }
import ./panels/orders { Orders }
import ./panels/report { Report }
import ./panels/roster { Roster }
import ./panels/tally { Tally }
import ./progress
import ./rules/fleet
import ./scene/scene { Scene }

type Popup = roster | logbook

var popup: Popup? = none

view Page() {
  <main class="dark">
    <header>
      <h1>"Pour the Grain Ship"</h1>
      <button id="fleet" class="ghost" on.click={@popup = :roster}>
        <Icon name={icons.ship}/>
        "Fleet"
        <span class="total">"★ {progress.total}/{fleet.jobs.size * progress.max_stars}"</span>
      </button>
      <button class="ghost" on.click={@popup = :logbook}>
        <Icon name={icons.book_open}/>"Logbook"
      </button>
      <button class="ghost" on.click={harbor.start_over()}>
        <Icon name={icons.rotate_ccw}/>"Start over"
      </button>
    </header>
    <div class="dock">
      <div class="stage">
        <Scene/>
        if harbor.is_refused { <Refusal/> }
        if harbor.verdict is some(verdict) { <Report verdict={verdict}/> } else { <Advice/> }
      </div>
      <Controls/>
      <Holds/>
    </div>
    <aside>
      <Orders/>
      <Tally/>
      <Inspection/>
    </aside>
    if @popup is some(popup) {
      match popup {
        :roster => <Roster on.close={@popup = none}/>
        :logbook => <Logbook on.close={@popup = none}/>
      }
    }
    <dialog.ConfirmDialog/>
    <tooltips.Tooltips/>
  </main>
}
