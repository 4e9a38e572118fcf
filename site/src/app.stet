// Pour the Grain Ship: a game about loading a floating ship from a spout on the quay.
import icons { Icon }
import widgets/dialog
import widgets/tooltips
import ./harbor
import ./keys
import ./panels/advice { Advice }
import ./panels/controls { Controls }
import ./panels/glance { Glance }
import ./panels/help { Help }
import ./panels/holds { Holds }
import ./panels/inspection { Inspection, Refusal }
import ./panels/logbook { Logbook }
import ./panels/orders { Orders }
import ./panels/report { Report }
import ./panels/roster { Roster }
import ./panels/tally { Tally }
import ./presses
import ./progress
import ./rules/bests { max_stars }
import ./rules/fleet
import ./rules/score
import ./scene/scene { Scene }
import ./sound

// The page only saves stars that a voyage has scored, and the mute switch.
claim before progress.record(_, stars) { score.stars returned stars }
claim never uses Storage.set except [progress.record, sound.Switch]

with sound.Sounds = sound.Synthesizer {}

type Popup = roster | logbook | help

var popup: Popup? = none

view Page() {
  <main
    class="dark"
    class.five-holds={harbor.job.ship.holds.size >= 5}
    on.mount={presses.guard()}
    on.keydown={keys.press(event)}
  >
    <header>
      <h1>"Pour the Grain Ship"</h1>
      <button id="fleet" class="ghost" on.click={@popup = :roster}>
        <Icon name={icons.ship}/>
        "Fleet"
        <span class="total">"★ {progress.total}/{fleet.jobs.size * max_stars}"</span>
      </button>
      <Tool label="Logbook" on.click={@popup = :logbook}><Icon name={icons.book_open}/></Tool>
      <Tool label="Start over" on.click={harbor.start_over()}><Icon name={icons.rotate_ccw}/></Tool>
      <Tool label="How to play" on.click={@popup = :help}><Icon name={icons.life_buoy}/></Tool>
      <sound.Switch/>
    </header>
    <div class="dock">
      <div id="stage" class="stage">
        <Scene/>
        if harbor.is_refused { <Refusal/> }
        if harbor.verdict is some(verdict) { <Report verdict={verdict}/> } else { <Advice/> }
      </div>
      <Glance/>
      <Controls/>
      <Holds/>
    </div>
    <aside>
      <Orders/>
      <Tally/>
      <Inspection/>
    </aside>
    if @popup is some(popup) {
      match popup {
        :roster => <Roster on.close={@popup = none}/>
        :help => <Help on.close={@popup = none}/>
        :logbook => <Logbook on.close={@popup = none}/>
      }
    }
    <dialog.ConfirmDialog/>
    <tooltips.Tooltips/>
  </main>
}

// On a phone, only the icon shows.
view Tool(label: Str, children: view(), ...button) {
  <button class="ghost" aria-label={label} ...>
    children()<span class="wide-only">{label}</span>
  </button>
}
