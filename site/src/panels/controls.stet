// The spout's three settings, and the button that opens it.
import browser
import icons { Icon }
import ../harbor
import ../presses
import ../rules/spout { Aim }

live target = match harbor.arc?.landing {
  some(:in_hold(hold, _)) if harbor.cargo.piles[hold].is_full() => "Hold {hold + 1} is full"
  some(:in_hold(hold, _)) => "Aimed at hold {hold + 1}"
  some(:on_shut_hatch(hold)) => "Aimed at hold {hold + 1}, which is strapped"
  some(:on_ship) => "Misses the hatches"
  some(:in_water) => "Aimed at the water"
  none => "The spout is locked"
}

// A control that's really disabled would lose the focus at every burst. So these only look it, and
// the rules ignore them.
pub view Controls() {
  live aim = harbor.aim

  <section class="panel controls" aria-label="Spout">
    <Dial
      name="Angle"
      reading="{@aim.angle}°"
      low={spout.min_angle}
      high={spout.max_angle}
      setting={@aim.angle}
      on.turn={harbor.set_aim(@aim.nudged(angle: value - @aim.angle))}
    />
    <Dial
      name="Force"
      reading="{@aim.force}%"
      low={spout.min_force}
      high={spout.max_force}
      setting={@aim.force}
      on.turn={harbor.set_aim(@aim.nudged(force: value - @aim.force))}
    />
    <Dial
      name="Duration"
      reading="{@aim.seconds().to_fixed(1)} s"
      low={spout.min_tenths}
      high={spout.max_tenths}
      setting={@aim.tenths}
      on.turn={harbor.set_aim(@aim.nudged(tenths: value - @aim.tenths))}
    />
    <div class="trigger">
      <button
        id="pour"
        class="primary"
        aria-disabled={not harbor.voyage.can_pour()}
        on.click={harbor.pour()}
      >
        <Icon name={icons.wheat}/>
        if harbor.phase == :pouring {
          "Pouring…"
        } else if harbor.cargo.ashore == 0 {
          "Silo empty"
        } else {
          "Pour {harbor.voyage.next_burst_measures()}"
        }
      </button>
      <small class="target">
        {@target}
        if harbor.can_aim and harbor.voyage.wind() != 0 { ", in still air" }
      </small>
    </div>
  </section>
}

view Dial(name: Str, reading: Str, low: Int, high: Int, setting: Int, on.turn: Int) {
  <label class="dial">
    <span>{name}</span>
    <b class="reading">{reading}</b>
    <input
      type="range"
      aria-label={name}
      aria-valuetext={reading}
      min={low}
      max={high}
      aria-disabled={not harbor.can_aim}
      value={setting}
      on.mount={presses.guard_slider(element)}
      on.input={on.turn(value)}
      on.keydown={if event.key.starts_with("Arrow") { event.stop_propagation() }}
    />
  </label>
}
