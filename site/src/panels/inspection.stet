// The harbor master's two readings, and the buttons that ask for leave to sail.
import icons { Icon }
import ../harbor
import ../rules/survey { Fault }
import ./wording

// The clinometer's needle swings this many degrees for each degree of lean, up to its stops.
const magnification = 5.0
const needle_stop = 60.0

live faults = harbor.voyage.faults()
live limit = harbor.job.lean_limit

table reason(fault: Fault) -> Str {
  :mark_underwater => "her load mark is underwater"
  :leans_too_far   => "she leans past the limit"
}

pub view Inspection() {
  <section class="panel inspection">
    <h2>"Harbor master" <small>"Lean limit {@limit.to_fixed(1)}°"</small></h2>
    <div class="instruments">
      <Clinometer lean={harbor.pose.lean}/>
      <dl class="survey">
        <Reading name="Lean" text={wording.lean(harbor.pose.lean, @limit)} fault={:leans_too_far}/>
        <Reading
          name="Load mark"
          text={wording.mark(survey.mark_height(harbor.job.ship, harbor.pose))}
          fault={:mark_underwater}
        />
      </dl>
    </div>
    <div class="departure">
      <button
        id="declare"
        class.primary={harbor.forecast is some(:arrives(_))}
        aria-disabled={harbor.phase != :moored}
        on.click={harbor.declare_ready()}
      >
        <Icon name={icons.anchor}/>
        match harbor.phase {
          :moored => "Declare her ready"
          :pouring | :settling => "Wait for her to settle"
          :at_sea | :arrived => "She has sailed"
          :sinking | :lost => "She is lost"
        }
      </button>
      <TrimAndSail/>
    </div>
  </section>
}

view TrimAndSail() {
  <button
    id="trim-and-sail"
    class.casting-off={harbor.is_casting_off}
    aria-disabled={harbor.price_to_trim_and_sail is none}
    on.click={harbor.trim_and_sail()}
  >
    <span>
      if harbor.is_casting_off { "Casting off…" } else { "Trim and sail" }
      if harbor.price_to_trim_and_sail is some(hours) {
        " " <span class="total-price">"{hours} h"</span>
      }
    </span>
  </button>
}

// A mark's height means nothing on a swell, or on a ship that's going down.
view Reading(name: Str, text: Str, fault: Fault) {
  live is_judged = harbor.phase is :moored | :pouring | :settling
  live is_shown = @is_judged or (fault == :leans_too_far and harbor.phase is :at_sea | :arrived)

  <div
    class.fault={@is_judged and @faults.has(fault)}
    class.sound={@is_judged and not @faults.has(fault)}
  >
    <dt>{name}</dt>
    <dd>
      if @is_shown { {text} } else { "–" }
    </dd>
  </div>
}

view Clinometer(lean: F64) {
  live swing = (lean * magnification).clamp(-needle_stop, needle_stop)
  live edge = (@limit * magnification).to_radians()
  live edge_x = 62.0 * @edge.sin()
  live edge_y = -62.0 * @edge.cos()

  <svg viewBox="-60 -68 120 76" aria-hidden="true">
    <path class="face" d="M0 0L-53.7-31A62 62 0 0 1 53.7-31z"/>
    <path class="allowed" d="M0 0L{-@edge_x} {@edge_y}A62 62 0 0 1 {@edge_x} {@edge_y}z"/>
    for degree in -11..=11 {
      <path
        class="notch"
        d="M0-62v{if degree % 5 == 0 { 9 } else { 4 }}"
        transform="rotate({F64(degree) * magnification})"
      />
    }
    <path class="needle" d="M-2.5 0L0-58L2.5 0z" transform="rotate({@swing.to_fixed(1)})"/>
    <circle class="hub" r="5"/>
  </svg>
}

pub view Refusal() {
  <p class="refusal" role="alert">
    <strong>"Departure refused: "</strong>
    "{@faults.map(fault => Text(reason(fault))).join(", and ")}."
  </p>
}
