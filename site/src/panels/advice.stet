// A line under the picture that says what the last burst did, and what to do next.
import ../harbor
import ../rules/forecast { Forecast }
import ../rules/voyage { Voyage }

fn can_load_high_side(voyage: Voyage) -> Bool {
  for i, hold in voyage.job.ship.holds {
    // Rounding keeps a hold that's amidships from counting for either side.
    is_high = hold.middle().round_to(2) * voyage.pose.lean < 0.0
    if is_high and not voyage.cargo.piles[i].is_full() { return voyage.cargo.ashore > 0 }
  }

  false
}

fn next_step(voyage: Voyage, forecast: Forecast?) -> Text {
  shortfall = voyage.job.goals.order - voyage.cargo.aboard()
  (low, high) = if voyage.pose.lean < 0.0 { ("left", "right") } else { ("right", "left") }
  if shortfall > voyage.cargo.ashore {
    "There's too little left to fill the order, so you may want to start over."
  } else if voyage.faults().has(:leans_too_far) {
    if can_load_high_side(voyage) {
      "She leans {low}, and needs weight on the {high}."
    } else {
      "She leans {low}, so shovel some out on that side."
    }
  } else if voyage.faults().has(:mark_underwater) {
    "Her mark is under. Level her, or shovel some out."
  } else if shortfall > 0 {
    "{shortfall.with_commas()} to go."
  } else if forecast == :arrives {
    "She's fit to sail."
  } else {
    "The harbor master will pass her, but the swell would roll her over."
  }
}

fn advice(voyage: Voyage, forecast: Forecast?) -> Text {
  if not voyage.is_between_bursts() { return "" }
  burst = voyage.bursts.last()
    else return "She needs {voyage.job.goals.order.with_commas()} measures. Drag in the sky to aim, then pour."

  outcome = "{burst.stowed} in, {burst.spilled} spilled."
  "{outcome} {if voyage.phase == :moored { next_step(voyage, forecast) } else { "She's settling…" }}"
}

pub view Advice() {
  live text = advice(harbor.voyage, harbor.forecast)

  <p
    class="advice"
    class.silent={@text.is_empty()}
    class.warning={harbor.forecast == :capsizes}
    role="status"
  >
    {@text}
  </p>
}
