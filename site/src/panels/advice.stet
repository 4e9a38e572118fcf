// A line under the picture that says what the last burst did, and what to do next.
import ../harbor
import ../rules/forecast { Forecast, Mishap }
import ../rules/pile { Pile }
import ../rules/voyage { Voyage }

// The piles on the side that she leans toward if `side` is 1, or on the other if it's -1.
fn piles_on(voyage: Voyage, side: F64) -> List<Pile> {
  var piles = List<Pile>()
  for i, hold in voyage.job.ship.holds {
    // Rounding keeps a hold that's amidships from counting for either side.
    if hold.middle().round_to(2) * voyage.pose.lean * side > 0.0 {
      piles.push(voyage.cargo.piles[i])
    }
  }

  piles
}

// Straps cost hours, so cutting them is the last resort.
fn cure_for_lean(voyage: Voyage) -> Text {
  (low, high) = if voyage.pose.lean < 0.0 { ("left", "right") } else { ("right", "left") }
  with_room = piles_on(voyage, -1.0).filter(pile => voyage.cargo.ashore > 0 and not pile.is_full())
  with_grain = piles_on(voyage, 1.0).filter(pile => pile.measures() > 0)
  if with_room.any(pile => not pile.is_strapped) {
    "She leans {low}, and needs weight on the {high}."
  } else if with_grain.any(pile => not pile.is_strapped) or (with_room + with_grain).is_empty() {
    "She leans {low}, so shovel some out on that side."
  } else if not with_room.is_empty() {
    "She leans {low}, so cut the straps on the {high} and pour there."
  } else {
    "She leans {low}, so cut the straps on that side and shovel."
  }
}

table fitness(if_trimmed: Mishap?) -> Str {
  none           => "She's fit to sail."
  some(:lost)    => "She's fit to sail, but trimming would lose her."
  some(:refused) => "She's fit to sail, but trimming would get her refused."
}

fn next_step(voyage: Voyage, forecast: Forecast?) -> Text {
  shortfall = voyage.job.goals.order - voyage.cargo.aboard()
  if shortfall > voyage.cargo.ashore {
    "There's too little left to fill the order, so you may want to start over."
  } else if voyage.faults().has(:leans_too_far) {
    cure_for_lean(voyage)
  } else if voyage.faults().has(:mark_underwater) {
    "Her mark is under. Level her, or shovel some out."
  } else if shortfall > 0 {
    "{shortfall.with_commas()} to go."
  } else if forecast is some(:arrives(if_trimmed)) {
    fitness(if_trimmed)
  } else {
    "The harbor master will pass her, but the swell would roll her over."
  }
}

pub fn advice(voyage: Voyage, forecast: Forecast?, is_casting_off: Bool = false) -> Text {
  if not voyage.is_between_bursts() { return "" }
  burst = voyage.bursts.last()
    else return "She needs {voyage.job.goals.order.with_commas()} measures. Drag in the sky to aim, then pour."

  outcome = "{burst.stowed} in, {burst.spilled} spilled."
  if is_casting_off { return "{outcome} She's casting off…" }
  "{outcome} {if voyage.phase == :moored { next_step(voyage, forecast) } else { "She's settling…" }}"
}

pub view Advice() {
  live text = advice(harbor.voyage, harbor.forecast, is_casting_off: harbor.is_casting_off)

  <p
    class="advice"
    class.silent={@text.is_empty()}
    class.warning={harbor.forecast is some(:capsizes | :arrives(some(_)))}
    role="status"
  >
    {@text}
  </p>
}
