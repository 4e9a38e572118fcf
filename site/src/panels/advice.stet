// A line under the picture that says what the last burst did, and what to do next.
import ../harbor
import ../rules/berth { Status }
import ../rules/forecast { Forecast }
import ../rules/pile { Pile }
import ../rules/voyage { Voyage }

// A warning is shown in red.
pub data Line { words: Text, is_warning: Bool = false }

type Side = left | right

fn piles_on(voyage: Voyage, side: Side) -> List<Pile> {
  var piles = List<Pile>()
  for i, hold in voyage.job.ship.holds {
    // Rounding keeps a hold that's amidships from counting for either side.
    middle = hold.middle().round_to(2)
    is_on_side = if side == :left { middle < 0.0 } else { middle > 0.0 }
    if is_on_side { piles.push(voyage.cargo.piles[i]) }
  }

  piles
}

// Straps cost hours, so cutting them is the last resort.
fn cure_for_lean(voyage: Voyage) -> Text {
  (low, high): (Side, Side) = if voyage.pose.lean < 0.0 { (:left, :right) } else { (:right, :left) }
  with_room = piles_on(voyage, high).filter(pile => voyage.cargo.ashore > 0 and not pile.is_full())
  with_grain = piles_on(voyage, low).filter(pile => pile.measures() > 0)
  if with_room.any(pile => not pile.is_strapped) {
    "She leans {low.name}, and needs weight on the {high.name}."
  } else if with_grain.any(pile => not pile.is_strapped) or (with_room + with_grain).is_empty() {
    "She leans {low.name}, so shovel some out on that side."
  } else if not with_room.is_empty() {
    "She leans {low.name}, so cut the straps on the {high.name} and pour there."
  } else {
    "She leans {low.name}, so cut the straps on that side and shovel."
  }
}

// This is for a ship that has a fault, or else is short of her order.
fn next_step(voyage: Voyage) -> Text {
  shortfall = voyage.job.goals.order - voyage.cargo.aboard()
  if shortfall > voyage.cargo.ashore {
    "There's too little left to fill the order, so you may want to start over."
  } else if voyage.faults().has(:leans_too_far) {
    cure_for_lean(voyage)
  } else if voyage.faults().has(:mark_underwater) {
    "Her mark is under. Level her, or shovel some out."
  } else {
    "{shortfall.with_commas()} to go."
  }
}

fn plain(words: Str) -> Line { Line { words } }
fn warning(words: Str) -> Line { Line { words, is_warning: true } }

fn outlook(forecast: Forecast) -> Line {
  match forecast {
    :arrives(none) => plain("She's fit to sail.")
    :arrives(some(:lost)) => warning("She's fit to sail, but trimming would lose her.")
    :arrives(some(:refused)) => warning("She's fit to sail, but trimming would get her refused.")
    :capsizes => warning("The harbor master will pass her, but the swell would roll her over.")
  }
}

pub fn advice(voyage: Voyage, status: Status?) -> Line {
  if not voyage.is_between_bursts() { return plain("") }
  burst = voyage.bursts.last() else {
    order = voyage.job.goals.order.with_commas()
    return plain("She needs {order} measures. Drag in the sky to aim, then pour.")
  }

  next = match status {
    some(:could_sail(forecast)) => outlook(forecast)
    some(:casting_off) => plain("She's casting off…")
    none if voyage.phase == :settling => plain("She's settling…")
    none | some(:refused) => plain(next_step(voyage))
  }

  Line { ..next, words: "{burst.stowed} in, {burst.spilled} spilled. {next.words}" }
}

pub view Advice() {
  live line = advice(harbor.voyage, harbor.status)

  <p
    class="advice"
    class.silent={@line.words.is_empty()}
    class.warning={@line.is_warning}
    role="status"
  >
    {@line.words}
  </p>
}
