// What would become of a ship if she sailed as she lies, or by Trim and sail.
import ./gang { needs_trim }
import ./score
import ./voyage { Voyage }

// She may be lost at the quay, or at sea.
pub type Mishap = lost | refused

// `if_trimmed` is none if she would arrive that way too, or if there's nothing to trim.
pub type Forecast = arrives(if_trimmed: Mishap?) | capsizes

// She's lying still at the quay with her order aboard, and the harbor master would pass her.
pub spec fn could_sail(voyage: Voyage) -> Bool {
  voyage.phase == :moored
    and voyage.faults().is_empty()
    and voyage.cargo.aboard() >= voyage.job.goals.order
}

// Sails copies of her through the whole crossing, so it's too slow to call on every frame.
pub fn of(voyage: Voyage) -> Forecast? {
  claim (result is not none) == could_sail(voyage)
  claim if result is some(:arrives(some(_))) {
    voyage.gang.hours_left > 0 and voyage.cargo.piles.count(needs_trim) > 0
  }

  if not score.is_met(:deliver, voyage) { return none }
  var trial = copy voyage
  if not trial.depart() { return none }
  if not comes_through(trial) { return :capsizes }
  holds = voyage.gang.holds_to_trim(voyage.cargo.piles)
  :arrives(if holds.is_empty() { none } else { after_trimming(voyage, holds) })
}

// This has to end just as the button does, which trims in `Berth.trim_and_sail` and casts off in
// `Berth.advance`. It can't press the button, since a berth makes forecasts as it runs. So change
// them together. panels/advice_games.tests plays one against the other.
fn after_trimming(take trial: Voyage, holds: [Size]) -> Mishap? {
  for hold in holds { trial.work_on(hold, :trim) }
  while trial.phase == :settling { trial.advance() }
  if trial.phase == :moored and not trial.depart() { return :refused }
  if comes_through(trial) { none } else { :lost }
}

// Follows her to the end of her crossing. It's false for one that's sinking at the quay.
fn comes_through(take trial: Voyage) -> Bool {
  while trial.phase == :at_sea { trial.advance() }
  trial.phase == :arrived
}
