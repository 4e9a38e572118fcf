// What would become of a ship if she sailed as she lies, or by Trim and sail.
import ./gang { needs_trim }
import ./score
import ./voyage { Voyage }

// She may be lost at the quay, or at sea.
pub type Mishap = lost | refused

// `if_trimmed` is none if she would arrive that way too, or if there's nothing to trim.
pub type Forecast = arrives(if_trimmed: Mishap?) | capsizes

// Sails copies of her through the whole crossing, so it's too slow to call on every frame. Returns
// none unless she has her order aboard, and the harbor master would pass her.
pub fn of(voyage: Voyage) -> Forecast? {
  spec has_order = voyage.cargo.aboard() >= voyage.job.goals.order
  claim (result is not none)
    == (has_order and voyage.phase == :moored and voyage.faults().is_empty())
  claim if result is some(:arrives(some(_))) {
    voyage.gang.hours_left > 0 and voyage.cargo.piles.count(needs_trim) > 0
  }

  if not score.is_met(:deliver, voyage) { return none }
  var trial = copy voyage
  if not trial.depart() { return none }
  while trial.phase == :at_sea { trial.advance() }
  if trial.phase != :arrived { return :capsizes }
  holds = voyage.gang.holds_to_trim(voyage.cargo.piles)
  :arrives(if holds.is_empty() { none } else { after_trimming(voyage, holds) })
}

fn after_trimming(take trial: Voyage, holds: [Size]) -> Mishap? {
  for hold in holds { trial.work_on(hold, :trim) }
  while trial.phase == :settling { trial.advance() }
  if trial.phase == :moored and not trial.depart() { return :refused }
  while trial.phase == :at_sea { trial.advance() }
  if trial.phase == :arrived { none } else { :lost }
}
