// What the swell would do to a ship, if she sailed as she lies.
import ./score
import ./voyage { Voyage }

pub type Forecast = arrives | capsizes

// Sails a copy of her through the whole crossing, so it's too slow to call on every frame. Returns
// none unless she has her order aboard, and the harbor master would pass her.
pub fn of(voyage: Voyage) -> Forecast? {
  spec has_order = voyage.cargo.aboard() >= voyage.job.goals.order
  claim (result is not none)
    == (has_order and voyage.phase == :moored and voyage.faults().is_empty())

  if not score.is_met(:deliver, voyage) { return none }
  var trial = copy voyage
  if not trial.depart() { return none }
  while trial.phase == :at_sea { trial.advance() }
  if trial.phase == :arrived { :arrives } else { :capsizes }
}
