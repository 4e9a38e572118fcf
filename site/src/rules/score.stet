// How a voyage measures up to its job's goals.
import ./voyage { Voyage }

pub type Goal = deliver | stay_put | work_neatly
pub type Verdict = swamped | capsized | short | shifted | held

// Whether the goal is met as things stand.
pub fn is_met(goal: Goal, voyage: Voyage) -> Bool {
  goals = voyage.job.goals
  match goal {
    :deliver => voyage.cargo.aboard() >= goals.order
    :stay_put => voyage.crossing is some(crossing) and crossing.shifted <= goals.shifted
    :work_neatly => voyage.bursts.size <= goals.bursts and voyage.cargo.spilled <= goals.spilled
  }
}

// No star is earned unless the order is brought through the swell.
pub fn is_earned(goal: Goal, voyage: Voyage) -> Bool {
  voyage.phase == :arrived and is_met(:deliver, voyage) and is_met(goal, voyage)
}

pub fn stars(voyage: Voyage) -> Int { Goal.all.count(goal => is_earned(goal, voyage)) }

// Returns none until the voyage is over.
pub fn verdict(voyage: Voyage) -> Verdict? {
  match voyage.phase {
    :lost => if voyage.has_sailed() { :capsized } else { :swamped }
    :arrived if not is_met(:deliver, voyage) => :short
    :arrived => if is_met(:stay_put, voyage) { :held } else { :shifted }
    :moored | :pouring | :settling | :at_sea | :sinking => none
  }
}
