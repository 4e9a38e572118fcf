// How a voyage measures up to its job's goals.
import ./voyage { Voyage }

pub type Goal = deliver | stay_put | work_neatly
pub type Verdict = swamped | capsized | short | shifted | held

// Whether the goal is met as things stand.
pub fn is_met(goal: Goal, voyage: Voyage) -> Bool {
  goals = voyage.job.goals
  match goal {
    :deliver => voyage.cargo.aboard() >= goals.order
    :stay_put => voyage.crossing is some(crossing) and crossing.shifted <= goals.shifted
    :work_neatly => voyage.bursts.size <= goals.bursts and voyage.cargo.spilled <= goals.spilled
  }
}

// No star is earned unless the order is brought through the swell.
pub fn is_earned(goal: Goal, voyage: Voyage) -> Bool {
  voyage.phase == :arrived and is_met(:deliver, voyage) and is_met(goal, voyage)
}

pub fn stars(voyage: Voyage) -> Int {
  spec goals = voyage.job.goals
  spec has_held = voyage.crossing is some(crossing) and crossing.shifted <= goals.shifted
  spec is_neat = voyage.bursts.size <= goals.bursts and voyage.cargo.spilled <= goals.spilled
  claim if voyage.phase == :arrived and voyage.cargo.aboard() >= goals.order {
    result == 1 + (if has_held { 1 } else { 0 }) + (if is_neat { 1 } else { 0 })
  } else {
    result == 0
  }

  // Grain that was spilled or left ashore earns nothing, and nor does part of a crossing.
  claim if result > 0 {
    voyage.job.supply - voyage.cargo.ashore - voyage.cargo.spilled >= goals.order
      and voyage.crossing is some(crossing)
      and crossing.is_over()
  }

  Goal.all.count(goal => is_earned(goal, voyage))
}

// Returns none until the voyage is over.
pub fn verdict(voyage: Voyage) -> Verdict? {
  claim (result is none) == (voyage.phase is not :arrived | :lost)
  claim (result is some(:held | :shifted)) == (stars(voyage) > 0)
  claim (result is some(:capsized)) == (voyage.phase == :lost and voyage.crossing is not none)

  match voyage.phase {
    :lost => if voyage.has_sailed() { :capsized } else { :swamped }
    :arrived if not is_met(:deliver, voyage) => :short
    :arrived => if is_met(:stay_put, voyage) { :held } else { :shifted }
    :moored | :pouring | :settling | :at_sea | :sinking => none
  }
}
