// Readings and goals, put into words.
import ../rules/job { Goals }
import ../rules/score { Goal }
import ../rules/voyage { Voyage }

// A lean that's just over the limit is rounded up, so that it never reads as if it were within it.
pub fn lean(degrees: F64, limit: F64) -> Text {
  size = if degrees.abs() > limit { max(degrees.abs(), limit + 0.1) } else { degrees.abs() }
  if size < 0.05 { return "Level" }
  "{size.to_fixed(1)}° {if degrees < 0.0 { "left" } else { "right" }}"
}

pub fn mark(height: F64) -> Text {
  centimeters = (height * 100.0).floor().abs().to_fixed(0)
  if height < 0.0 { "{centimeters} cm under" } else { "{centimeters} cm clear" }
}

pub fn wind(knots: Int) -> Text {
  if knots == 0 { "Calm" } else if knots < 0 { "← {-knots} kn" } else { "{knots} kn →" }
}

expect lean(0.04, 3.0) == "Level"
expect lean(2.99, 3.0) == "3.0° right"
expect lean(-3.01, 3.0) == "3.1° left"
expect mark(0.258) == "25 cm clear"
expect mark(-0.001) == "1 cm under"

pub fn terms(goal: Goal, goals: Goals) -> Text {
  match goal {
    :deliver => "Deliver {goals.order.with_commas()} measures"
    :stay_put => "Let at most {goals.shifted} shift at sea"
    :work_neatly => "At most {goals.bursts} bursts and {goals.spilled} spilled"
  }
}

pub fn standing(goal: Goal, voyage: Voyage) -> Text {
  bursts = voyage.bursts.size.with_noun("burst", "bursts")
  match goal {
    :deliver => "{voyage.cargo.aboard().with_commas()} aboard"
    :stay_put =>
      voyage.crossing.map(crossing => "{crossing.shifted} shifted") else "Not tried at sea"
    :work_neatly => "{bursts}, {voyage.cargo.spilled.with_commas()} spilled"
  }
}
