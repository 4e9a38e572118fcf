// How the voyage ended.
import ../harbor
import ../progress
import ../rules/fleet
import ../rules/score { Goal, Verdict }
import ./wording

table headline(verdict: Verdict) -> Str {
  :held     => "The cargo held"
  :shifted  => "The cargo shifted"
  :short    => "She sailed short"
  :capsized => "She capsized"
  :swamped  => "Sunk at the quay"
}

live roll = "She rolled {(harbor.voyage.crossing?.worst_lean else 0.0).to_fixed(0)}°"

fn story(verdict: Verdict) -> Text {
  match verdict {
    :held => "{@roll}, and came through safely."
    :shifted => "{@roll}, and the loose grain ran. Full holds and level piles move least."
    :short => "{@roll} and came through, but without the full order."
    :capsized => "The swell rolled her over. Grain runs furthest in a wide, slack hold. Strap it if there's time, or else keep it empty."
    :swamped if harbor.gang.chores.any(chore => chore.work == :strap) =>
      "The harbor poured in at a hatch, which straps can't prevent. Load both sides in turn."
    :swamped => "The harbor poured in at an open hatch. Load both sides in turn."
  }
}

pub view Report(verdict: Verdict) {
  live has_next = verdict is :held | :shifted and harbor.job_number + 1 < fleet.jobs.size

  <section class="report light" aria-label="Result">
    <h2>{headline(verdict)}</h2>
    <p>{story(verdict)}</p>
    <ul>
      for goal in Goal.all {
        is_earned = score.is_earned(goal, harbor.voyage)
        <li class.earned={is_earned}>
          <span class="star" role="img" aria-label={if is_earned { "Star" } else { "No star" }}>
            if is_earned { "★" } else { "☆" }
          </span>
          <span class="result">{wording.standing(goal, harbor.voyage)}</span>
        </li>
      }
    </ul>
    if harbor.voyage.crossing is some(crossing) { <Shares shares={crossing.shares}/> }
    if fleet.jobs.all(job => progress.best(job.name) > 0) {
      <p>"The whole fleet has sailed, for {progress.total} stars."</p>
    }
    <div class="row">
      if @has_next {
        <button class="primary" autofocus on.click={harbor.begin(harbor.job_number + 1)}>
          "Next ship"
        </button>
      }
      <button autofocus={not @has_next} on.click={harbor.start_over()}>"Load her again"</button>
    </div>
  </section>
}

view Shares(shares: [Int]) {
  <div class="shares">
    <small>"Shifted"</small>
    <dl>
      for hold, share in shares key hold {
        <div><dt>"Hold {hold + 1}"</dt><dd>{share}</dd></div>
      }
    </dl>
  </div>
}
