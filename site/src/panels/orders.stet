// The job in hand, and how the loading measures up to its goals.
import icons { Icon }
import ../harbor
import ../rules/score { Goal }
import ./wording

pub view Orders() {
  <section class="panel">
    <h2>{harbor.job.name}</h2>
    <p>{harbor.job.briefing}</p>
    <ul>
      for goal in Goal.all {
        is_met = score.is_met(goal, harbor.voyage)
        <li class="goal" class.met={is_met}>
          <Icon name={if is_met { icons.circle_check } else { icons.circle_dashed }}/>
          <span class="terms">{wording.terms(goal, harbor.job.goals)}</span>
          <small class="standing">{wording.standing(goal, harbor.voyage)}</small>
        </li>
      }
    </ul>
  </section>
}
