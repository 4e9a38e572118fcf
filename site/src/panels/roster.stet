// The list of ships to choose from.
import widgets/dialog
import ../harbor
import ../progress
import ../rules/bests { max_stars }
import ../rules/fleet
import ../rules/job { Job }
import ../rules/pose { Pose }
import ../scene/paths
import ../scene/vessel

pub view Roster(on.close) {
  <dialog.Dialog class="roster" aria-label="The fleet" on.close={on.close()}>
    <h2>"The fleet"</h2>
    <div class="ships">
      for number, job in fleet.jobs key number {
        <button
          class="plain"
          aria-label="{job.name}, {progress.best(job.name).with_noun("star", "stars")}"
          aria-current={number == harbor.job_number}
          on.click={
            on.close()
            harbor.begin(number)
          }
        >
          <Portrait job={job}/>
          <b>{job.name}</b>
          <span class="stars">
            {"★".repeat(progress.best(job.name)) + "☆".repeat(max_stars - progress.best(job.name))}
          </span>
        </button>
      }
    </div>
    <footer><button on.click={on.close()}>"Close"</button></footer>
  </dialog.Dialog>
}

view Portrait(job: Job) {
  <svg class="portrait {job.weather.name}" viewBox="-350 -310 700 440" aria-hidden="true">
    <rect class="sea" x="-350" width="700" height="140"/>
    <g transform={paths.aboard(Pose.resting(job.ship, job.ship.empty))}>
      <vessel.Bridge ship={job.ship} name=""/>
      <vessel.Hull ship={job.ship}/>
    </g>
  </svg>
}
