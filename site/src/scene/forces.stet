// The two forces that move a ship. It turns until their arrows are in line.
import ../rules/voyage { Voyage }
import ./paths

pub view Forces(voyage: Voyage) {
  live center = voyage.pose.to_world(voyage.weight().center)
  live lift = voyage.sea().buoyancy(voyage.pose.outline(voyage.job.ship))

  if @lift is some(lift) {
    <g class="force lift" transform={paths.moved_to(lift.center)}>
      <path d="M0 0l9 15h-6v32h-6v-32h-6z"/>
      <text x="9" y="40">"Buoyancy"</text>
    </g>
  }
  <g class="force weight" transform={paths.moved_to(@center)}>
    <path d="M0 0l9-15h-6v-32h-6v32h-6z"/>
    <text x="9" y="-28">"Weight"</text>
  </g>
}
