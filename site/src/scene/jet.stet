// The spout, the arc that it's aimed along, and the grain that's in the air.
import ../rules/flight { Arc, Grain }
import ../rules/spout
import ./paths

pub view Spout(angle: Int, is_open: Bool) {
  <g class="spout" transform="{paths.moved_to(spout.pivot)} rotate({-angle})">
    <g class.shaking={is_open}>
      <path class="barrel" d="M-24-8H30l16-5v26l-16-5H-24z"/>
      <path class="brass" d="M20-9h5v18h-5zM43-14h5v28h-5zM-27-10h6v20h-6z"/>
    </g>
    <circle class="barrel" r="14"/>
    <circle class="brass" r="6"/>
  </g>
}

pub view Guide(arc: Arc) {
  <g class="guide" class.misses={arc.landing is not :in_hold(_, _)}>
    <path class="dots edge" d={paths.line(arc.points)}/>
    <path class="dots" d={paths.line(arc.points)}/>
    if arc.points.last() is some(end) {
      <circle class="end" r="6" transform={paths.moved_to(end)}/>
    }
    if arc.points.max_by(point => point.y) is some(peak) {
      <g class="handle" transform={paths.moved_to(peak)}>
        <circle r="12"/>
        <path d="M0-9l3 4h-6zM0 9l3-4h-6zM-9 0l4 3v-6zM9 0l-4 3v-6z"/>
      </g>
    }
  </g>
}

// Hundreds of measures can be in the air, so they're all strokes of one path.
pub view Kernels(grains: [Grain]) {
  live strokes = grains.map(stroke).join("")

  <path class="kernels edge" d={@strokes}/>
  <path class="kernels" d={@strokes}/>
}

fn stroke(grain: Grain) -> Text {
  "M{paths.xy(grain.position)}l{paths.xy(grain.velocity * -0.008)}"
}
