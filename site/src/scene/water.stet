// The sea is drawn behind the quay, and again as a tint over it and the spilled grain. The ship is
// drawn over both, so that her holds look dry.
import ../rules/sea { Sea }
import ../rules/vector { Vector, at }
import ./paths

const samples = 48

fn surface(sea: Sea) -> List<Vector> {
  List.filled_by(samples + 1, i => {
    x = paths.point_at(F64(i) / F64(samples), 0.0).x
    at(x, sea.height_at(x))
  })
}

fn body(sea: Sea) -> Text {
  paths.polygon(surface(sea) + [paths.point_at(1.0, 1.1), paths.point_at(0.0, 1.1)])
}

pub view Behind(sea: Sea) {
  <linearGradient id="depths" x1="0" y1="0" x2="0" y2="1">
    <stop class="shallow" offset="0"/>
    <stop class="deep" offset="1"/>
  </linearGradient>
  <path class="distant" transform="translate(0 -27)" d={body(sea)}/>
  <path class="glints" transform="translate(0 -18)" d={paths.line(surface(sea))}/>
  <path class="glints near" transform="translate(0 -8)" d={paths.line(surface(sea))}/>
  <path fill="url(#depths)" d={body(sea)}/>
}

pub view Surface(sea: Sea) {
  <path class="tint" d={body(sea)}/>
  <path class="waterline" d={paths.line(surface(sea))}/>
}
