// The quay, with its silo and the tower that carries the spout.
import ../panels/wording
import ../rules/spout
import ../rules/vector { Vector, at }
import ./paths

const gauge_height = 170.0
const bollard = at(-13.3, 2.1)

// `fullness` is the share of the grain that's still in the silo.
pub view Quay(fullness: F64, lean_limit: F64) {
  <Tower/>
  <Silo fullness={fullness}/>
  <rect class="wall" x="-640" y="-48" width="250" height="220"/>
  <rect fill="url(#stones)" x="-640" y="-48" width="250" height="220"/>
  <rect class="weed" x="-640" y="-4" width="250" height="180"/>
  <rect class="coping" x="-640" y="-56" width="256" height="10" rx="2"/>
  <rect class="iron" x="-391" y="-38" width="9" height="52" rx="4"/>
  <path class="iron" d="M-404-56v-10h-3v-5h16v5h-3v10z"/>
  <g class="notice" transform="translate(-556 -80)">
    <rect x="-50" y="-22" width="100" height="42" rx="3"/>
    <text y="-7">"LEAN LIMIT"</text>
    <text class="posted" y="13">"{lean_limit.to_fixed(1)}°"</text>
  </g>
}

view Silo(fullness: F64) {
  live level = (gauge_height * fullness).round()

  <rect class="silo" x="-618" y="-310" width="124" height="256"/>
  <rect class="shade" x="-618" y="-310" width="26" height="256"/>
  for ring in 1..6 {
    <rect class="shade" x="-618" y={-310 + ring * 42} width="124" height="2"/>
  }
  <path class="roof" d="M-625-308l57-44v-9h24v9l57 44z"/>
  <rect class="iron" x="-574" y="-292" width="36" height={gauge_height + 8.0} rx="4"/>
  <rect
    class="silo-level"
    fill="url(#wheat)"
    x="-570"
    y={-118.0 - @level}
    width="28"
    height={@level}
  />
}

view Tower() {
  <g transform={paths.moved_to(spout.pivot)}>
    <path class="pipe" d="M-62 58h16l46-58"/>
    <path
      class="girders"
      d="M-9 8l-16 176M9 8l16 176M-12 40h24l-27 36h30l-33 36h36l-40 36h44l-47 36"
    />
  </g>
}

pub view Mooring(cleat: Vector) {
  live sag = (bollard + cleat) / 2.0 - at(0.0, 1.2)

  <path class="rope" d="M{paths.xy(bollard)}Q{paths.xy(@sag)} {paths.xy(cleat)}"/>
}

// The sock hangs straight down in a calm, and stands out downwind as the wind rises.
pub view Windsock(knots: Int) {
  <g transform="translate(-556 -412)">
    <path class="girders" d="M0-3v54"/>
    <g class="sock" style.rotate="{(-knots * 10).clamp(-88, 88)}deg">
      <path fill="#e2552f" d="M-8 2h16l-4 44h-8z"/>
      <path fill="#fffaf0" d="M-7.2 11h14.4l-.8 9h-12.8zM-5.6 29h11.2l-.8 9h-9.6z"/>
    </g>
    if knots != 0 {
      <text class="wind" y="-14">"Wind {wording.wind(knots)}"</text>
    }
  </g>
}
