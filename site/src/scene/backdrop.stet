// The sky and the far shore. Their colors come from the weather, in weather.css.
import ./paths

pub view Sky() {
  <linearGradient id="sky" x1="0" y1="0" x2="0" y2="1">
    <stop class="zenith" offset="0"/>
    <stop class="horizon" offset="0.7"/>
  </linearGradient>
  <rect x={paths.left} y={paths.top} width={paths.width} height={paths.height} fill="url(#sky)"/>
  <g class="stars">
    for i in 1..60 {
      <circle cx={i * i * 173 % 1080 - 630} cy={i * 97 % 330 - 445} r={0.6 + F64(i % 3) * 0.4}/>
    }
  </g>
  <g class="sun">
    <circle r="92" opacity="0.1"/>
    <circle r="58" opacity="0.18"/>
    <circle r="32"/>
  </g>
  <g class="clouds">
    for (x, y, size) in [(-380, -360, 1.1), (-40, -310, 0.7), (190, -390, 0.9), (330, -200, 0.55)]
        key x {
      <path
        transform="translate({x} {y}) scale({size})"
        d="M-80 0a16 16 0 0 1 18-22a27 27 0 0 1 44-16a33 33 0 0 1 60 8a22 22 0 0 1 32 12a9 9 0 0 1 4 18z"
      />
    }
  </g>
  <path
    class="gulls"
    d="M300-290q7-8 13 0q7-8 14-1M340-312q5-6 10 0q5-6 11-1M352-278q4-5 8 0q4-5 9-1"
  />
}

pub view FarShore() {
  <path class="hills far" d="M-700-26v-70q130-50 250-6t210 4q90-14 210 72z"/>
  <path class="hills far" d="M250-26q80-44 150-40t120-22q60 10 110 62z"/>
  <path
    class="hills"
    d="M-700-26v-26h290v-12l14-10 14 10v8h16v-20h8l6-30 6 30v22h20v-8l12-9 12 9v14h26v-9h22v14q40 2 70 17z"
  />
  <path class="hills" d="M330-26l18-12h36l5-56h-4v-4h4v-12l8-8 8 8v12h4v4h-4l5 56h110l20 12z"/>
  <circle class="beacon" cx="397" cy="-104" r="4"/>
}
