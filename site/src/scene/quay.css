.wall { fill: color-mix(in oklab, #7d7468 75%, var(--hills)) }
.weed { fill: #0d2f33; opacity: 0.55 }
.coping { fill: color-mix(in oklab, #cfc3ad 75%, var(--hills)) }
.iron { fill: #222c35 }
.silo { fill: color-mix(in oklab, #efe3cb 60%, var(--haze)) }
.shade { fill: #1d2a3a; opacity: 0.13 }
.roof { fill: #b0402e }
.pipe { fill: none; stroke: #5c6f7c; stroke-width: 14; stroke-linejoin: round }
.rope { fill: none; stroke: #6b4f2c; stroke-width: 2.5 }
.girders { fill: none; stroke: var(--steel, #33424e); stroke-width: 3.5; stroke-linejoin: round }

.notice rect { fill: #fffaf0; stroke: #b0402e; stroke-width: 3 }
.notice text { fill: #222c35; font: 700 11px var(--font-sans); text-anchor: middle }
.notice .posted { font-size: 20px }

.sock { transition: rotate 0.8s }
.wind { fill: white; font: 700 18px var(--font-sans); text-anchor: middle }
