.bridge { fill: var(--steel, var(--hills)); opacity: 0.28 }
.bridge .window { fill: var(--window, var(--haze)) }
.bridge .rigging { fill: none; stroke: var(--hills) }
.bridge .pennant { fill: #d9593d }

.ship-name {
  fill: var(--lettering, color-mix(in oklab, var(--hills) 45%, black));
  font: 700 13px var(--font-heading);
  letter-spacing: 2px;
  text-anchor: middle;
  text-transform: uppercase;
}

.topsides { fill: var(--paint, #24566b); stroke: #101c26; stroke-width: 3; stroke-linejoin: round }
.bottom { fill: #b0402e }
.deck { fill: #e7dcc3 }
.space { fill: #2a211f }
.coaming { fill: #fff6df; stroke: #101c26 }
.cover { fill: #5d7a5a; stroke: #101c26 }
/* No sea is pink in any weather, and nor is grain. */
.tarpaulin { fill: #b8508f; stroke: #f3cfe3; stroke-width: 1.5; stroke-linejoin: round }
.strap { fill: none; stroke: #7a2f16; stroke-width: 4; stroke-linecap: square }
.stow-line { fill: none; stroke: white; stroke-width: 2; stroke-dasharray: 5 4 }
.hold-number { fill: #fff6df; font: 700 15px var(--font-sans); text-anchor: middle }

.fitting { fill: #f4ecd8; stroke: #101c26; stroke-width: 1.5 }
.fitting.funnel, .fitting.mast { fill: #c9502f }
.fitting .cap { fill: #22303b }
.fitting .pane { fill: #ffd98a }
.fitting .band { fill: #f4ecd8 }

.load-mark { fill: #101c26; stroke: white; stroke-width: 2.5 }
.load-mark.underwater { fill: #d81e0e; stroke: #ffd2c9 }

.load-mark text {
  fill: white;
  stroke: #101c26b0;
  stroke-width: 3.5;
  stroke-linejoin: round;
  paint-order: stroke;
  font: 700 14px var(--font-sans);
}

/* small_windows.css shows this in place of the one line, where the picture is small. */
.two-lines { display: none }
