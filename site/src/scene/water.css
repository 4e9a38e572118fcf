.shallow { stop-color: var(--sea) }
.deep { stop-color: color-mix(in oklab, var(--sea) 35%, #06121f) }
.distant { fill: color-mix(in oklab, var(--sea) 62%, var(--horizon)) }
.tint { fill: var(--sea); opacity: 0.14 }
.waterline { fill: none; stroke: #eafcff; stroke-width: 1.5; opacity: 0.85 }

.glints {
  fill: none;
  stroke: var(--horizon);
  stroke-width: 1.5;
  stroke-linecap: round;
  stroke-dasharray: 22 50 8 70;
  opacity: 0.7;
}

.glints.near { stroke-dasharray: 12 34 36 68 }

@media (prefers-reduced-motion: no-preference) {
  .glints { animation: glide 14s linear infinite }
  .glints.near { animation-duration: 9s }
}

@keyframes glide { to { stroke-dashoffset: 150 } }
