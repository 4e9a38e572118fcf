.barrel { fill: var(--steel, #33424e); stroke: #16202a; stroke-width: 1.5 }
.brass { fill: #e0a93c }

.guide { color: white }
.guide.misses { color: #ff8a70 }
.dots { fill: none; stroke: currentColor; stroke-width: 5; stroke-linecap: round; stroke-dasharray: 0 15 }
.dots.edge { stroke: #16202aaa; stroke-width: 7.5 }
.end { fill: none; stroke: currentColor; stroke-width: 2.5 }
.handle circle { fill: white; stroke: #16202a88; stroke-width: 1.5 }
.handle path { fill: #33424e }

.kernels { stroke: #ffd263; stroke-width: 3.4; stroke-linecap: round }
.kernels.edge { stroke: #a86d14; stroke-width: 5.2 }

@media (prefers-reduced-motion: no-preference) {
  .shaking { animation: recoil 70ms infinite alternate }
}

@keyframes recoil { to { translate: -3px 0 } }
