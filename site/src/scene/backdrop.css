.zenith { stop-color: var(--zenith) }
.horizon { stop-color: var(--horizon) }
.stars { fill: white; opacity: var(--stars, 0) }
.sun { fill: var(--sun); translate: var(--sun-position) }
.clouds { fill: var(--cloud) }
.gulls { fill: none; stroke: var(--hills); stroke-width: 2; stroke-linecap: round }
.hills { fill: var(--hills) }
.hills.far { opacity: 0.45 }
.beacon { fill: #fff2b8; stroke: #fff2b855; stroke-width: 9 }

@media (prefers-reduced-motion: no-preference) {
  .clouds { animation: drift 50s ease-in-out infinite alternate }
  .gulls { animation: drift 17s ease-in-out infinite alternate-reverse }
  .beacon { animation: flash 4s ease-in-out infinite }
}

@keyframes drift { to { translate: 70px 0 } }
@keyframes flash { 50% { opacity: 0.15 } }
