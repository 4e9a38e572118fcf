.force { stroke: #101c26; stroke-width: 4; stroke-linejoin: round; paint-order: stroke }
.force text { font: 700 15px var(--font-sans) }
.lift { fill: #8fe3ff }
.weight { fill: white }
