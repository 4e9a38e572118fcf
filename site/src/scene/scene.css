.scene { display: block; width: 100%; user-select: none }
.husks { stroke-width: 1.8; stroke-linecap: round }
.aimable { cursor: crosshair; touch-action: none }
.spray { opacity: 0.75 }
