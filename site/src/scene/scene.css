.scene { display: block; width: 100%; user-select: none }
.husks { stroke-width: 1.8; stroke-linecap: round }
