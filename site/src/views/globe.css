.globe { display: block; width: 100%; cursor: grab; user-select: none; touch-action: none }
.cage { fill: none; stroke: #e2b65730 }
.glass { fill: #1a302c; stroke: #a98439; stroke-width: 2 }
.needle { stroke: #e6ebef; stroke-width: 3.5; stroke-linecap: round }
.head { fill: var(--brass); stroke: #3d2a0c; stroke-width: 2 }
.ribbon { fill: none; stroke: #8fe0c8; stroke-width: 2.5; stroke-linecap: round }
.arrowhead { fill: #8fe0c8 }
.far { opacity: 0.45 }
