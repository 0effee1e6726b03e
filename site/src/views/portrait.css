.portrait { display: block; width: 100%; overflow: visible }
.wire { fill: none; stroke: #8b7444; stroke-width: 1.5 }
.drop-shadow { opacity: 0.3 }
.lacquer { fill: #1c130c }
.profile { fill: var(--ink) }
