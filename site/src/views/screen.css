.glare { fill: #fffdf6; opacity: 0; transition: opacity 0.6s }
.glare.flashing { opacity: 1; transition: none }
.shadow { fill: var(--ink); opacity: 0.3 }
.shadow.frozen { opacity: 1 }
.hole { fill: #1a322e }

/* One line or the other stands out, whatever color is behind them. */
.edge { fill: none; stroke-linejoin: round }
.dark-line { stroke: var(--ink); stroke-width: 4.8 }
.bright-line { stroke: #fff6d8; stroke-width: 1.9 }
