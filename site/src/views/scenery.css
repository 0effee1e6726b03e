.cord { fill: none; stroke: #8b7444; stroke-width: 1.5 }
.drop-shadow { fill: #000; opacity: 0.25 }
.sheet { fill: #5b5744 }
.roller { fill: #4a2e19 }
.brass { fill: #cf9f42 }
.dark-brass { fill: #85602a }
.casing { fill: #2b1d11 }
.flame { fill: #ffb84d }
.rays { fill: #ffe9b0; opacity: 0.16 }
.halo { opacity: 0.55 }
.flashing .flame { fill: #fff }
.flashing .halo { opacity: 1 }

.cushion { fill: #7d2a2a; stroke: #2b1010; stroke-width: 1 }
.cushion.plum { fill: #5d2238 }
.piping { fill: none; stroke: #e2b657; opacity: 0.4 }

.hand { translate: 0 -62px; transform-origin: -200px 165px; transition: rotate 0.35s ease-out }
.hand.flung { rotate: -9deg }
.sleeve { fill: #10151d }
.glove { fill: #ece3d0; stroke: #8f8570; stroke-linejoin: round }
.stitch { fill: none; stroke: #b3a890 }
