.portrait { display: block; width: 100%; overflow: visible }
.wire { fill: none; stroke: #8b7444; stroke-width: 1.5 }
.drop-shadow { opacity: 0.3 }
.lacquer { fill: #1c130c }
.profile { fill: var(--ink) }
.plaque { fill: #d6ac55; stroke: #6f4c17; stroke-width: 2 }
text { fill: var(--ink); text-anchor: middle }
.caption { font-size: 19px; font-style: italic }

.carried {
  translate: calc(var(--away) * var(--screen-x) * 1px) calc(var(--away) * var(--screen-y) * 1px);
  scale: calc(1 + var(--away) * (var(--screen-scale) - 1));
}

.cutout { fill: var(--red-paper); stroke: #ff8d70; stroke-width: 0.8; stroke-linejoin: round }

.seal { fill: #a32c20 }
.seal .face { stroke: #0005; stroke-width: 1.5 }
.seal text { fill: #fff4e0; font-size: 23px; font-weight: 700 }
.seal.earned { fill: #f0c55c }
.seal.earned text { fill: var(--ink) }

@media (prefers-reduced-motion: no-preference) {
  .seal { animation: stamp 0.25s ease-in }
}

@keyframes stamp { from { scale: 2; opacity: 0 } }
