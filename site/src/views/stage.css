.stage { display: block; width: 100%; overflow: visible; user-select: none }
.object { pointer-events: none }

/* The flash shines through it, so that its shadow shows. */
.object.caught { opacity: 0.75 }
.flash { opacity: 0; pointer-events: none }

@media (prefers-reduced-motion: no-preference) {
  .flash { animation: flash var(--flash-time) ease-out }
  .object.held { animation: fetched 0.4s }
}

@keyframes flash { from { opacity: 0.85 } }
@keyframes fetched { from { opacity: 0 } }
