.gate { fill: none; stroke: #7a5620; stroke-width: 1.5; opacity: 0.45 }
.ghost-pose { opacity: 0.4 }
.dot { fill: var(--paper); stroke: #5c4318 }
.miss .dot { fill: #ff7a5c }
.crossing { fill: #7a5620 }

/* A finger scrolls from anywhere but here. Chromium ignores touch-action on a group that's inline. */
.handle { display: block; cursor: move; touch-action: none }
.knob { fill: var(--brass); stroke: #5c4318; stroke-width: 2; transition: scale 0.15s }
.handle:hover .knob { scale: 1.2 }
.arrows { fill: #3d2a0c }
text { fill: #4a3410; font-size: 20px; font-style: italic; text-anchor: middle }

/* The knob mustn't hide the pose that it's often right in front of. */
.cutters-pose ~ .handle:not(:hover) { opacity: 0.5 }
