.cameo { display: block; width: 100%; height: auto }
.mount { fill: var(--paper) }
.black { fill: var(--ink) }
.red { fill: var(--red-paper); opacity: 0.62 }
