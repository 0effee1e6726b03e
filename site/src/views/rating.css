.stars, .stars span { display: inline-flex; gap: 0.1em; color: #7d6b52 }
.stars .won { color: var(--brass) }
.won :global(svg) { fill: currentColor }
