li { margin-block: 0.5rem }
strong { color: var(--brass) }
.keys :global(kbd) { color: var(--brass); font-size: 1rem }
