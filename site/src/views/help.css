li { margin-block: 0.5rem }
strong { color: var(--brass) }
