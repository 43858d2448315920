.tasks { padding: .25rem 1.25rem; border-radius: var(--radius); background: var(--warning-soft); list-style: none }
.tasks:not(:has(li)) { display: none }
li { display: flex; gap: .75rem; align-items: center; margin: 0; padding-block: .6rem }
li > :global(svg) { flex: none; color: var(--warning) }
li > span { overflow-wrap: anywhere }
li > a { flex: none; margin-inline-start: auto }
