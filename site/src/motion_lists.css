:is(.vote-due, .answer-due) { display: flex; flex-wrap: wrap; gap: .75rem 1rem; align-items: center; padding: .85rem 1.25rem; border-color: var(--primary); background: var(--selected) }
:is(.vote-due, .answer-due) > :global(svg) { width: 1.5rem; height: 1.5rem; color: var(--primary-text) }
:is(.vote-due, .answer-due) > div { flex: 1 1 14rem }
:is(.vote-due, .answer-due) .button { border: 1px solid var(--input); background: var(--card) }

.title { color: inherit; font-weight: 600; text-decoration: none }
.title:hover { text-decoration: underline }
