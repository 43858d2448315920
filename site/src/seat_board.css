.board { display: grid; grid-template-columns: min(25rem, 45%) minmax(0, 1fr); gap: 1.5rem 2.5rem; align-items: center; padding: 1.5rem }
.board > .stack { --gap: 1.4rem; overflow-wrap: anywhere }
.heading { flex-wrap: nowrap; align-items: start }
.heading h2 { font-size: 1.25rem }
nav { --gap: .4rem; flex: none }

.group { display: grid; gap: .5rem }
.group h3 { margin: 0 }
ul { display: flex; flex-wrap: wrap; gap: .4rem; margin: 0; padding: 0; list-style: none }
li { margin: 0; padding: .35rem .75rem; border-radius: var(--radius); background: color-mix(in srgb, var(--group) 13%, transparent); font-weight: 550 }

.own-lab { display: flex; gap: .6rem; align-items: center; padding-top: 1rem; border-top: 1px solid var(--border); max-width: none }

@media (width < 64rem) {
  .board { grid-template-columns: minmax(0, 1fr); padding: 1rem }
}
