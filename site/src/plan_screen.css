.plan { max-width: none }
.plan > .list { padding-block: .25rem }
.preview { --gap: 1.5rem }
.seats { position: sticky; top: 1rem }
.group { --gap: .5rem; border-inline-start: 3px solid var(--group) }

.usage { display: flex; flex: none; padding: 2px; border-radius: var(--radius); background: var(--secondary) }
.usage label { position: relative; display: block; padding: .3rem .75rem; border-radius: calc(var(--radius) - 2px); color: var(--muted-foreground); font-size: .875rem; cursor: pointer }
.usage input { position: absolute; inset: 0; width: 100%; height: 100%; margin: 0; opacity: 0; cursor: inherit }
.usage label:has(:checked) { background: var(--group, var(--muted-foreground)); color: var(--background) }
.usage label:has(:focus-visible) { outline: 2px solid var(--ring); outline-offset: 2px }
