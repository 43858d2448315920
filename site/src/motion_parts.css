.tally { --height: .6rem; display: flex; align-items: center; gap: 2px; width: 7.5rem; flex: none }
.tally.large { --height: 1.1rem; gap: 4px; width: 100% }
.block { flex: 1; height: var(--height); border-radius: 3px; print-color-adjust: exact }
.yes { background: var(--success-mark) }
.no { background: var(--destructive-fill) }
.abstain { background: var(--input) }
.silent { background: var(--accent) }
.line { width: 2px; height: calc(var(--height) + .5rem); border-radius: 1px; background: var(--foreground) }
