.due { border-color: var(--primary); background: var(--selected) }
.choices { display: grid; grid-template-columns: repeat(auto-fit, minmax(6rem, 1fr)); gap: .5rem }
.choices button { min-height: 2.75rem; border: 1px solid var(--input); background: var(--card); font-weight: 600 }
.yes { --tone: var(--success) }
.no { --tone: var(--destructive) }
.abstain { --tone: var(--muted-foreground) }
.choices button:hover { border-color: var(--tone); color: var(--tone) }
.choices button[aria-pressed=true] { border-color: var(--tone); background: var(--tone); color: var(--background) }
