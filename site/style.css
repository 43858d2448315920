@import "stet/look";

/* The build works out the page's colors from this one. */
@palette { color: #3b4cca; gray: cool }

.hinted { display: grid; gap: .3rem }
.hinted > * { margin: 0 }
.short-form { max-width: 34rem }
.dialog-form { width: min(30rem, 100%) }

.welcome { display: grid; justify-items: center; gap: .5rem; margin-block: 8vh 2rem; text-align: center }
.welcome > * { margin: 0 }
.welcome > svg { width: 3.5rem; height: 3.5rem; padding: .75rem; border-radius: 50%; background: var(--primary); color: var(--primary-foreground); box-shadow: 0 0 0 .5rem var(--selected); margin-bottom: .75rem }
.sign-in { width: 100%; max-width: 24rem; margin-inline: auto }
.sign-in button { width: 100% }
.sign-in a { justify-self: center }
.signed-out { visibility: hidden }
.sign-in-again { width: 26rem; border: 0; background: none; box-shadow: none }
.sign-in-again[open] { display: grid; gap: 1rem }
.sign-in-again > .row { order: -1 }
.sign-in-again::backdrop { background: var(--background) }
fieldset[name=code] { display: contents }

/* A title or a name may be one long word. */
hgroup, .two-lines, dialog :is(h2, p) { overflow-wrap: anywhere }

/* A name with a detail under it, as in a table's first column. */
.two-lines { display: grid; min-width: 0; line-height: 1.3 }
.two-lines strong { font-weight: 600 }
.two-lines small { color: var(--muted-foreground) }

/* A list would cut these details short. */
.list.whole small { white-space: normal; overflow-wrap: anywhere }

.brand { white-space: nowrap }
.me { flex-wrap: nowrap }
.me > :first-child { flex: none }
.me a { color: inherit; text-decoration: none }
.me .two-lines > * { overflow: hidden; text-overflow: ellipsis; white-space: nowrap }

/* Each group keeps its color on every screen. */
.heavy-users { --group: light-dark(#3b4cca, #93a1ff) }
.light-users { --group: light-dark(#0b7f78, #45cfc2) }

.group-name { display: flex; align-items: center; gap: .5em }
.group-name::before { content: ""; width: .65em; height: .65em; border-radius: 50%; background: var(--group) }
.mine { font-weight: 650 }
.mine::after { content: "You"; display: inline-block; margin-inline-start: .5em; padding: .1em .5em; border-radius: 1em; font-size: .75em; background: var(--warning-soft); color: var(--warning) }

/* A main column with a narrow one beside it, which goes underneath when there's no room. */
.with-aside { display: grid; grid-template-columns: minmax(0, 1fr) 21rem; gap: 1.5rem; align-items: start }
.with-aside > form { max-width: none }
@media (width < 64rem) { .with-aside { grid-template-columns: minmax(0, 1fr) } }

/* Text that someone has typed keeps its line breaks. */
.written { white-space: pre-wrap; overflow-wrap: anywhere; max-width: none }
textarea.tall { min-height: 12rem }
