ol { display: grid; gap: 1.25rem; margin: 0; padding: 0; list-style: none }
li { display: flex; gap: .75rem; align-items: start; margin: 0 }
li > div { display: grid; flex: 1; gap: .2rem; min-width: 0 }
li p { margin: 0 }
.byline { display: flex; flex-wrap: wrap; gap: 0 .6rem; align-items: baseline }
.byline > :global(.muted) { font-size: .8125rem }
form { max-width: none; gap: .5rem }
form > button { justify-self: end }
