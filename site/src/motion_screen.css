.wording { font-size: 1.0625rem; line-height: 1.6 }
.record { --gap: 2rem }
.record > * { --gap: initial }
.verdict { overflow-wrap: anywhere }
.choice { display: inline-flex; flex: none; align-items: center; gap: .3rem; font-weight: 600 }
.choice.muted { font-weight: 400 }

/* The vote runs down beside both the wording and the comments. */
@media (width >= 64rem) {
  .motion { grid-template-rows: auto 1fr }
  .motion > aside { grid-row: span 2 }
}
