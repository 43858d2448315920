.wording { font-size: 1.0625rem; line-height: 1.6 }
.choice { display: inline-flex; flex: none; align-items: center; gap: .3rem; font-weight: 600 }
.choice.muted { font-weight: 400 }
