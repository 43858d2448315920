.magnet { width: 100%; max-width: 25rem; margin-inline: auto; print-color-adjust: exact }
.housing { fill: var(--muted); stroke: var(--border); stroke-width: 2 }
.bore { fill: light-dark(#141a33, #05070f) }

text { text-anchor: middle; dominant-baseline: central }
.month { fill: #fff; font-size: 27px; font-weight: 650 }
.year { fill: #aab2d8; font-size: 16px }

.segment circle { fill: none; stroke: color-mix(in srgb, var(--group) 13%, var(--card)); stroke-width: 43 }
.segment text { fill: var(--muted-foreground); font-size: 13px }
.seated circle { stroke: var(--group) }
.seated text { fill: var(--background); font-weight: 600 }
.own text { font-weight: 700; text-decoration: underline }

@media (prefers-reduced-motion: no-preference) {
  .segment > * { transition: stroke .4s, fill .4s }
}
