.seat-table + .seat-table { padding-top: 1rem }
.seat-table :global(table) { table-layout: fixed; min-width: 47rem }
.seat-table :global(thead th:first-child) { width: 10.5rem }
.seat-table :global(thead th:last-child) { width: 3.5rem }
.seat-table :global(thead th:not(:first-child, :last-child)) { padding-inline: 0; text-align: center }
.seat-table :global(td.month) { padding: 4px 2px }
.seat-table :global(td.this-month) { background: color-mix(in srgb, var(--group) 9%, transparent) }

.mark { display: grid; place-items: center; height: 1.75rem; border-radius: 6px; print-color-adjust: exact }
.seated { background: var(--group); color: var(--background) }
.waiting::before { content: ""; width: 4px; height: 4px; border-radius: 50%; background: var(--input) }
.absent { background: repeating-linear-gradient(135deg, var(--border) 0 1px, transparent 1px 6px) }

@media (width < 40rem) {
  .seat-table :global(thead th:first-child) { width: 8.5rem }
}
