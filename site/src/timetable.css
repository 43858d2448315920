.timetable { display: flex; flex-wrap: wrap; gap: .35rem 2rem; margin: 0 }
dt { color: var(--muted-foreground); font-size: .8125rem; font-weight: 400 }
dd { margin: 0; font-weight: 600 }

@media (width < 40rem) {
  .timetable > div { display: flex; justify-content: space-between; align-items: baseline; gap: 1rem; width: 100% }
}
