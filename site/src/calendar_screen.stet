// A year of seats, with a table for each group.
import icons { Icon }
import time { YearMonth }
import ../../src/calendar
import ./layout { NoPlanYet, Shell }
import ./seat_tables { SeatTables }
import ./words

view CalendarScreen(from: YearMonth? = none) at "/calendar" in Shell {
  live year = await Server.calendar.year(from)

  <title>"Calendar"</title>
  <header>
    <hgroup>
      <h1>"Calendar"</h1>
      if @year?.months.first() is some(first) and @year?.months.last() is some(last) {
        <p>
          "Who holds the seats from {words.month_and_year(first)} to {words.month_and_year(last)}"
        </p>
      }
    </hgroup>
    if @year is some(year) {
      <nav class="row" aria-label="Other months">
        if year.earlier is some(month) {
          <a class="button" href="/calendar?from={month}">
            <Icon name={icons.chevron_left}/>"Earlier"
          </a>
        }
        if from is not none { <a class="button" href="/calendar">"This month"</a> }
        if year.later is some(month) {
          <a class="button" href="/calendar?from={month}">
            "Later"<Icon name={icons.chevron_right}/>
          </a>
        }
      </nav>
    }
  </header>
  if @year is some(year) {
    <SeatTables calendar={year}/>
    <p class="muted">
      "Each group is a queue. On the first of the month, the labs at the front take the seats, and then go to the back. Months to come can change if the manager publishes a new plan."
    </p>
  } else {
    <NoPlanYet/>
  }
}
