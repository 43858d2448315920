// Phrases that several screens use.
import locale
import time { YearMonth }
import ../../src/calendar { Sharing }
import ../../src/facility { Deadline, Start }
import ../../src/schedule { Group }
import ../../src/versions { Credit }

pub fn month_name(month: YearMonth) -> Text { locale.date(month.first_day(), :month) }

pub fn month_and_year(month: YearMonth) -> Text { locale.date(month.first_day(), :month_and_year) }

// Gives "April 1".
pub fn first_of(month: YearMonth) -> Text { "{month_name(month)} 1" }

// Gives "at the end of Mar 22", or "at 5:00 AM on Mar 23".
pub fn describe_deadline(deadline: Deadline) -> Text {
  day = locale.date(deadline.day, :month_and_day)
  on_clock = deadline.time else return "at the end of {day}"
  "at {locale.time(on_clock)} on {day}"
}

// Gives "Mar 22" for the end of that day, or "at 5:00 AM on Mar 23".
pub fn brief_deadline(deadline: Deadline) -> Text {
  if deadline.time is none {
    locale.date(deadline.day, :month_and_day)
  } else {
    describe_deadline(deadline)
  }
}

// Gives "as Mar 9 begins", or "at 5:00 AM on Mar 9".
pub fn describe_start(start: Start) -> Text {
  day = locale.date(start.day, :month_and_day)
  on_clock = start.time else return "as {day} begins"
  "at {locale.time(on_clock)} on {day}"
}

// Gives "Written by Joan for Whitfield on March 2, 2027."
pub fn describe_credit(verb: Str, credit: Credit) -> Text {
  "{verb} by {credit.person} for {credit.lab} on {locale.date(credit.day, :long)}."
}

pub fn percent(part: Int, whole: Int) -> Text { locale.percent(F64(part) / F64(whole)) }

pub table group_name(group: Group) -> Str {
  :heavy => "Heavy users"
  :light => "Light users"
}

// Gives "5 labs share 2 seats, so each sits 2 months in every 5."
pub fn describe_sharing(sharing: Sharing) -> Text {
  if sharing.labs == 0 { return "No labs are in this group." }
  if sharing.labs == 1 { return "One lab holds the only seat." }
  opening = "{sharing.labs} labs share {sharing.seats.with_noun("seat", "seats")}"
  if sharing.months == 1 { return "{opening}, so each is always seated." }
  "{opening}, so each sits {sharing.turns.with_noun("month", "months")} in every {sharing.months}."
}
