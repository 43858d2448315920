// Phrases that several screens use.
import locale
import time { YearMonth }
import ../../src/calendar { Terms }
import ../../src/schedule { Group }

pub fn month_name(month: YearMonth) -> Text { locale.date(month.first_day(), :month) }

pub fn month_and_year(month: YearMonth) -> Text { locale.date(month.first_day(), :month_and_year) }

// Gives "April 1".
pub fn first_of(month: YearMonth) -> Text { "{month_name(month)} 1" }

pub fn percent(part: Int, whole: Int) -> Text { locale.percent(F64(part) / F64(whole)) }

pub table group_name(group: Group) -> Str {
  :heavy => "Heavy users"
  :light => "Light users"
}

// Gives "5 labs share 2 seats, so each sits 2 months in every 5."
pub fn describe_terms(terms: Terms) -> Text {
  if terms.labs == 0 { return "No labs are in this group." }
  if terms.labs == 1 { return "One lab holds the only seat." }
  sharing = "{terms.labs} labs share {terms.seats.with_noun("seat", "seats")}"
  if terms.months == 1 { return "{sharing}, so each is always seated." }
  "{sharing}, so each sits {terms.turns.with_noun("month", "months")} in every {terms.months}."
}
