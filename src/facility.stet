// The facility's settings, and what day it is there.
import time
import tzdata
import zone

pub type FacilityName = Text
  where not it.is_blank() and it.char_count() <= 60, "Enter a name of up to 60 characters."

pub type VotingDays = Int where 1 <= it <= 90, "Choose from 1 to 90 days."

pub data Facility { name: FacilityName, time_zone: Text, voting_days: VotingDays }

pub const defaults = Facility { name: "MRI Facility", time_zone: "UTC", voting_days: 14 }

fn Facility.zone(self) -> zone.Zone {
  tzdata.load(@time_zone) else panic("an unknown zone is never saved")
}

pub fn Facility.today(self, now: Moment) -> time.Date { @zone().to_local(now).date }

pub fn Facility.this_month(self, now: Moment) -> time.YearMonth { @today(now).year_month() }

// Returns the last day to vote on a motion that opens now.
pub fn Facility.last_day_to_vote(self, now: Moment) -> time.Date {
  claim time.days_between(@today(now), result) == @voting_days

  @today(now).plus_days(@voting_days) else panic("the calendar has run out")
}

pub fn Facility.end_of(self, day: time.Date) -> Moment {
  // It's the first moment at which the facility's date is later than that day.
  claim if 0 < day.year < 9998 {
    @today(result) > day and every earlier: Moment {
      if earlier < result { @today(earlier) <= day }
    }
  }

  @zone().start_of_day(day.plus_days(1) else panic("the calendar has run out"))
}

// When voting closes, as people are told it. `time` is none if that's at the end of the day.
pub data Deadline { day: time.Date, time: time.TimeOfDay? = none }

// Whether someone who goes by the facility's clocks would take the deadline for that moment.
pub spec fn Facility.reads_as(self, deadline: Deadline, moment: Moment) -> Bool {
  if deadline.time is some(on_clock) {
    @zone().to_local(moment) == zone.LocalTime { date: deadline.day, time: on_clock }
  } else {
    @end_of(deadline.day) == moment
  }
}

// It's the end of a day, unless the time zone has been changed since the motion opened.
pub fn Facility.deadline(self, closes_at: Moment) -> Deadline {
  claim @reads_as(result, closes_at)

  last_day = @today(closes_at - 1ms)
  if @end_of(last_day) == closes_at { return Deadline { day: last_day } }
  on_clock = @zone().to_local(closes_at)
  Deadline { day: on_clock.date, time: on_clock.time }
}
