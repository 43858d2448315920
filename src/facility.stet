// The facility's settings, and what day it is there.
import time
import tzdata
import zone
import ./motion

pub type FacilityName = Text
  where not it.is_blank() and it.char_count() <= 60, "Enter a name of up to 60 characters."

pub type VotingDays = Int where 1 <= it <= 90, "Choose from 1 to 90 days."

pub type DiscussionDays = Int where 0 <= it <= 30, "Choose from 0 to 30 days."

pub data Facility {
  name: FacilityName,
  time_zone: Text,
  voting_days: VotingDays,
  discussion_days: DiscussionDays = 0,
}

pub const defaults = Facility { name: "MRI Facility", time_zone: "UTC", voting_days: 14 }

fn Facility.zone(self) -> zone.Zone {
  tzdata.load(@time_zone) else panic("an unknown zone is never saved")
}

pub fn Facility.today(self, now: Moment) -> time.Date { @zone().to_local(now).date }

pub fn Facility.this_month(self, now: Moment) -> time.YearMonth { @today(now).year_month() }

fn days_after(day: time.Date, days: Int) -> time.Date {
  day.plus_days(days) else panic("the calendar has run out")
}

// Returns the last day of discussion for a motion that opens now, or none if it gets no discussion.
pub fn Facility.last_day_to_discuss(self, now: Moment) -> time.Date? {
  // It gets the period that was set, and one day more only if that would end within 24 hours.
  claim (result is none) == (@discussion_days == 0)
  claim if result is some(day) and @today(now).plus_days(@discussion_days) is some(usual) {
    time.days_between(usual, day) == if @end_of(usual) - 24h < now { 1 } else { 0 }
  }

  if @discussion_days == 0 { return none }
  last_day = days_after(@today(now), @discussion_days)

  // When the clocks go forward, one day can be too short for the first wording to stand.
  if @end_of(last_day) - motion.lock_lead < now { days_after(last_day, 1) } else { last_day }
}

// Returns when voting starts on a motion that opens now, or none if that's at once.
pub fn Facility.start_of_voting(self, now: Moment) -> Moment? {
  @last_day_to_discuss(now).map(day => @end_of(day))
}

// Returns the last day to vote on a motion that opens now.
pub fn Facility.last_day_to_vote(self, now: Moment) -> time.Date {
  claim time.days_between(@last_day_to_discuss(now) else @today(now), result) == @voting_days

  days_after(@last_day_to_discuss(now) else @today(now), @voting_days)
}

pub fn Facility.start_of(self, day: time.Date) -> Moment {
  // It's the first moment at which the facility's date has reached that day.
  claim if 0 < day.year < 9998 {
    @today(result) >= day and every earlier: Moment {
      if earlier < result { @today(earlier) < day }
    }
  }

  @zone().start_of_day(day)
}

pub fn Facility.end_of(self, day: time.Date) -> Moment {
  // It's the first moment at which the facility's date is later than that day.
  claim if 0 < day.year < 9998 {
    @today(result) > day and every earlier: Moment {
      if earlier < result { @today(earlier) <= day }
    }
  }

  @zone().start_of_day(days_after(day, 1))
}

// When the wording locks or voting closes, as people are told it. `time` is none if that's at the
// end of the day.
pub data Deadline { day: time.Date, time: time.TimeOfDay? = none }

// Whether someone who goes by the facility's clocks would take the deadline for that moment.
pub spec fn Facility.reads_as(self, deadline: Deadline, moment: Moment) -> Bool {
  if deadline.time is some(on_clock) {
    @zone().to_local(moment) == zone.LocalTime { date: deadline.day, time: on_clock }
  } else {
    @end_of(deadline.day) == moment
  }
}

// It's the end of a day, unless the time zone has been changed since the motion opened.
pub fn Facility.deadline(self, closes_at: Moment) -> Deadline {
  claim @reads_as(result, closes_at)

  last_day = @today(closes_at - 1ms)
  if @end_of(last_day) == closes_at { return Deadline { day: last_day } }
  on_clock = @zone().to_local(closes_at)
  Deadline { day: on_clock.date, time: on_clock.time }
}

// When voting starts, as people are told it. `time` is none if that's as the day begins.
pub data Start { day: time.Date, time: time.TimeOfDay? = none }

pub spec fn Facility.reads_as_start(self, start: Start, moment: Moment) -> Bool {
  if start.time is some(on_clock) {
    @zone().to_local(moment) == zone.LocalTime { date: start.day, time: on_clock }
  } else {
    @today(moment) == start.day and @today(moment - 1ms) != start.day
  }
}

// How a motion's discussion ends.
pub data Timetable { lock: Deadline, start: Start }

pub fn Facility.timetable(self, starts_at: Moment) -> Timetable {
  claim @reads_as(result.lock, starts_at - 24h) and @reads_as_start(result.start, starts_at)

  on_clock = @zone().to_local(starts_at)
  begins_day = @today(starts_at - 1ms) != on_clock.date
  Timetable {
    lock: @deadline(starts_at - motion.lock_lead),
    start: Start { day: on_clock.date, time: if begins_day { none } else { on_clock.time } },
  }
}
