// The facility's settings, and what day it is there.
import time
import tzdata
import zone

pub type FacilityName = Text
  where not it.is_blank() and it.char_count() <= 60, "Enter a name of up to 60 characters."

pub type VotingDays = Int where 1 <= it <= 90, "Choose from 1 to 90 days."

pub data Facility { name: FacilityName, time_zone: Text, voting_days: VotingDays }

pub const defaults = Facility { name: "MRI Facility", time_zone: "UTC", voting_days: 14 }

fn Facility.zone(self) -> zone.Zone {
  tzdata.load(@time_zone) else panic("an unknown zone is never saved")
}

pub fn Facility.today(self, now: Moment) -> time.Date { @zone().to_local(now).date }

pub fn Facility.this_month(self, now: Moment) -> time.YearMonth { @today(now).year_month() }
