fn moment(text: Str) -> Moment { time.parse(text) else panic("that's not a time") }

fn in_zone(time_zone: Str, voting_days: VotingDays) -> Facility {
  Facility { ..defaults, time_zone, voting_days }
}

fn deadline(time_zone: Str, voting_days: VotingDays, opened_at: Str) -> Text {
  facility = in_zone(time_zone, voting_days)
  "{facility.end_of(facility.last_day_to_vote(moment(opened_at)))}"
}

test deadline {
  "UTC", 1, "2028-02-28T23:59:59Z"                => "2028-03-01T00:00:00.000Z"
  "UTC", 90, "2027-12-31T00:00:00Z"               => "2028-03-31T00:00:00.000Z"
  "Pacific/Kiritimati", 1, "2027-03-01T10:00:00Z" => "2027-03-03T10:00:00.000Z"
  "Pacific/Pago_Pago", 1, "2027-03-01T10:00:00Z"  => "2027-03-02T11:00:00.000Z"

  // Havana has no midnight on 2028-03-12, and has two on 2027-11-07.
  "America/Havana", 1, "2028-03-10T17:00:00Z"     => "2028-03-12T05:00:00.000Z"
  "America/Havana", 1, "2027-11-05T17:00:00Z"     => "2027-11-07T04:00:00.000Z"
}

fn start_of_voting(discussion_days: DiscussionDays, opened_at: Str) -> Text {
  facility = Facility { ..in_zone("America/Chicago", 14), discussion_days }
  start = facility.start_of_voting(moment(opened_at)) else return "at once"
  "{start}, through {facility.last_day_to_vote(moment(opened_at))}"
}

test start_of_voting {
  0, "2027-03-07T18:00:00Z"  => "at once"
  30, "2027-03-01T06:00:00Z" => "2027-04-01T05:00:00.000Z, through 2027-04-14"
  1, "2027-03-13T05:59:59Z"  => "2027-03-14T06:00:00.000Z, through 2027-03-27"

  // March 14 has 23 hours, so after 23:00 on the 13th, one day isn't enough.
  1, "2027-03-14T05:00:00Z"  => "2027-03-15T05:00:00.000Z, through 2027-03-28"
  1, "2027-03-14T05:00:01Z"  => "2027-03-16T05:00:00.000Z, through 2027-03-29"
  2, "2027-03-14T05:59:59Z"  => "2027-03-16T05:00:00.000Z, through 2027-03-29"
}

test "in no zone does a change of the clocks leave a first wording under 24 hours to stand" {
  (first, last) = (moment("2027-01-01T00:00:00Z"), moment("2057-01-01T00:00:00Z"))
  for name in tzdata.names() {
    facility = Facility { ..in_zone(name, 1), discussion_days: 1 }
    clocks = facility.zone()
    var change = first
    while change < last {
      // It's opened at the last instant before the day on which the clocks change.
      for moment_in_day in [change - 1ms, change] {
        opened_at = clocks.start_of_day(facility.today(moment_in_day)) - 1ms
        expect facility.start_of_voting(opened_at) is some(start) and start >= opened_at + 24h
      }

      change = clocks.next_change(change) else last
    }
  }
}

// A month that came round again would put its seats back in the manager's reach.
test "in no zone does a change of the clocks turn the date back, or close a new motion" {
  (first, last) = (moment("2027-01-01T00:00:00Z"), moment("2057-01-01T00:00:00Z"))
  for name in tzdata.names() {
    facility = in_zone(name, 1)
    clocks = facility.zone()
    var now = first
    while now < last {
      expect facility.today(now - 1ms) <= facility.today(now)
      expect facility.end_of(facility.last_day_to_vote(now - 1ms)) > now + 22h
      now = clocks.next_change(now) else last
    }
  }
}
