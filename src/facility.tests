fn moment(text: Str) -> Moment { time.parse(text) else panic("that's not a time") }

fn in_zone(time_zone: Str, voting_days: VotingDays) -> Facility {
  Facility { ..defaults, time_zone, voting_days }
}

fn deadline(time_zone: Str, voting_days: VotingDays, opened_at: Str) -> Text {
  facility = in_zone(time_zone, voting_days)
  "{facility.end_of(facility.last_day_to_vote(moment(opened_at)))}"
}

test deadline {
  "UTC", 1, "2028-02-28T23:59:59Z"                => "2028-03-01T00:00:00.000Z"
  "UTC", 90, "2027-12-31T00:00:00Z"               => "2028-03-31T00:00:00.000Z"
  "Pacific/Kiritimati", 1, "2027-03-01T10:00:00Z" => "2027-03-03T10:00:00.000Z"
  "Pacific/Pago_Pago", 1, "2027-03-01T10:00:00Z"  => "2027-03-02T11:00:00.000Z"

  // Havana has no midnight on 2028-03-12, and has two on 2027-11-07.
  "America/Havana", 1, "2028-03-10T17:00:00Z"     => "2028-03-12T05:00:00.000Z"
  "America/Havana", 1, "2027-11-05T17:00:00Z"     => "2027-11-07T04:00:00.000Z"
}

// A month that came round again would put its seats back in the manager's reach.
test "in no zone does a change of the clocks turn the date back, or close a new motion" {
  (first, last) = (moment("2027-01-01T00:00:00Z"), moment("2057-01-01T00:00:00Z"))
  for name in tzdata.names() {
    facility = in_zone(name, 1)
    clocks = facility.zone()
    var now = first
    while now < last {
      expect facility.today(now - 1ms) <= facility.today(now)
      expect facility.end_of(facility.last_day_to_vote(now - 1ms)) > now + 22h
      now = clocks.next_change(now) else last
    }
  }
}
