// The settings that a manager chooses for the whole facility.
import calls { Edit }
import tzdata
import server/backend { Staff, Tx, User }
import ./facility { DiscussionDays, Facility, FacilityName, VotingDays }
import ./state { State }

pub data Settings {
  name: FacilityName,
  time_zone: Text,
  discussion_days: DiscussionDays,
  voting_days: VotingDays,
}

fn Settings.new(saved: Facility) -> Settings {
  Facility { name, time_zone, discussion_days, voting_days } = saved
  Settings { name, time_zone, discussion_days, voting_days }
}

export query settings(user: User, db: State) -> Settings { Settings(db.settings(db.viewer(user))) }

export query time_zones(_: Staff) -> List<Text> { tzdata.names() }

export mutation save(
  staff: Staff,
  edit db: State,
  edit tx: Tx,
  change: Edit<Settings>,
) -> Settings {
  saved = db.settings(db.manager(staff))
  Settings { name, time_zone, discussion_days, voting_days } = change.over(Settings(saved))
  if tzdata.load(time_zone) is none {
    fail calls.invalid("Choose a time zone from the list.", field: "time_zone")
  }

  // Turning the month back would reopen seats that are already settled.
  changed = Facility { name, time_zone, discussion_days, voting_days }
  if changed.this_month(tx.now) != saved.this_month(tx.now) {
    fail calls.invalid(
      "It's a different month in that time zone right now. Change it tomorrow.",
      field: "time_zone",
    )
  }

  db.put_settings(changed)
  Settings(changed)
}
