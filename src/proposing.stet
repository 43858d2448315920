// Opening a motion, and taking one back.
import calls { Seen }
import server/backend { Now, Tx, User }
import ../share/parties { Parties, Voter }
import ./facility { Deadline, Facility, Timetable }
import ./motion { Motion, Proposal, Seat, Title, Withdrawal, Wording }
import ./notices
import ./state { State, Viewer }

// The dates of a motion that's opened now. `timetable` and `starts_at` are none if there's no
// discussion, and the deadline is always the end of a day. The moments are here because a change of
// time zone can move them and not the days.
pub data Dates { timetable: Timetable?, deadline: Deadline, starts_at: Moment?, closes_at: Moment }

// Whether the motion has this lock, start and deadline, and they read the same by those clocks.
spec fn Dates.are_those_of(self, proposal: Proposal, settings: Facility) -> Bool {
  (proposal.starts_at, proposal.closes_at) == (@starts_at, @closes_at)
    and @deadline.time is none
    and settings.reads_as(@deadline, proposal.closes_at)
    and match (@timetable, proposal.starts_at) {
      (some(shown), some(start)) =>
        settings.reads_as(shown.lock, start - 24h) and settings.reads_as_start(shown.start, start)
      (none, none) => true
      else => false
    }
}

// `title` and `wording` are what the form starts with.
pub data Prospect {
  proposer: Text,
  voters: List<Voter>,
  needed: Int,
  dates: Dates,
  title: Text,
  wording: Text,
}

// `again` is the number of an earlier motion to start from.
export query prospect(user: User, db: State, now: Now, again: Int? = none) -> Prospect {
  claim if succeeds {
    every voter in result.voters { voter.is_retired == db.is_saved_as_retired(voter.lab_id) }
  }

  viewer = db.viewer(user)
  (proposer, voters) = (own_lab_name(db, viewer), voters_at(db, viewer, now))
  earlier = again.map(number => db.current_content(viewer, number, db.motion(viewer, number)))
  Prospect {
    proposer,
    voters,
    needed: motion.majority_of(voters.size),
    dates: dates_at(db.settings(viewer), now),
    title: earlier?.title else "",
    wording: earlier?.wording else "",
  }
}

pub type Receipt = opened(number: Int) | dates_changed

// The form may have been open since last month, so a stale one is turned away, in one of two ways:
// - `told` has the dates that it showed. If those have moved, the result is `dates_changed`. A
//   result is remembered, so a late copy of the request gets it too, and isn't saved even if a
//   manager has put the dates back by then.
// - `seen` has the labs that it named. If those have changed, the call fails, as any with a `Seen`
//   does, so the page can make the same check before it sends. A failure isn't remembered, and a
//   late copy is judged afresh.
export mutation open(
  user: User,
  edit db: State,
  edit tx: Tx,
  seen: Seen<Parties>,
  told: Dates,
  title: Title,
  wording: Wording,
) -> Receipt {
  // What's saved is what was written, with the seats that the calendar and the overview show.
  claim if succeeds and result is :opened(new_number) {
    db.saved_motion(new_number) is some(opened)
      and (opened.proposal.title, opened.proposal.wording) == (title, wording)
      and opened.seats.map(seat => seat.lab_id)
        == (old db).saved_schedule().seated((old db).month_at(tx.now))
  }

  // It has the dates that its writer was shown.
  claim if succeeds and result is :opened(new_number) {
    db.saved_motion(new_number) is some(opened)
      and told.are_those_of(opened.proposal, db.saved_settings())
  }

  // It's sent back only if those are no longer right, and then nothing is saved or mailed.
  claim if succeeds and result is :dates_changed {
    told != dates_at(db.saved_settings(), tx.now)
      and identical(db, old db)
      and identical(tx, old tx)
  }

  viewer = db.viewer(user)
  settings = db.settings(viewer)
  dates = dates_at(settings, tx.now)
  if told != dates { return :dates_changed }
  seen.check_unchanged(
    Parties(own_lab_name(db, viewer), voters_at(db, viewer, tx.now)),
    message: "The seats have changed since you began. Check who would vote, and open it again.",
  )

  proposal = Proposal {
    title,
    wording,
    lab_id: viewer.lab_to_act_for(),
    author_id: viewer.id,
    opened_on: settings.today(tx.now),
    last_day: dates.deadline.day,
    closes_at: dates.closes_at,
    starts_at: dates.starts_at,
  }

  seats = seated_at(db, viewer, tx.now).map(lab_id => Seat { lab_id })
  number = db.add_motion(Motion { proposal, seats })
  notices.announce(edit db, edit tx, number, proposal)
  :opened(number)
}

export mutation withdraw(user: User, edit db: State, edit tx: Tx, number: Int) {
  // It's the motion that was named, and no other.
  claim if succeeds { db.saved_motion(number)?.is_withdrawn == true }
  claim every other: Int {
    other == number or identical(db.saved_motion(other), (old db).saved_motion(other))
  }

  viewer = db.viewer(user)
  saved = db.motion(viewer, number)
  if viewer.withdrawal_refusal(saved, tx.now) is some(reason) { fail calls.forbidden(reason) }
  withdrawal = Withdrawal { person_id: viewer.id, made_at: tx.now }
  db.put_motion(number, Motion { ..saved, is_withdrawn: true, withdrawal })
}

fn seated_at(db: State, viewer: Viewer, now: Moment) -> List<Text> {
  seated = db.schedule(viewer).seated(db.settings(viewer).this_month(now))
  if seated.is_empty() {
    fail calls.forbidden("No motion can be opened until the manager has published a seat plan.")
  }

  seated
}

fn own_lab_name(db: State, viewer: Viewer) -> Text { db.lab(viewer, viewer.lab_to_act_for()).name }

fn voters_at(db: State, viewer: Viewer, now: Moment) -> List<Voter> {
  seated_at(db, viewer, now).map(lab_id => {
    lab = db.lab(viewer, lab_id)
    Voter { lab_id, lab: lab.name, is_retired: lab.is_retired() }
  })
}

fn dates_at(settings: Facility, now: Moment) -> Dates {
  (starts_at, last_day) = (settings.start_of_voting(now), settings.last_day_to_vote(now))
  Dates {
    timetable: starts_at.map(start => settings.timetable(start)),
    deadline: Deadline { day: last_day },
    starts_at,
    closes_at: settings.end_of(last_day),
  }
}
