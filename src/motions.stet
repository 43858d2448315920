// Reading motions, which everyone at the facility may do.
import fields
import time
import server/backend { Now, User }
import ../share/outcome { Outcome }
import ./facility { Deadline, Facility, Timetable }
import ./motion { Choice, Motion, Seat }
import ./state { State, Viewer }

// `silent` counts the seats that haven't voted, and `needed` is a majority of them all.
pub data Tally { yes: Int, no: Int, abstain: Int, silent: Int, needed: Int }

// `timetable` is none if the motion opened with no discussion, and `ended_at` until it has a
// result.
pub data Summary {
  key number: Int,
  title: Text,
  lab: Text,
  opened_on: time.Date,
  timetable: Timetable?,
  deadline: Deadline,
  outcome: Outcome,
  ended_at: Moment?,
  tally: Tally,
  comments: Int,
  awaits_my_lab: Bool,
  amendments_to_answer: Int,
}

pub Summary is fields.Fields

// Whether it gives the current title, result, votes and times of the motion that it names.
spec fn Summary.is_true_to(self, db: State, now: Moment) -> Bool {
  saved = db.saved_motion(@number) else return false
  db.saved_current_content(@number)?.title == @title
    and @outcome == saved.outcome(now)
    and @ended_at == ended_at(saved, db.saved_settings(), now)
    and @tally.yes == saved.seats.count(seat => seat.ballot?.choice == some(:yes))
    and @tally.no == saved.seats.count(seat => seat.ballot?.choice == some(:no))
    and @tally.abstain == saved.seats.count(seat => seat.ballot?.choice == some(:abstain))
    and @tally.yes + @tally.no + @tally.abstain + @tally.silent == saved.seats.size
    and (@outcome is :passed) == (@tally.yes >= @tally.needed)
    and @tally.needed == saved.seats.size / 2 + 1
    and db.saved_settings().reads_as(@deadline, saved.proposal.closes_at)
    and match (@timetable, saved.proposal.starts_at) {
      (some(shown), some(start)) => db.saved_settings().reads_as(shown.lock, start - 24h)
        and db.saved_settings().reads_as_start(shown.start, start)
      (none, none) => true
      else => false
    }
}

pub data Vote { choice: Choice, voter: Text, cast_on: time.Date }
pub data SeatRow { key lab_id: Text, lab: Text, is_mine: Bool, is_retired: Bool, vote: Vote? }

pub data Withdrawn { by: Text, day: time.Date }

// `withdrawn` is also none if the withdrawal was saved with no name or time. A refusal is why the
// reader can't do that now.
pub data Details {
  summary: Summary,
  version: Int,
  wording: Text,
  author: Text,
  seats: List<SeatRow>,
  withdrawn: Withdrawn?,
  revision_refusal: Text?,
  amendment_refusal: Text?,
  may_withdraw: Bool,
  may_propose_again: Bool,
}

// Gives the newest first.
export query list(user: User, db: State, now: Now) -> List<Summary> {
  claim if succeeds {
    every summary in result { summary.is_true_to(db, now) }
  }

  // No motion is left out.
  claim if succeeds {
    every number: Int {
      db.saved_motion(number) is none or result.any(it => it.number == number)
    }
  }

  viewer = db.viewer(user)
  db.all_motions(viewer).map(((number, saved)) => summary_of(db, viewer, number, saved, now))
}

export query one(user: User, db: State, now: Now, number: Int) -> Details {
  claim if succeeds {
    result.summary.number == number and result.summary.is_true_to(db, now)
  }

  // The wording that a voter reads is the current one.
  claim if succeeds {
    db.saved_motion(number)?.version == result.version
      and db.saved_current_content(number)?.wording == result.wording
  }

  // Nobody is left to wait for a lab that has gone.
  claim if succeeds {
    every row in result.seats { row.is_retired == db.is_saved_as_retired(row.lab_id) }
  }

  // Every reader gets the withdrawal that was saved, and none is made up.
  claim if succeeds {
    match (db.saved_motion(number)?.withdrawal, result.withdrawn) {
      (some(withdrawal), some(shown)) => shown.day == db.saved_settings().today(withdrawal.made_at)
        and shown.by == (db.saved_name(withdrawal.person_id) else "")
      (none, none) => true
      else => false
    }
  }

  viewer = db.viewer(user)
  saved = db.motion(viewer, number)
  Details {
    summary: summary_of(db, viewer, number, saved, now),
    version: saved.version,
    wording: db.current_content(viewer, number, saved).wording,
    author: db.name_of(viewer, saved.proposal.author_id),
    seats: saved.seats.map(seat => seat_row(db, viewer, seat)),
    withdrawn: saved.withdrawal.map(withdrawal => Withdrawn {
      by: db.name_of(viewer, withdrawal.person_id),
      day: db.settings(viewer).today(withdrawal.made_at),
    }),
    revision_refusal: viewer.revision_refusal(saved, now).map(it => Text(it.message)),
    amendment_refusal: db.amendment_refusal(viewer, number, saved, now).map(it => Text(it.message)),
    may_withdraw: viewer.withdrawal_refusal(saved, now) is none,
    may_propose_again: viewer.lab_id is not none
      and saved.outcome(now) is :rejected | :lapsed | :withdrawn,
  }
}

fn summary_of(db: State, viewer: Viewer, number: Int, saved: Motion, now: Moment) -> Summary {
  claim if succeeds { result.number == number }
  claim if succeeds and identical(db.saved_motion(number), some(saved)) {
    result.is_true_to(db, now)
  }

  Summary {
    number,
    title: db.current_content(viewer, number, saved).title,
    lab: db.lab(viewer, saved.proposal.lab_id).name,
    opened_on: saved.proposal.opened_on,
    timetable: saved.proposal.starts_at.map(start => db.settings(viewer).timetable(start)),
    deadline: db.settings(viewer).deadline(saved.proposal.closes_at),
    outcome: saved.outcome(now),
    ended_at: ended_at(saved, db.settings(viewer), now),
    tally: Tally {
      yes: saved.count(:yes),
      no: saved.count(:no),
      abstain: saved.count(:abstain),
      silent: saved.count(none),
      needed: motion.majority_of(saved.seats.size),
    },
    comments: db.comment_count(viewer, number),
    awaits_my_lab: saved.awaits(viewer.lab_id, now),
    amendments_to_answer: db.amendments_to_answer(viewer, number, saved, now),
  }
}

fn ended_at(saved: Motion, settings: Facility, now: Moment) -> Moment? {
  spec outcome = saved.outcome(now)
  claim (result is none) == not outcome.is_result()
  claim if outcome is :lapsed { result == saved.proposal.closes_at }
  claim if outcome is :withdrawn {
    result == (saved.withdrawal?.made_at else settings.start_of(saved.proposal.opened_on))
  }

  claim if outcome is :passed | :rejected and result is some(end) {
    every moment: Moment { saved.was_decided_by(moment) == (moment >= end) }
  }

  match saved.outcome(now) {
    :in_discussion | :open => none
    :passed | :rejected => saved.decided_at()
    :lapsed => saved.proposal.closes_at
    :withdrawn => saved.withdrawal?.made_at else settings.start_of(saved.proposal.opened_on)
  }
}

fn seat_row(db: State, viewer: Viewer, seat: Seat) -> SeatRow {
  SeatRow {
    lab_id: seat.lab_id,
    lab: db.lab(viewer, seat.lab_id).name,
    is_mine: viewer.lab_id == seat.lab_id,
    is_retired: db.lab(viewer, seat.lab_id).is_retired(),
    vote: seat.ballot.map(ballot => Vote {
      choice: ballot.choice,
      voter: db.name_of(viewer, ballot.voter_id),
      cast_on: db.settings(viewer).today(ballot.cast_at),
    }),
  }
}
