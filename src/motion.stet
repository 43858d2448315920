// A motion, its votes and its result. The result is worked out from the votes and the time, so
// nothing has to run when a deadline passes.
import time
import ../share/outcome { Outcome }

pub type Title = Text
  where not it.is_blank() and it.char_count() <= 120, "Enter a title of up to 120 characters."

pub type Wording = Text
  where not it.is_blank() and it.char_count() <= 10_000,
    "Write the motion in up to 10,000 characters."

// The wording locks this long before voting starts.
pub const lock_lead = 24h

// What's settled when a motion opens, with version 1 of its title and wording. The days are those
// of the facility's time zone then, and `closes_at` is the end of the last one. The zone may have
// changed since, so don't show `last_day`. `Facility.deadline` gives what to show. Voting starts at
// `starts_at`, after a discussion, or at once if that's none.
pub data Proposal {
  title: Title,
  wording: Wording,
  lab_id: Text,
  author_id: Text,
  opened_on: time.Date,
  last_day: time.Date,
  closes_at: Moment,
  starts_at: Moment? = none,
}

pub fn Proposal.is_before_voting(self, now: Moment) -> Bool {
  @starts_at is some(start) and now < start
}

pub type Choice = yes | no | abstain
pub data Ballot { choice: Choice, voter_id: Text, cast_at: Moment }

// `earlier_voters` are those who cast this seat's vote, and then had it replaced by a colleague.
pub data Seat { lab_id: Text, ballot: Ballot? = none, earlier_voters: List<Text> = [] }

// Whether this person has ever cast this seat's vote.
pub fn Seat.has_voter(self, person_id: Str) -> Bool {
  // The rules and the code both call this, so only this claim would notice a mistake in it.
  claim result
    == (@ballot is some(ballot) and ballot.voter_id == person_id
      or any id in @earlier_voters { id == person_id })

  @ballot?.voter_id == person_id or @earlier_voters.has(person_id)
}

// It has no lab, since only the one that proposed a motion can withdraw it.
pub data Withdrawal { person_id: Text, made_at: Moment }

pub const most_versions = 20
pub type VersionNumber = Int where 1 <= it <= most_versions

// `seats` has the labs that were seated on the day that it opened. One that an early release saved
// as withdrawn has no `withdrawal`, so go by `is_withdrawn` for its result. `version` is the
// current one, whose text `State.current_content` gives.
pub data Motion {
  proposal: Proposal,
  seats: List<Seat>,
  is_withdrawn: Bool = false,
  withdrawal: Withdrawal? = none,
  version: VersionNumber = 1,
}

// Returns how many of that many seats have to vote yes.
pub fn majority_of(seats: Size) -> Int {
  claim 2 * result > seats and 2 * (result - 1) <= seats

  seats / 2 + 1
}

// Counts the seats that have made this choice, or that haven't voted if it's none.
pub fn Motion.count(self, choice: Choice?) -> Int {
  @seats.count(seat => seat.ballot?.choice == choice)
}

pub fn Motion.outcome(self, now: Moment) -> Outcome {
  // It passes with a majority of all its seats, and in no other way.
  spec in_favor = @seats.count(seat => seat.ballot is some(ballot) and ballot.choice is :yes)
  claim (result is :passed) == (2 * in_favor > @seats.size)

  // It's never cut short while it has the time and the seats left to pass, unless it's withdrawn.
  spec silent = @seats.count(seat => seat.ballot is none)
  claim if result is :rejected { 2 * (in_favor + silent) <= @seats.size }
  claim if result is :lapsed { now >= @proposal.closes_at }
  claim if result is :withdrawn { @is_withdrawn }

  // The rules let a motion be changed until it has a result, so one that can't pass must have one.
  claim result.is_result() or now < @proposal.closes_at
  claim result.is_result() or (not @is_withdrawn and 2 * (in_favor + silent) > @seats.size)

  // Its discussion ends just as voting starts.
  claim result.is_result() or (result is :in_discussion) == (now < (@proposal.starts_at else now))

  needed = majority_of(@seats.size)
  if @count(:yes) >= needed { return :passed }
  if @is_withdrawn { return :withdrawn }
  if @count(:yes) + @count(none) < needed { return :rejected }
  if now >= @proposal.closes_at { return :lapsed }
  if @proposal.is_before_voting(now) { :in_discussion } else { :open }
}

// Whether the votes that had been cast by then were enough to pass it or to reject it.
pub spec fn Motion.was_decided_by(self, moment: Moment) -> Bool {
  in_favor =
    @seats.count(seat => seat.ballot is some(it) and it.cast_at <= moment and it.choice is :yes)
  others =
    @seats.count(seat => seat.ballot is some(it) and it.cast_at <= moment and it.choice is not :yes)
  2 * in_favor > @seats.size or 2 * others >= @seats.size
}

// Returns when the deciding vote was cast, on a motion that has passed or been rejected. No vote is
// changed after that one, so it can be found by counting them in order.
pub fn Motion.decided_at(self) -> Moment {
  claim every moment: Moment { @was_decided_by(moment) == (moment >= result) }

  needed = majority_of(@seats.size)
  has_passed = @count(:yes) >= needed
  var times = List<Moment>()
  for at, seat in @seats {
    invariant every moment: Moment {
      times.count(it => it <= moment) == @seats[..at].count(earlier => {
        earlier.ballot is some(it) and it.cast_at <= moment and (it.choice is :yes) == has_passed
      })
    }

    if seat.ballot is some(ballot) and (ballot.choice is :yes) == has_passed {
      times.push(ballot.cast_at)
    }
  }

  nth_earliest(times, if has_passed { needed } else { @seats.size - needed + 1 })
}

// `n` counts from 1.
fn nth_earliest(times: [Moment], n: Int) -> Moment {
  claim every moment: Moment { (times.count(it => it <= moment) >= n) == (moment >= result) }

  in_order = times.sorted()
  nth = in_order[n - 1]

  // The first n are no later than it, and none from it on is earlier.
  prove every moment: Moment { (times.count(it => it <= moment) >= n) == (moment >= nth) } by {
    count_join(in_order[..n - 1], in_order[n - 1..], it => it <= moment)
    prove if moment >= nth { in_order[..n].count(it => it <= moment) == n }
  }

  nth
}

pub fn Motion.seat_of(self, lab_id: Str) -> read Seat? {
  @seats.first_where(seat => seat.lab_id == lab_id)
}

// Whether the motion is open, and this lab has a vote on it that it hasn't cast.
pub fn Motion.awaits(self, lab_id: Text?, now: Moment) -> Bool {
  @outcome(now) is :open and @seats.any(seat => seat.lab_id == lab_id and seat.ballot is none)
}

pub table Refusal | message: Str {
  not_seated      | "Your lab wasn't seated on the day this motion opened, so it has no vote on it."
  withdrawn       | "This motion has been withdrawn."
  too_early       | "This motion is still in discussion, so voting hasn't started."
  too_late        | "Voting on this motion has closed."
  decided         | "This motion has been decided, so your lab's vote can no longer be changed."
  voted_elsewhere | "You've already voted on this motion for another lab, so a colleague will have to cast this vote."
}

// Returns why this person can't cast that lab's vote now, or none if they can.
pub fn Motion.vote_refusal(self, lab_id: Str, voter_id: Str, now: Moment) -> Refusal? {
  // A seated lab is never kept from voting on an open motion, whatever the month is by then.
  claim if @outcome(now) is :open
      and @seats.any(seat => seat.lab_id == lab_id)
      and @seats.all(seat => seat.lab_id == lab_id or not seat.has_voter(voter_id)) {
    result is none
  }

  // Nor is it kept from putting a first vote on the record, from the start until the deadline.
  claim if (@proposal.starts_at else now) <= now < @proposal.closes_at
      and not @is_withdrawn
      and @seats.any(seat => seat.lab_id == lab_id)
      and @seats.all(seat => if seat.lab_id == lab_id {
        seat.ballot is none
      } else {
        not seat.has_voter(voter_id)
      }) {
    result is none
  }

  seat = @seat_of(lab_id) else return :not_seated
  if @is_withdrawn { return :withdrawn }
  if @proposal.is_before_voting(now) { return :too_early }
  if now >= @proposal.closes_at { return :too_late }
  if seat.ballot is not none and @outcome(now) is not :open { return :decided }
  if @seats.any(other => other.lab_id != lab_id and other.has_voter(voter_id)) {
    return :voted_elsewhere
  }

  none
}

// What a voter is told that their vote will do.
pub type Effect = can_be_changed | passes | rejects | only_on_record

// Whether that's true of a vote that took a motion from one outcome to the other.
pub spec fn Effect.is_true_of(self, was: Outcome, outcome: Outcome) -> Bool {
  match self {
    :can_be_changed => was is :open and outcome is :open
    :passes => was is :open and outcome is :passed
    :rejects => was is :open and outcome is :rejected
    :only_on_record => was.is_result() and outcome == was
  }
}

// Returns what a seated lab would do by making this choice now.
pub fn Motion.effect_of(self, lab_id: Str, choice: Choice, now: Moment) -> Effect {
  if @outcome(now) is not :open { return :only_on_record }

  // These leave out the lab's own seat.
  replaced = @seat_of(lab_id)?.ballot?.choice
  yes = @count(:yes) - if replaced == some(:yes) { 1 } else { 0 }
  silent = @count(none) - if replaced is none { 1 } else { 0 }

  needed = majority_of(@seats.size)
  if choice is :yes and yes + 1 >= needed { return :passes }
  if choice is not :yes and yes + silent < needed { :rejects } else { :can_be_changed }
}

pub fn Motion.cast(edit self, lab_id: Str, ballot: Ballot) {
  claim succeeds == ((old self).vote_refusal(lab_id, ballot.voter_id, ballot.cast_at) is none)
  claim if succeeds {
    @seats.any(seat => seat.lab_id == lab_id and seat.ballot == ballot)
  }

  // A vote touches no other lab's seat, and nobody comes to have voted for two labs.
  claim @seats.size == (old @seats).size
  claim every at, seat in old @seats { seat.lab_id == lab_id or @seats[at] == seat }
  claim if (old self).has_one_lab_for_each_voter() { @has_one_lab_for_each_voter() }

  // A late vote never overturns a result.
  spec was = (old self).outcome(ballot.cast_at)
  claim was is :open or @outcome(ballot.cast_at) == was

  // It does what `effect_of` said that it would.
  claim if succeeds {
    (old self).effect_of(lab_id, ballot.choice, ballot.cast_at)
      .is_true_of(was, @outcome(ballot.cast_at))
  }

  if @vote_refusal(lab_id, ballot.voter_id, ballot.cast_at) is some(refusal) { fail refusal }
  at = @seats.find_where(seat => seat.lab_id == lab_id) else panic("the lab has a seat")
  edit seat = @seats[at]
  if seat.ballot is some(replaced)
      and replaced.voter_id != ballot.voter_id
      and not seat.earlier_voters.has(replaced.voter_id) {
    seat.earlier_voters.push(replaced.voter_id)
  }

  seat.ballot = ballot
}

spec fn Motion.has_one_lab_for_each_voter(self) -> Bool {
  every person_id: Text {
    every a in @seats {
      every b in @seats {
        if a.has_voter(person_id) and b.has_voter(person_id) { a.lab_id == b.lab_id }
      }
    }
  }
}

// The passing of time never changes a result.
pub proof fn a_result_lasts(motion: Motion, now: Moment, later: Moment) {
  require now <= later and motion.outcome(now).is_result()
  claim motion.outcome(later) == motion.outcome(now)
}

// A pass, a rejection or a withdrawal stands even if the clock is set back.
pub proof fn only_a_lapse_follows_the_clock(motion: Motion, now: Moment, other_time: Moment) {
  require motion.outcome(now) is :passed | :rejected | :withdrawn
  claim motion.outcome(other_time) == motion.outcome(now)
}
