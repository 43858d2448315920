// What the rules mean for the seats themselves, and for what a vote is on. None of this is
// compiled.
part of state

// ## Seats

// `State.invariants` keeps this true.
spec fn State.has_plans_by_start(self) -> Bool {
  every day: time.Date {
    if @plans.row(day) is some(plan) { plan.starts.first_day() == day }
  }
}

pub proof fn new_state_has_plans_by_start() { claim State {}.has_plans_by_start() }

// A month is settled once it has begun, unless the facility is still being set up. This doesn't
// call `is_being_set_up`, or a mistake there would widen the exception too.
spec fn State.is_settled(self, month: YearMonth, present: YearMonth) -> Bool {
  has_earlier_plan = any day: time.Date { @plans.row(day) is some(plan) and plan.starts < present }
  month < present or (month == present and (@motions.size() > 0 or has_earlier_plan))
}

// `State.rules` proves this of every change.
spec fn keeps_settled_plans(before: State, after: State, present: YearMonth) -> Bool {
  every day: time.Date {
    if before.is_settled(day.year_month(), present) {
      after.plans.row(day) == before.plans.row(day)
    }
  }
}

// The seats of a month that has begun never change.
pub proof fn settled_seats_never_change(
  before: State,
  after: State,
  present: YearMonth,
  month: YearMonth,
) {
  require before.has_plans_by_start() and after.has_plans_by_start()
  require keeps_settled_plans(before, after, present) and before.is_settled(month, present)
  require before.all_plans().seated(month) returns _ and after.all_plans().seated(month) returns _

  claim after.all_plans().seated(month) == before.all_plans().seated(month)

  prove every plan in before.all_plans().plans { before.plans.row(plan.starts.first_day()) == plan }
  prove every plan in after.all_plans().plans { after.plans.row(plan.starts.first_day()) == plan }

  schedule.later_plans_have_no_say(before.all_plans(), after.all_plans(), month)
}

// ## What a vote is on

// No change rewords a motion that has a vote, or that gets one. `State.rules` proves this.
spec fn keeps_voted_wording(before: State, after: State) -> Bool {
  every number: Int {
    if after.motions.row(number) is some(motion)
        and motion.seats.any(seat => seat.ballot is not none) {
      after.saved_current_content(number) == before.saved_current_content(number)
    }
  }
}

// Every vote is from its motion's start or later, and every revision from over 24 hours before it.
// `State.rules` proves that each change keeps this true.
spec fn State.has_revisions_before_votes(self) -> Bool {
  (every number: Int {
    if @motions.row(number) is some(motion) and motion.proposal.starts_at is some(start) {
      every seat in motion.seats {
        if seat.ballot is some(ballot) { ballot.cast_at >= start }
      }
    }
  })
    and every number: Int {
      every version: Int {
        if @revisions.row((number, version)) is some(revision) {
          @motions.row(number)?.proposal.starts_at is some(start) and revision.made_at < start - 24h
        }
      }
    }
}

pub proof fn new_state_has_revisions_before_votes() { claim State {}.has_revisions_before_votes() }

// Nobody's vote is on a revision that they had under 24 hours to read.
pub proof fn a_revision_stands_for_a_day(db: State, number: Int, version: Int) {
  require db.has_revisions_before_votes()

  claim if db.motions.row(number) is some(motion)
      and db.revisions.row((number, version)) is some(revision) {
    every seat in motion.seats {
      if seat.ballot is some(ballot) { revision.made_at < ballot.cast_at - 24h }
    }
  }
}
