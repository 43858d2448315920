// What the rules mean for the seats themselves, and for what a vote is on. None of this is
// compiled.
part of state

// ## Seats

// `State.invariants` keeps this true.
spec fn State.has_plans_by_start(self) -> Bool {
  every day: time.Date {
    if @plans.row(day) is some(plan) { plan.starts.first_day() == day }
  }
}

pub proof fn new_state_has_plans_by_start() { claim State {}.has_plans_by_start() }

// A month is settled once it has begun, unless the facility is still being set up. This doesn't
// call `is_being_set_up`, or a mistake there would widen the exception too.
spec fn State.is_settled(self, month: YearMonth, present: YearMonth) -> Bool {
  has_earlier_plan = any day: time.Date { @plans.row(day) is some(plan) and plan.starts < present }
  month < present or (month == present and (@motions.size() > 0 or has_earlier_plan))
}

// `State.rules` proves this of every change.
spec fn keeps_settled_plans(before: State, after: State, present: YearMonth) -> Bool {
  every day: time.Date {
    if before.is_settled(day.year_month(), present) {
      after.plans.row(day) == before.plans.row(day)
    }
  }
}

// The seats of a month that has begun never change.
pub proof fn settled_seats_never_change(
  before: State,
  after: State,
  present: YearMonth,
  month: YearMonth,
) {
  require before.has_plans_by_start() and after.has_plans_by_start()
  require keeps_settled_plans(before, after, present) and before.is_settled(month, present)
  require before.all_plans().seated(month) returns _ and after.all_plans().seated(month) returns _

  claim after.all_plans().seated(month) == before.all_plans().seated(month)

  prove every plan in before.all_plans().plans { before.plans.row(plan.starts.first_day()) == plan }
  prove every plan in after.all_plans().plans { after.plans.row(plan.starts.first_day()) == plan }

  schedule.later_plans_have_no_say(before.all_plans(), after.all_plans(), month)
}

// ## Retired labs

// `State.invariants` keeps this true.
spec fn State.has_nobody_in_retired_labs(self) -> Bool {
  every user_id: Text {
    if @lab_ids.row(user_id) is some(id) { @labs.row(id)?.retired_on is none }
  }
}

pub proof fn new_state_has_nobody_in_retired_labs() { claim State {}.has_nobody_in_retired_labs() }

// Whether this is the latest of the saved plans to have started by that month.
spec fn State.is_latest(self, plan: Plan, month: YearMonth) -> Bool {
  plan.starts <= month and every day: time.Date {
    if @plans.row(day) is some(other) { other.starts <= plan.starts or other.starts > month }
  }
}

// Whether the plan that's in force in that month has a lab that has since been retired. This is the
// specification of `State.plan_with_retired_lab`, which plans.stet calls, and of the rules' own
// `State.has_retired_lab_in`.
pub spec fn State.spec_has_retired_lab_in(self, month: YearMonth) -> Bool {
  any day: time.Date {
    @plans.row(day) is some(plan)
      and @is_latest(plan, month)
      and any id: Text { plan.has(id) and @is_saved_as_retired(id) }
  }
}

// So it's enough for code to look at the plan that `Schedule.plan_in` gives.
proof fn the_plan_in_force_decides(db: State, month: YearMonth) {
  claim if db.all_plans() returns planned {
    db.spec_has_retired_lab_in(month)
      == (planned.plan_in(month) is some(plan)
        and any id: Text { plan.has(id) and db.is_saved_as_retired(id) })
  }

  if db.all_plans() returns planned and planned.plan_in(month) is some(plan) {
    prove db.is_latest(plan, month) and any day: time.Date { db.plans.row(day) == plan }
    prove every day: time.Date {
      if db.plans.row(day) is some(other) and db.is_latest(other, month) { other == plan }
    }
  }
}

// `State.rules` proves this of every change.
spec fn keeps_retired_out(before: State, after: State) -> Bool {
  every day: time.Date {
    after.plans.row(day) == before.plans.row(day)
      or not after.spec_has_retired_lab_in(day.year_month())
  }
}

// No change puts a retired lab in the plan for a month in which it had no place.
pub proof fn no_change_brings_a_lab_back(before: State, after: State, id: Text, month: YearMonth) {
  require before.has_plans_by_start() and after.has_plans_by_start()
  require before.all_plans() returns _ and after.all_plans() returns _
  require keeps_retired_out(before, after)
  require after.labs.row(id)?.retired_on is not none

  spec was = before.all_plans()
  spec planned = after.all_plans()
  claim if planned.plan_in(month)?.has(id) == true { was.plan_in(month)?.has(id) == true }

  prove every plan in was.plans { before.plans.row(plan.starts.first_day()) == plan }
  prove every plan in planned.plans { after.plans.row(plan.starts.first_day()) == plan }
  if planned.plan_in(month) is some(plan) and plan.has(id) {
    prove every day: time.Date {
      if plan.starts <= day.year_month() and day.year_month() <= month {
        after.is_latest(plan, day.year_month())
      }
    }

    prove every day: time.Date {
      if plan.starts <= day.year_month() and day.year_month() <= month {
        after.spec_has_retired_lab_in(day.year_month())
      }
    }

    prove was.plans.has(plan)
    prove was.plan_in(month) == plan
  }
}

// A plan that's saved is in force from its month, and the others stay as they were.
pub proof fn a_saved_plan_takes_over(before: State, after: State, plan: Plan) {
  require after.plans.row(plan.starts.first_day()) == plan
  require after.plans.differs_only_at(before.plans, plan.starts.first_day())

  claim if after.all_plans() returns planned { planned.plan_in(plan.starts) == plan }
  claim if after.all_plans() returns planned and before.all_plans() returns was {
    every other in planned.plans { other == plan or was.plans.has(other) }
  }

  claim if before.has_plans_by_start()
      and every id: Text { not plan.has(id) or not after.is_saved_as_retired(id) } {
    not after.spec_has_retired_lab_in(plan.starts)
  }
}

// If next month's plan is removed, this month's goes on.
pub proof fn the_present_plan_goes_on(
  before: State,
  after: State,
  present: YearMonth,
  next: YearMonth,
) {
  require present.plus_months(1) == next
  require after.plans.row(next.first_day()) is none
  require after.plans.differs_only_at(before.plans, next.first_day())
  require identical(after.labs, before.labs)

  claim if before.has_plans_by_start() and not before.spec_has_retired_lab_in(present) {
    not after.spec_has_retired_lab_in(next)
  }

  prove if before.has_plans_by_start() {
    every day: time.Date {
      if after.plans.row(day) is some(plan) and after.is_latest(plan, next) {
        before.is_latest(plan, present)
      }
    }
  }
}

// ## What a vote is on

// No change rewords a motion that has a vote, or that gets one. `State.rules` proves this.
spec fn keeps_voted_wording(before: State, after: State) -> Bool {
  every number: Int {
    if after.motions.row(number) is some(motion)
        and motion.seats.any(seat => seat.ballot is not none) {
      after.saved_current_content(number) == before.saved_current_content(number)
    }
  }
}

// Every vote is from its motion's start or later, and every revision from over 24 hours before it.
// `State.rules` proves that each change keeps this true.
spec fn State.has_revisions_before_votes(self) -> Bool {
  (every number: Int {
    if @motions.row(number) is some(motion) and motion.proposal.starts_at is some(start) {
      every seat in motion.seats {
        if seat.ballot is some(ballot) { ballot.cast_at >= start }
      }
    }
  })
    and every number: Int {
      every version: Int {
        if @revisions.row((number, version)) is some(revision) {
          @motions.row(number)?.proposal.starts_at is some(start) and revision.made_at < start - 24h
        }
      }
    }
}

pub proof fn new_state_has_revisions_before_votes() { claim State {}.has_revisions_before_votes() }

// Nobody's vote is on a revision that they had under 24 hours to read.
pub proof fn a_revision_stands_for_a_day(db: State, number: Int, version: Int) {
  require db.has_revisions_before_votes()

  claim if db.motions.row(number) is some(motion)
      and db.revisions.row((number, version)) is some(revision) {
    every seat in motion.seats {
      if seat.ballot is some(ballot) { revision.made_at < ballot.cast_at - 24h }
    }
  }
}
