// How a manager puts the labs in groups, and gives each group its seats.
import calls { Edit, Seen }
import time { YearMonth }
import server/backend { Now, Staff, Tx }
import ./calendar
import ./calendar { Calendar }
import ./motion
import ./rota
import ./rota { Rota }
import ./schedule
import ./schedule { Group, Plan, Schedule }
import ./state
import ./state { State, Viewer }

pub type Usage = heavy | light | neither
pub type SeatCount = Int where 0 <= it <= 1_000_000, "Enter a number of seats."

pub data Placement { key lab_id: Text, usage: Usage }

// All that a manager chooses. The order of the queues isn't up to them.
pub data Allocation { heavy_seats: SeatCount, light_seats: SeatCount, labs: List<Placement> }

// `allocation` is that of the newest plan. A plan that's published now starts in the month
// `starts`.
pub data Planning {
  allocation: Allocation,
  starts: YearMonth,
  starts_at_once: Bool,
  has_change_waiting: Bool,
}

export query planning(staff: Staff, db: State, now: Now) -> Planning {
  manager = db.manager(staff)
  (starts, this_month) = (db.next_plan_starts(now), db.settings(manager).this_month(now))
  Planning {
    allocation: newest_allocation(db, manager),
    starts,
    starts_at_once: starts == this_month,
    has_change_waiting: start_of_waiting_change(db, manager, this_month) is not none,
  }
}

pub type Preview = problem(Text) | works(seats: Int, needed: Int, calendar: Calendar)

// Gives the year that this allocation would lead to, without saving it.
export query preview(staff: Staff, db: State, now: Now, chosen: Allocation) -> Preview {
  manager = db.manager(staff)
  starts = db.next_plan_starts(now)
  plan = plan_for(db, manager, chosen, starts) catch refusal { return :problem(refusal.message) }
  year = calendar.calendar_of(db, manager, db.schedule(manager).followed_by(plan), now, starts)
    else panic("that schedule has a plan")
  seats = plan.heavy.seats + plan.light.seats
  :works(seats, motion.majority_of(seats), year)
}

// `starts` is the month that the manager was shown, since a plan is chosen with that in mind.
export mutation publish(
  staff: Staff,
  edit db: State,
  edit tx: Tx,
  starts: Seen<YearMonth>,
  change: Edit<Allocation>,
) -> Allocation {
  manager = db.manager(staff)
  month = db.next_plan_starts(tx.now)
  starts.check_unchanged(
    month,
    message: "This plan would now start in a later month. Check it, and publish it again.",
  )
  chosen = change.over(newest_allocation(db, manager))
  if chosen != newest_allocation(db, manager) {
    plan = plan_for(db, manager, chosen, month)
    db.put_plan(plan)
    proof state.a_saved_plan_takes_over(old db, db, plan)
  }

  newest_allocation(db, manager)
}

// Drops the plan that's due to start next month, so that the present one goes on, without any lab
// that has been retired.
export mutation cancel_change(staff: Staff, edit db: State, edit tx: Tx, seen: Seen<Allocation>) {
  manager = db.manager(staff)
  (starts, this_month) = (db.next_plan_starts(tx.now), db.settings(manager).this_month(tx.now))

  // The rules let only next month's plan change. One that waits for a later month, as it can if the
  // clock is set back, is out of reach.
  if start_of_waiting_change(db, manager, this_month) != starts {
    fail calls.invalid("There's no change to cancel. It has already started, or been canceled.")
  }

  seen.check_unchanged(newest_allocation(db, manager))

  // This month's plan can go on as it is, unless it has a retired lab. Then it needs a successor.
  present = db.plan_with_retired_lab(manager, this_month) else {
    db.remove_plan(starts)
    proof state.the_present_plan_goes_on(old db, db, this_month, starts)
    return
  }

  plan = plan_for(db, manager, allocation_of(db, manager, present), starts) catch refusal {
    fail calls.invalid(
      "This month's plan can't go on without the labs that have been retired, so the change wasn't canceled. {refusal.message}"
    )
  }

  db.put_plan(plan)
  proof state.a_saved_plan_takes_over(old db, db, plan)
}

// Returns the plan that has to start in that month if a lab is retired, or none if it has no turn
// to lose.
pub fn plan_without(db: State, manager: Viewer, lab_id: Str, starts: YearMonth) -> Plan? {
  spec saved = db.saved_schedule()
  claim if succeeds { (result is none) == saved.leaves_out(lab_id, starts) }
  claim if succeeds and result is some(plan) {
    saved.is_carried_on_by(plan)
      and not plan.has(lab_id)
      and every id: Text { not plan.has(id) or is_active(db, id) }
  }

  claim if succeeds {
    every later in saved.plans { later.starts <= starts or not later.has(lab_id) }
  }

  // Each group keeps its number of seats, and every other lab that hasn't been retired.
  claim if succeeds and result is some(plan) {
    plan.starts == starts
      and db.saved_schedule().plan_in(starts) is some(was)
      and every group: Group {
        plan.rota(group).seats == was.rota(group).seats and every id: Text {
          plan.rota(group).queue.has(id)
            == (id != lab_id and was.rota(group).queue.has(id) and is_active(db, id))
        }
      }
  }

  (name, planned) = (db.lab(manager, lab_id).name, db.schedule(manager))
  if planned.leaves_out(lab_id, starts) { return none }
  if planned.plans.any(plan => plan.starts > starts and plan.has(lab_id)) {
    fail calls.invalid(
      "{name} is in a plan that's too far ahead to change. Has the server's clock been set back?"
    )
  }

  var rest = allocation_of(db, manager, copy planned.plan_in(starts))
  rest.labs.retain(lab => lab.lab_id != lab_id)
  prove every id: Text {
    rest.labs.any(lab => lab.lab_id == id) == (id != lab_id and is_active(db, id))
  }

  prove every group: Group {
    every id: Text {
      rest.puts_in(group, id)
        == (id != lab_id and is_active(db, id) and planned.plan_in(starts)?.group_of(id) == group)
    }
  }

  plan_for(db, manager, rest, starts) catch refusal {
    fail calls.invalid(
      "{name} can't be retired until the seat plan can do without it. {refusal.message}"
    )
  }
}

// Returns the month in which a manager's change to the plan starts, or none if none is waiting.
fn start_of_waiting_change(db: State, manager: Viewer, this_month: YearMonth) -> YearMonth? {
  starts = try db.schedule(manager).plans.first_where(plan => plan.starts > this_month)?.starts

  // A retirement saves a plan for next month too. One that only drops retired labs is no change.
  if db.plan_with_retired_lab(manager, this_month) is some(present)
      and allocation_of(db, manager, present) == newest_allocation(db, manager) {
    return none
  }

  starts
}

fn newest_allocation(db: State, manager: Viewer) -> Allocation {
  allocation_of(db, manager, copy db.schedule(manager).plans.last())
}

// This leaves out retired labs.
fn allocation_of(db: State, manager: Viewer, plan: Plan?) -> Allocation {
  claim if plan is some(it) {
    (result.heavy_seats, result.light_seats) == (it.heavy.seats, it.light.seats)
  }

  claim every lab in result.labs { lab.usage == usage_of(plan?.group_of(lab.lab_id)) }
  claim every id: Text {
    result.labs.any(lab => lab.lab_id == id) == is_active(db, id)
  }

  Allocation {
    heavy_seats: plan?.heavy.seats else 0,
    light_seats: plan?.light.seats else 0,
    labs: db.active_lab_ids(manager)
      .map(lab_id => Placement { lab_id, usage: usage_of(plan?.group_of(lab_id)) }),
  }
}

table usage_of(group: Group?) -> Usage {
  some(:heavy) => :heavy
  some(:light) => :light
  none         => :neither
}

spec fn Allocation.puts_in(self, group: Group, lab_id: Text) -> Bool {
  @labs.first_where(lab => lab.lab_id == lab_id)?.usage == usage_of(group)
}

spec fn is_active(db: State, lab_id: Text) -> Bool {
  db.saved_lab(lab_id) is some(lab) and lab.retired_on is none
}

// Whether it has the seats and the labs that were chosen for that group, apart from any retired.
spec fn is_as_chosen(made: Rota, db: State, chosen: Allocation, group: Group) -> Bool {
  made.seats == (if group is :heavy { chosen.heavy_seats } else { chosen.light_seats })
    and every id: Text {
      made.queue.has(id) == (is_active(db, id) and chosen.puts_in(group, id))
    }
}

// Fails with the reason if that allocation can't be a plan.
fn plan_for(db: State, manager: Viewer, chosen: Allocation, starts: YearMonth) -> Plan {
  claim if succeeds { db.saved_schedule().is_carried_on_by(result) }
  claim if succeeds {
    result.starts == starts
      and is_as_chosen(result.heavy, db, chosen, :heavy)
      and is_as_chosen(result.light, db, chosen, :light)
  }

  heavy = rota_for(db, manager, chosen, :heavy, starts)
  light = rota_for(db, manager, chosen, :light, starts)
  if heavy.seats + light.seats == 0 { fail calls.invalid("Put at least one lab in a group.") }
  if not schedule.favors_heavy(heavy.seats, heavy.queue.size, light.seats, light.queue.size) {
    fail calls.invalid(
      "Heavy users have to be seated more often than light users. Give them more seats, or give light users fewer."
    )
  }

  Plan { starts, heavy, light }
}

fn rota_for(
  db: State,
  manager: Viewer,
  chosen: Allocation,
  group: Group,
  starts: YearMonth,
) -> Rota {
  claim if succeeds { is_as_chosen(result, db, chosen, group) }
  claim if succeeds
      and starts.plus_months(-1) is some(last_month)
      and db.saved_schedule().plan_in(last_month) is some(current) {
    rota.keeps_order(current.queue_in(group, starts), result.queue)
  }

  // This goes by the saved labs, so that a caller can't add one, repeat one, choose their order or
  // bring back one that's retired.
  labs = db.active_lab_ids(manager).filter(id => {
    chosen.labs.first_where(lab => lab.lab_id == id)?.usage == usage_of(group)
  })

  seats = if group is :heavy { chosen.heavy_seats } else { chosen.light_seats }
  if seats > labs.size {
    fail calls.invalid(
      "The {group.name} users have {seats.with_noun("seat", "seats")}, but {labs.size.with_noun("lab", "labs")} to fill them."
    )
  }

  if not rota.can_share(seats, labs.size) {
    fail calls.invalid("Give the {group.name} users at least one seat.")
  }

  Rota { queue: db.schedule(manager).queue_for(group, labs, starts), seats }
}
