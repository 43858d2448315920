// Who is seated in each month. A plan has a rota for each group, and holds from the month that it
// starts until another takes over.
part turns
part waiting

import time { YearMonth }
import ./rota
import ./rota { Rota }

pub type Group = heavy | light

pub const end_of_calendar = YearMonth { year: 9999, month: 12 }

pub data Plan { starts: YearMonth, heavy: Rota, light: Rota }
  where favors_heavy(heavy.seats, heavy.queue.size, light.seats, light.queue.size)
    and heavy.queue.all(id => not light.queue.has(id))
    and heavy.seats + light.seats > 0

// Whether a heavy lab sits for a larger share of the months than a light one. There's nothing to
// compare if either group has no labs.
pub fn favors_heavy(
  heavy_seats: Size,
  heavy_labs: Size,
  light_seats: Size,
  light_labs: Size,
) -> Bool {
  heavy_labs == 0
    or light_labs == 0
    or i128(heavy_seats) * i128(light_labs) > i128(light_seats) * i128(heavy_labs)
}

// Over their full rotations, a heavy lab sits for a larger share of the months than a light one.
pub proof fn heavy_users_sit_more(plan: Plan) {
  require not plan.heavy.queue.is_empty() and not plan.light.queue.is_empty()

  spec heavy = plan.heavy.full_rotation()
  spec light = plan.light.full_rotation()
  claim heavy.turns * light.months > light.turns * heavy.months
}

pub fn Plan.rota(self, group: Group) -> read Rota {
  if group is :heavy { @heavy } else { @light }
}

pub fn Plan.group_of(self, lab_id: Str) -> Group? {
  claim every group: Group { (result == group) == @rota(group).queue.has(lab_id) }

  Group.all.first_where(group => @rota(group).queue.has(lab_id))
}

pub fn Plan.has(self, lab_id: Str) -> Bool { @heavy.queue.has(lab_id) or @light.queue.has(lab_id) }

// Counts months as the plan's rotas do.
fn Plan.age(self, month: YearMonth) -> Size { max(0, @starts.months_until(month)) }

pub fn Plan.queue_in(self, group: Group, month: YearMonth) -> List<Text> {
  @rota(group).queue_in(@age(month))
}

pub fn Plan.seated(self, group: Group, month: YearMonth) -> List<Text> {
  @rota(group).seated(@age(month))
}

pub data Schedule { plans: List<Plan> } where are_in_order(plans)

fn are_in_order(plans: [Plan]) -> Bool {
  claim result == every i in 0..plans.size {
    every j in i + 1..plans.size { plans[i].starts < plans[j].starts }
  }

  every i in 1..plans.size { plans[i - 1].starts < plans[i].starts }
}

// Returns none for a month before the first plan.
pub fn Schedule.plan_in(self, month: YearMonth) -> read Plan? {
  // The plan in force is the latest of those that have started.
  claim (result is none) == @plans.all(plan => plan.starts > month)
  claim if result is some(current) {
    @plans.has(current)
      and current.starts <= month
      and every other in @plans { other.starts <= current.starts or other.starts > month }
  }

  @plans.last_where(plan => plan.starts <= month)
}

// Returns the ids of all the labs that are seated in a month, with the heavy users first.
pub fn Schedule.seated(self, month: YearMonth) -> List<Text> {
  // Every seat is filled, and no lab holds two.
  claim result.all_distinct(id => id)
  claim if @plan_in(month) is some(current) {
    result.size == current.heavy.seats + current.light.seats
  }

  // The seats are those of the plan in force, and nobody is seated before there is one.
  claim if @plan_in(month) is some(current) {
    result == current.seated(:heavy, month) + current.seated(:light, month)
  } else {
    result.is_empty()
  }

  plan = @plan_in(month) else return []
  plan.seated(:heavy, month) + plan.seated(:light, month)
}

// Returns the queue that these labs get in a plan that starts in that month. A plan that was
// already due to start then is being replaced, so it has no say.
pub fn Schedule.queue_for(self, group: Group, labs: [Text], starts: YearMonth) -> List<Text> {
  claim every id: Text { result.has(id) == labs.has(id) }
  claim if starts.plus_months(-1) is some(last_month) and @plan_in(last_month) is some(current) {
    rota.keeps_order(current.queue_in(group, starts), result)
  }

  previous = @plans.last_where(plan => plan.starts < starts) else return labs.list()
  rota.carried_on(previous.queue_in(group, starts), labs)
}

// Whether each of this plan's queues keeps the order in which last month's seats left it.
pub fn Schedule.is_carried_on_by(self, plan: Plan) -> Bool {
  last_month = plan.starts.plus_months(-1) else return true
  previous = @plan_in(last_month) else return true
  Group.all.all(group => {
    rota.keeps_order(previous.queue_in(group, plan.starts), plan.rota(group).queue)
  })
}

// Returns the schedule as it would be if this plan were published.
pub fn Schedule.followed_by(self, plan: Plan) -> Schedule {
  var plans = @plans.filter(earlier => earlier.starts < plan.starts)
  plans.push(plan)
  Schedule { plans }
}

// Whether a lab is in no plan from that month on.
pub fn Schedule.leaves_out(self, lab_id: Str, from: YearMonth) -> Bool {
  claim result
    == (@plan_in(from)?.has(lab_id) != true
      and every plan in @plans { plan.starts <= from or not plan.has(lab_id) })
  claim if result {
    every month: YearMonth {
      if month >= from and @seated(month) returns seated { not seated.has(lab_id) }
    }
  }

  @plan_in(from)?.has(lab_id) != true
    and not @plans.any(plan => plan.starts > from and plan.has(lab_id))
}

// Returns the first month, from this one on, in which a lab is seated. That's none if it has no
// turn to come.
pub fn Schedule.next_turn(self, lab_id: Str, from: YearMonth) -> YearMonth? {
  claim if result is some(turn) {
    turn >= from and @seated(turn).has(lab_id) and every month: YearMonth {
      if from <= month and month < turn { not @seated(month).has(lab_id) }
    }
  }

  // A lab that's told it has no turn to come really has none.
  claim if result is none {
    every month: YearMonth {
      if month >= from { not @seated(month).has(lab_id) }
    }
  }

  last = try @plans.last()

  // Every lab in the last plan has had a turn once as many months have passed as there are labs.
  settled = max(from, last.starts)
  horizon = settled.plus_months(last.heavy.queue.size + last.light.queue.size) else end_of_calendar
  months = from.through(horizon)
  prove every at, month in months { number_of(month) == number_of(from) + at }
  prove every month: YearMonth {
    if from <= month and month <= horizon { months[number_of(month) - number_of(from)] == month }
  }

  turn = months.first_where(month => @seated(month).has(lab_id))
  prove if turn is none and horizon < end_of_calendar { last.group_of(lab_id) is none } by {
    if turn is none and horizon < end_of_calendar and last.group_of(lab_id) is some(group) {
      a_turn_comes(self, last, group, lab_id, months, number_of(settled) - number_of(from))
    }
  }

  turn
}
