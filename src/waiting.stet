// The proof that a lab's place in the queue is honored from each month to the next, however often
// the plan changes. None of this is compiled.
part of schedule

// Whether each plan carries on the queues of the one before. rules.stet asks that of each new plan.
pub spec fn Schedule.is_orderly(self) -> Bool {
  every plan in @plans { @is_carried_on_by(plan) }
}

spec fn Schedule.is_in_group(self, lab_id: Text, group: Group, month: YearMonth) -> Bool {
  @plan_in(month) is some(plan) and plan.rota(group).queue.has(lab_id)
}

// How many labs are ahead of this one in that month.
spec fn Schedule.place(self, lab_id: Text, group: Group, month: YearMonth) -> Int {
  plan = @plan_in(month) else return 0
  rota.place_in(plan.queue_in(group, month), lab_id)
}

// A lab isn't seated while one that's ahead of it waits. It only loses its lead by taking a turn
// that the other doesn't get, and then it always does.
pub proof fn nobody_is_overtaken(
  schedule: Schedule,
  group: Group,
  a: Text,
  b: Text,
  month: YearMonth,
  next: YearMonth,
) {
  require schedule.is_orderly() and number_of(next) == number_of(month) + 1
  require schedule.is_in_group(a, group, month) and schedule.is_in_group(a, group, next)
  require schedule.is_in_group(b, group, month) and schedule.is_in_group(b, group, next)
  require schedule.place(a, group, month) < schedule.place(b, group, month)
  require schedule.seated(month) returns _

  spec seated = schedule.seated(month)
  claim if seated.has(b) { seated.has(a) }
  claim (schedule.place(a, group, next) < schedule.place(b, group, next))
    == (seated.has(a) == seated.has(b))

  the_front_sits(schedule, group, a, month)
  the_front_sits(schedule, group, b, month)
  if schedule.plan_in(month) is some(plan) {
    the_queue_moves_up(plan, group, a, month, next)
    the_queue_moves_up(plan, group, b, month, next)
    the_order_carries_over(schedule, plan, group, a, b, month, next)
  }
}

proof fn the_front_sits(schedule: Schedule, group: Group, lab_id: Text, month: YearMonth) {
  require schedule.is_in_group(lab_id, group, month) and schedule.seated(month) returns _
  claim schedule.plan_in(month) is some(plan)
    and schedule.seated(month).has(lab_id)
      == (schedule.place(lab_id, group, month) < plan.rota(group).seats)
}

proof fn the_queue_moves_up(
  plan: Plan,
  group: Group,
  lab_id: Text,
  month: YearMonth,
  next: YearMonth,
) {
  require plan.rota(group).queue.has(lab_id)
  require plan.starts <= month and number_of(next) == number_of(month) + 1

  spec moved = rota.place_in(plan.queue_in(group, month), lab_id) - plan.rota(group).seats
  claim rota.place_in(plan.queue_in(group, next), lab_id)
    == if moved >= 0 { moved } else { moved + plan.rota(group).queue.size }

  rota.a_lab_moves_up(plan.rota(group), lab_id, plan.age(month))
}

// Under the last plan, a lab waits at most a month for each lab that's ahead of it.
proof fn a_turn_comes(
  schedule: Schedule,
  plan: Plan,
  group: Group,
  lab_id: Text,
  months: [YearMonth],
  at: Int,
) {
  require schedule.plans.last() is some(last) and identical(last, plan)
  require plan.rota(group).queue.has(lab_id)
    and are_consecutive(months)
    and schedule.can_list(months)
  require 0 <= at < months.size and plan.starts <= months[at]
  require at + rota.place_in(plan.queue_in(group, months[at]), lab_id) < months.size

  claim months.any(month => schedule.seated(month).has(lab_id))

  the_front_sits(schedule, group, lab_id, months[at])
  if not schedule.seated(months[at]).has(lab_id) {
    the_queue_moves_up(plan, group, lab_id, months[at], months[at + 1])
    a_turn_comes(schedule, plan, group, lab_id, months, at + 1)
  }
}

// Next month's order is the one that this month's plan would give, even if another takes over.
proof fn the_order_carries_over(
  schedule: Schedule,
  plan: Plan,
  group: Group,
  a: Text,
  b: Text,
  month: YearMonth,
  next: YearMonth,
) {
  require schedule.is_orderly() and number_of(next) == number_of(month) + 1
  require schedule.plan_in(month) is some(current) and identical(current, plan)
  require plan.rota(group).queue.has(a) and schedule.is_in_group(a, group, next)
  require plan.rota(group).queue.has(b) and schedule.is_in_group(b, group, next)

  spec queue = plan.queue_in(group, next)
  claim (schedule.place(a, group, next) < schedule.place(b, group, next))
    == (rota.place_in(queue, a) < rota.place_in(queue, b))

  if schedule.plan_in(next) is some(later) {
    if later.starts == next {
      prove next.plus_months(-1) == month
      prove schedule.is_carried_on_by(later)
      prove rota.keeps_order(queue, later.rota(group).queue)
      prove later.queue_in(group, next) == later.rota(group).queue
      prove queue.has(a) and queue.has(b)
    } else {
      prove later == plan
    }
  }
}

// However the plan changes, two labs that stay in a group are never more than one turn apart.
pub proof fn no_change_of_plan_costs_a_lab_two_turns(
  schedule: Schedule,
  group: Group,
  a: Text,
  b: Text,
  months: [YearMonth],
) {
  require schedule.is_orderly() and are_consecutive(months) and schedule.can_list(months)
  require schedule.stays_in(a, group, months) and schedule.stays_in(b, group, months)

  claim schedule.turns(a, months) <= schedule.turns(b, months) + 1

  if months.last() is some(last) and a != b {
    turns_follow_the_lead(schedule, group, a, b, months)
    the_front_sits(schedule, group, a, last)
    the_front_sits(schedule, group, b, last)
  }
}

spec fn Schedule.stays_in(self, lab_id: Text, group: Group, months: [YearMonth]) -> Bool {
  every month in months { @is_in_group(lab_id, group, month) }
}

// This is 1 in a month when a is ahead of b, and otherwise 0.
spec fn Schedule.lead(self, group: Group, a: Text, b: Text, month: YearMonth) -> Int {
  if @place(a, group, month) < @place(b, group, month) { 1 } else { 0 }
}

// Each turn that one lab gains on another costs it the lead.
proof fn turns_follow_the_lead(
  schedule: Schedule,
  group: Group,
  a: Text,
  b: Text,
  months: [YearMonth],
) {
  require a != b and months.size > 0
  require schedule.is_orderly() and are_consecutive(months) and schedule.can_list(months)
  require schedule.stays_in(a, group, months) and schedule.stays_in(b, group, months)

  spec last = months.size - 1
  claim schedule.turns(a, months[..last]) - schedule.turns(b, months[..last])
    == schedule.lead(group, a, b, months[0]) - schedule.lead(group, a, b, months[last])

  if last > 0 {
    turns_follow_the_lead(schedule, group, a, b, months[..last])
    if schedule.lead(group, a, b, months[last - 1]) == 1 {
      nobody_is_overtaken(schedule, group, a, b, months[last - 1], months[last])
    } else {
      nobody_is_overtaken(schedule, group, b, a, months[last - 1], months[last])
    }
  }
}
