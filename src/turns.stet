// The proof that the schedule is fair, over the calendar months whose seats a motion gets. None of
// this is compiled.
part of schedule

// This counts months in its own way, so that it shares no mistake with `Plan.age`.
spec fn number_of(month: YearMonth) -> Int { month.year * 12 + month.month }

spec fn are_consecutive(months: [YearMonth]) -> Bool {
  every at, month in months { number_of(month) == number_of(months[0]) + at }
}

// In how many of these months a motion that's opened would give the lab a seat.
spec fn Schedule.turns(self, lab_id: Text, months: [YearMonth]) -> Int {
  months.count(month => @seated(month).has(lab_id))
}

// Only running out of memory would make this false.
spec fn Schedule.can_list(self, months: [YearMonth]) -> Bool {
  every month in months { @seated(month) returns _ }
}

// Whether the plan has started by each of these months, and no later one has.
spec fn Schedule.keeps_to(self, plan: Plan, months: [YearMonth]) -> Bool {
  @plans.has(plan) and every month in months {
    plan.starts <= month
      and @plans.all(other => other.starts <= plan.starts or other.starts > month)
  }
}

// Within a group, every lab is seated equally often over a full rotation, whichever calendar month
// that's counted from.
pub proof fn labs_sit_equally_often(
  schedule: Schedule,
  plan: Plan,
  group: Group,
  place: Size,
  months: [YearMonth],
) {
  spec rotation = plan.rota(group).full_rotation()

  require place < plan.rota(group).queue.size
  require months.size == rotation.months
    and are_consecutive(months)
    and schedule.keeps_to(plan, months)
  require schedule.can_list(months)

  claim schedule.turns(plan.rota(group).queue[place], months) == rotation.turns

  spec first = number_of(months[0]) - number_of(plan.starts)
  turns_follow_the_rota(schedule, plan, group, place, months, first)
  rota.full_rotation_is_equal(plan.rota(group), place, first)
}

proof fn turns_follow_the_rota(
  schedule: Schedule,
  plan: Plan,
  group: Group,
  place: Size,
  months: [YearMonth],
  first: Size,
) {
  spec lab_id = plan.rota(group).queue[place]

  require place < plan.rota(group).queue.size and rota.can_count(first, months.size)
  require schedule.keeps_to(plan, months) and schedule.can_list(months)
  require every at, month in months { number_of(month) == number_of(plan.starts) + first + at }

  claim schedule.turns(lab_id, months) == plan.rota(group).times_seated(lab_id, first, months.size)

  if months.last() is some(last) {
    turns_follow_the_rota(schedule, plan, group, place, months[..months.size - 1], first)
    seats_follow_the_rota(schedule, plan, group, lab_id, last, first + months.size - 1)
  }
}

proof fn seats_follow_the_rota(
  schedule: Schedule,
  plan: Plan,
  group: Group,
  lab_id: Text,
  month: YearMonth,
  age: Size,
) {
  require plan.rota(group).queue.has(lab_id) and schedule.keeps_to(plan, [month])
  require number_of(month) == number_of(plan.starts) + age

  claim schedule.seated(month).has(lab_id) == plan.rota(group).seated(age).has(lab_id)
}

// A month's seats depend only on the plans that have started by then.
pub proof fn later_plans_have_no_say(a: Schedule, b: Schedule, month: YearMonth) {
  require every plan in a.plans { plan.starts > month or b.plans.has(plan) }
  require every plan in b.plans { plan.starts > month or a.plans.has(plan) }
  claim a.seated(month) == b.seated(month)
}
