// The calendar of who holds the seats.
import fields
import time { YearMonth }
import server/backend { Now, User }
import ./schedule { end_of_calendar, Group, Plan, Schedule }
import ./state { State, Viewer }

pub type Place = seated | waiting | not_in_group

// `places` has an item for each of the calendar's months.
pub data LabMonths { key id: Text, name: Text, is_mine: Bool, places: List<Place>, turns: Int }
pub LabMonths is fields.Fields

// How a plan shares a group's seats among its labs. A full rotation takes `months`, and seats each
// lab for `turns` of them.
pub data Sharing { since: YearMonth, labs: Int, seats: Int, months: Int, turns: Int }

// `sharings` has the one in force in the calendar's first month, and then each change to it.
pub data GroupCalendar { key group: Group, sharings: List<Sharing>, labs: List<LabMonths> }

// `earlier` and `later` are the first months of the pages on either side.
pub data Calendar {
  this_month: YearMonth,
  months: List<YearMonth>,
  groups: List<GroupCalendar>,
  earlier: YearMonth?,
  later: YearMonth?,
}

// Whether each month has a mark for every lab that's seated then, and for no other.
pub spec fn Calendar.shows(self, schedule: Schedule) -> Bool {
  every at, month in @months {
    if schedule.seated(month) returns seated {
      every id: Text { seated.has(id) == @groups.any(group => group.marks(id, at)) }
    }
  }
}

spec fn GroupCalendar.marks(self, id: Text, at: Int) -> Bool {
  @labs.any(lab => lab.id == id and lab.places.get(at) == some(:seated))
}

const months_shown = 12

// Gives a year of seats from that month, or from this one. It's none until there's a plan.
export query year(user: User, db: State, now: Now, from: YearMonth?) -> Calendar? {
  // It shows the seats that a motion would get in each month, and is there whenever a plan is.
  claim if succeeds { (result is none) == db.saved_schedule().plans.is_empty() }
  claim if succeeds and result is some(calendar) {
    calendar.shows(db.saved_schedule())
      and calendar.this_month == db.month_at(now)
      and calendar.months.first()
        == max(from else db.month_at(now), db.saved_schedule().plans[0].starts)
  }

  viewer = db.viewer(user)
  calendar_of(db, viewer, db.schedule(viewer), now, from)
}

pub fn calendar_of(
  db: State,
  viewer: Viewer,
  schedule: Schedule,
  now: Moment,
  from: YearMonth?,
) -> Calendar? {
  claim if succeeds { (result is none) == schedule.plans.is_empty() }
  claim if succeeds and result is some(calendar) {
    calendar.shows(schedule)
      and calendar.this_month == db.month_at(now)
      and calendar.months.first() == max(from else db.month_at(now), schedule.plans[0].starts)
  }

  began = (try schedule.plans.first()).starts
  this_month = db.settings(viewer).this_month(now)
  first = max(began, from else this_month)
  months = months_from(first)
  Calendar {
    this_month,
    months,
    groups: Group.all
      .map(group => group_calendar(db, viewer, schedule, group, months))
      .filter(group => not group.labs.is_empty()),
    earlier: if first > began {
      max(began, first.plus_months(-months_shown) else began)
    } else {
      none
    },
    later: first.plus_months(months_shown),
  }
}

// There are fewer than a year's where the calendar runs out.
fn months_from(first: YearMonth) -> List<YearMonth> {
  claim result.first() == first

  first.through(first.plus_months(months_shown - 1) else end_of_calendar)
}

fn group_calendar(
  db: State,
  viewer: Viewer,
  schedule: Schedule,
  group: Group,
  months: [YearMonth],
) -> GroupCalendar {
  claim if succeeds {
    every at, month in months {
      every id: Text {
        result.marks(id, at) == (place_of(schedule, group, id, month) is :seated)
      }
    }
  }

  var sharings = List<Sharing>()
  for month in months {
    plan = schedule.plan_in(month) else continue
    if sharings.last() is some(latest) and has_sharing(plan, group, latest) { continue }
    sharings.push(sharing_of(plan, group))
  }

  lab_ids = labs_in(schedule, group, months)
  var labs = List<LabMonths>()
  for id in lab_ids {
    invariant every lab in labs {
      lab.places == months.map(month => place_of(schedule, group, lab.id, month))
    }

    invariant every other in lab_ids { _rest.has(other) or labs.any(lab => lab.id == other) }

    places = months.map(month => place_of(schedule, group, id, month))
    labs.push(LabMonths {
      id,
      name: db.lab(viewer, id).name,
      is_mine: viewer.lab_id == id,
      places,
      turns: places.count(place => place is :seated),
    })
  }

  GroupCalendar { group, sharings, labs }
}

// The labs come in the order of their queue, so that the seats make a staircase.
fn labs_in(schedule: Schedule, group: Group, months: [YearMonth]) -> Set<Text> {
  claim every month in months {
    if schedule.plan_in(month) is some(plan) { plan.rota(group).queue.all(id => result.has(id)) }
  }

  var lab_ids = Set<Text>()
  for month in months {
    plan = schedule.plan_in(month) else continue
    for id in plan.queue_in(group, month) { lab_ids.add(id) }
  }

  lab_ids
}

fn has_sharing(plan: Plan, group: Group, sharing: Sharing) -> Bool {
  (plan.rota(group).queue.size, plan.rota(group).seats) == (sharing.labs, sharing.seats)
}

pub fn sharing_of(plan: Plan, group: Group) -> Sharing {
  rota = plan.rota(group)
  rotation = rota.full_rotation()
  Sharing {
    since: plan.starts,
    labs: rota.queue.size,
    seats: rota.seats,
    months: rotation.months,
    turns: rotation.turns,
  }
}

fn place_of(schedule: Schedule, group: Group, lab_id: Str, month: YearMonth) -> Place {
  plan = schedule.plan_in(month) else return :not_in_group
  if not plan.rota(group).queue.has(lab_id) { return :not_in_group }
  if plan.seated(group, month).has(lab_id) { :seated } else { :waiting }
}
