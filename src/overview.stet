// What the first screen shows of the seats: one month, and where the reader's own lab stands.
import time { YearMonth }
import server/backend { Now, User }
import ./calendar
import ./calendar { Sharing }
import ./motion
import ./schedule { Group, Plan, Schedule }
import ./state { State, Viewer }

pub data LabPlace { key id: Text, name: Text, is_mine: Bool, is_seated: Bool, is_retired: Bool }

// The labs keep their order from month to month, and the seats move along them.
pub data Ring { key group: Group, sharing: Sharing, labs: List<LabPlace> }

spec fn Ring.marks(self, id: Text) -> Bool { @labs.any(lab => lab.id == id and lab.is_seated) }

// `next_turn` is the first month after this one in which the lab is seated.
pub data OwnLab { name: Text, is_seated: Bool, next_turn: YearMonth? }

// `own_lab` is about this month, whichever `month` is shown.
pub data Board {
  month: YearMonth,
  is_this_month: Bool,
  earlier: YearMonth?,
  later: YearMonth?,
  rings: List<Ring>,
  seats: Int,
  needed: Int,
  own_lab: OwnLab?,
}

// Gives the seats of that month, or of this one. It's none until there's a plan.
export query board(user: User, db: State, now: Now, wanted: YearMonth?) -> Board? {
  // It shows the seats that a motion would get in that month, and the majority that it would need.
  claim if succeeds { (result is none) == db.saved_schedule().plans.is_empty() }
  claim if succeeds and result is some(shown) {
    seated = db.saved_schedule().seated(shown.month)
    shown.month == max(wanted else db.month_at(now), db.saved_schedule().plans[0].starts)
      and shown.seats == seated.size
      and shown.needed == motion.majority_of(seated.size)
      and every id: Text { seated.has(id) == shown.rings.any(ring => ring.marks(id)) }
  }

  claim if succeeds and result is some(shown) {
    every ring in shown.rings {
      every lab in ring.labs { lab.is_retired == db.is_saved_as_retired(lab.id) }
    }
  }

  claim if succeeds and result?.own_lab is some(lab) {
    db.saved_lab_id(user.id) is some(id)
      and lab.is_seated == db.saved_schedule().seated(db.month_at(now)).has(id)
  }

  viewer = db.viewer(user)
  (schedule, this_month) = (db.schedule(viewer), db.settings(viewer).this_month(now))
  began = (try schedule.plans.first()).starts
  month = max(began, wanted else this_month)
  plan = try schedule.plan_in(month)
  seats = schedule.seated(month).size
  Board {
    month,
    is_this_month: month == this_month,
    earlier: if month > began { month.plus_months(-1) } else { none },
    later: month.plus_months(1),
    rings: Group.all
      .map(group => ring_of(db, viewer, plan, group, month))
      .filter(ring => not ring.labs.is_empty()),
    seats,
    needed: motion.majority_of(seats),
    own_lab: own_lab(db, viewer, schedule, this_month),
  }
}

fn ring_of(db: State, viewer: Viewer, plan: Plan, group: Group, month: YearMonth) -> Ring {
  claim if succeeds {
    every id: Text { result.marks(id) == plan.seated(group, month).has(id) }
  }

  claim if succeeds {
    every lab in result.labs { lab.is_retired == db.is_saved_as_retired(lab.id) }
  }

  seated = plan.seated(group, month)
  labs = plan.rota(group).queue.map(id => LabPlace {
    id,
    name: db.lab(viewer, id).name,
    is_mine: viewer.lab_id == id,
    is_seated: seated.has(id),
    is_retired: db.lab(viewer, id).is_retired(),
  })

  Ring { group, sharing: calendar.sharing_of(plan, group), labs }
}

fn own_lab(db: State, viewer: Viewer, schedule: Schedule, this_month: YearMonth) -> OwnLab? {
  id = try viewer.lab_id
  OwnLab {
    name: db.lab(viewer, id).name,
    is_seated: schedule.seated(this_month).has(id),
    next_turn: schedule.next_turn(id, try this_month.plus_months(1)),
  }
}
