// Retiring a lab that has left the facility.
import calls { Seen }
import time { YearMonth }
import server/backend { Now, Staff, Tx }
import ./plans
import ./state { State, Viewer }

// What a manager confirms. `keeps_seat_in` is this month if the lab is seated, and it's too late to
// change that.
pub data Retirement { lab_id: Text, name: Text, people: List<Text>, keeps_seat_in: YearMonth? }

// Fails with the reason if the lab can't be retired, so that nobody confirms it for nothing.
export query prospect(staff: Staff, db: State, now: Now, id: Text) -> Retirement {
  manager = db.manager(staff)
  _ = plans.plan_without(db, manager, id, db.next_plan_starts(now))
  retirement_of(db, manager, id, now)
}

export mutation retire(staff: Staff, edit db: State, edit tx: Tx, seen: Seen<Retirement>) {
  (manager, id) = (db.manager(staff), seen.value.lab_id)
  if db.lab(manager, id).is_retired() { return }
  seen.check_unchanged(
    retirement_of(db, manager, id, tx.now),
    message: "This lab's name, people or seat changed while you were deciding, so it wasn't retired. Check it, and try again.",
  )

  if plans.plan_without(db, manager, id, db.next_plan_starts(tx.now)) is some(plan) {
    db.put_plan(plan)
  }

  db.retire_lab(manager, id, tx.now)
}

fn retirement_of(db: State, manager: Viewer, id: Str, now: Moment) -> Retirement {
  this_month = db.settings(manager).this_month(now)
  keeps_seat =
    db.next_plan_starts(now) > this_month and db.schedule(manager).seated(this_month).has(id)
  Retirement {
    lab_id: id,
    name: db.lab(manager, id).name,
    people: db.names_in(manager, id),
    keeps_seat_in: if keeps_seat { this_month } else { none },
  }
}
