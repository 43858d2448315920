// Retiring a lab that has left the facility.
import calls { Seen }
import time { YearMonth }
import server/backend { Now, Staff, Tx }
import ./plans
import ./state
import ./state { State, Viewer }

// A motion that has no result, and on which the lab has a seat.
pub data Unfinished { key number: Int, title: Text, has_voted: Bool }

// What a manager confirms. `keeps_seat_in` is this month if the lab is seated, and it's too late to
// change that.
pub data Retirement {
  lab_id: Text,
  name: Text,
  people: List<Text>,
  keeps_seat_in: YearMonth?,
  motions: List<Unfinished>,
}

// Whether those are just the motions that would be left with a seat that nobody can act for, each
// with its current title and whether the lab has voted.
spec fn are_unfinished_for(motions: [Unfinished], lab_id: Str, db: State, now: Moment) -> Bool {
  (every number: Int {
    motions.any(it => it.number == number)
      == (db.saved_motion(number) is some(saved)
        and not saved.outcome(now).is_result()
        and saved.seats.any(seat => seat.lab_id == lab_id))
  })
    and every listed in motions {
      db.saved_current_content(listed.number)?.title == listed.title
        and db.saved_motion(listed.number) is some(saved)
        and listed.has_voted
          == saved.seats.any(seat => seat.lab_id == lab_id and seat.ballot is not none)
    }
}

// Fails with the reason if the lab can't be retired, so that nobody confirms it for nothing.
export query prospect(staff: Staff, db: State, now: Now, id: Text) -> Retirement {
  claim if succeeds {
    result.lab_id == id and are_unfinished_for(result.motions, id, db, now)
  }

  manager = db.manager(staff)
  _ = plans.plan_without(db, manager, id, db.next_plan_starts(now))
  retirement_of(db, manager, id, now)
}

pub type Receipt = retired | motions_changed

// `seen` is the confirmation that the manager read. A stale one is turned away in one of two ways:
// - If its motions have changed, the result is `motions_changed`. A result is remembered, so a late
//   copy of the request gets it too, and retires nothing even if the list is as it was by then, as
//   when a new motion is withdrawn.
// - If only the lab's name, people or seat has changed, the call fails, as any with a `Seen` does.
//   A failure isn't remembered, and a late copy is judged afresh.
export mutation retire(
  staff: Staff,
  edit db: State,
  edit tx: Tx,
  seen: Seen<Retirement>,
) -> Receipt {
  // It's the lab that was named, and no other.
  spec named = seen.value.lab_id
  claim if succeeds and result is :retired { db.saved_lab(named)?.retired_on is not none }
  claim every other: Text {
    other == named or db.saved_lab(other) == (old db).saved_lab(other)
  }

  // The manager has been warned of every motion that this could sink.
  claim if db.saved_lab(named) != (old db).saved_lab(named) {
    are_unfinished_for(seen.value.motions, named, old db, tx.now)
  }

  claim if succeeds and result is :motions_changed { identical(db, old db) }

  // Nobody in another lab loses their place, and no motion is touched.
  claim every person: Text {
    (old db).saved_lab_id(person) == named
      or db.saved_lab_id(person) == (old db).saved_lab_id(person)
  }

  claim every number: Int {
    identical(db.saved_motion(number), (old db).saved_motion(number))
  }

  (manager, id) = (db.manager(staff), seen.value.lab_id)
  if db.lab(manager, id).is_retired() { return :retired }
  current = retirement_of(db, manager, id, tx.now)
  if seen.value.motions != current.motions { return :motions_changed }
  seen.check_unchanged(
    current,
    message: "This lab's name, people or seat changed while you were deciding, so it wasn't retired. Check it, and try again.",
  )

  replacement = plans.plan_without(db, manager, id, db.next_plan_starts(tx.now))
  db.retire_lab(manager, id, tx.now)
  if replacement is some(plan) {
    db.put_plan(plan)
    proof state.a_saved_plan_takes_over(old db, db, plan)
  }

  :retired
}

fn retirement_of(db: State, manager: Viewer, id: Str, now: Moment) -> Retirement {
  this_month = db.settings(manager).this_month(now)
  keeps_seat =
    db.next_plan_starts(now) > this_month and db.schedule(manager).seated(this_month).has(id)
  Retirement {
    lab_id: id,
    name: db.lab(manager, id).name,
    people: db.names_in(manager, id),
    keeps_seat_in: if keeps_seat { this_month } else { none },
    motions: unfinished_for(db, manager, id, now),
  }
}

// Gives the oldest first.
fn unfinished_for(db: State, manager: Viewer, id: Str, now: Moment) -> List<Unfinished> {
  claim are_unfinished_for(result, id, db, now)

  unfinished = db.all_motions(manager)
    .filter(((_, saved)) => not saved.outcome(now).is_result() and saved.seat_of(id) is not none)
  prove every number: Int {
    unfinished.any(it => it.0 == number)
      == (db.saved_motion(number) is some(saved)
        and not saved.outcome(now).is_result()
        and saved.seats.any(seat => seat.lab_id == id))
  }

  listed = unfinished.map(((number, saved)) => Unfinished {
    number,
    title: db.current_content(manager, number, saved).title,
    has_voted: saved.seats.any(seat => seat.lab_id == id and seat.ballot is not none),
  })

  prove every number: Int {
    listed.any(it => it.number == number) == unfinished.any(it => it.0 == number)
  }

  prove are_unfinished_for(listed, id, db, now)
  listed.reversed()
}
