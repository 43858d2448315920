// The labs that share the scanner.
import calls { Edit }
import fields
import time
import unicode
import server/backend { Now, Staff, Tx, User }
import ./records { Lab, LabName, Research }
import ./schedule { Group }
import ./state { State, Viewer }

pub data LabDetails { name: LabName, research: Research }

// `group` is the one that it's in this month. `next_turn` is the day that its next seat
// starts, or that its present one did.
pub data LabRow {
  key id: Text,
  details: LabDetails,
  people: Text,
  is_mine: Bool,
  group: Group?,
  is_seated: Bool,
  next_turn: time.Date?,
  retired_on: time.Date?,
}

pub LabRow is fields.Fields

fn LabDetails.new(lab: Lab) -> LabDetails { LabDetails { name: lab.name, research: lab.research } }

export query list(user: User, db: State, now: Now) -> List<LabRow> {
  // A lab is shown as seated if it would have a vote on a motion that opened now.
  claim if succeeds {
    every row in result {
      row.is_seated == db.saved_schedule().seated(db.month_at(now)).has(row.id)
    }
  }

  // `Schedule.next_turn` claims that it's the first month from this one in which the lab is seated,
  // or that there's none to come.
  claim if succeeds {
    every row in result {
      row.next_turn == db.saved_schedule().next_turn(row.id, db.month_at(now))?.first_day()
    }
  }

  claim if succeeds {
    every row in result { row.retired_on == db.saved_lab(row.id)?.retired_on }
  }

  // No lab is left out.
  claim if succeeds {
    every id: Text { db.saved_lab(id) is none or result.any(row => row.id == id) }
  }

  viewer = db.viewer(user)
  (schedule, this_month) = (db.schedule(viewer), db.settings(viewer).this_month(now))
  db.all_labs(viewer).map((id, lab) => LabRow {
    id,
    details: LabDetails(lab),
    people: db.names_in(viewer, id).join(", "),
    is_mine: viewer.lab_id == id,
    group: schedule.plan_in(this_month)?.group_of(id),
    is_seated: schedule.seated(this_month).has(id),
    next_turn: schedule.next_turn(id, this_month)?.first_day(),
    retired_on: lab.retired_on,
  })
}

export mutation add(staff: Staff, edit db: State, edit tx: Tx, details: LabDetails) -> Text {
  id = tx.new_id()
  _ = save(edit db, db.manager(staff), id, details)
  id
}

export mutation update(
  staff: Staff,
  edit db: State,
  id: Text,
  change: Edit<LabDetails>,
) -> LabDetails {
  manager = db.manager(staff)
  details = change.over(LabDetails(db.lab(manager, id)))
  save(edit db, manager, id, details)
}

// Returns the details as they were saved.
fn save(edit db: State, manager: Viewer, id: Str, details: LabDetails) -> LabDetails {
  name = LabName.of(unicode.trim(details.name))
    else fail calls.invalid("Enter the lab's name.", field: "name")
  if db.lab_named(manager, name) is some(other) and other != id {
    fail calls.invalid("There's already a lab called {name}.", field: "name")
  }

  lab = Lab { name, research: details.research, retired_on: db.retirement_day(manager, id) }
  db.put_lab(id, lab)
  LabDetails(lab)
}
