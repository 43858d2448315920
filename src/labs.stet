// The labs that share the scanner.
import calls { Edit }
import fields
import unicode
import server/backend { Staff, Tx, User }
import ./records { Lab, LabName, Research }
import ./state { State, Viewer }

pub data LabDetails { name: LabName, research: Research }

pub data LabRow { key id: Text, details: LabDetails, people: Text, is_mine: Bool }
pub LabRow is fields.Fields

fn LabDetails.new(lab: Lab) -> LabDetails { LabDetails { name: lab.name, research: lab.research } }

export query list(user: User, db: State) -> List<LabRow> {
  viewer = db.viewer(user)
  db.all_labs(viewer).map((id, lab) => LabRow {
    id,
    details: LabDetails(lab),
    people: db.people_in(viewer, id).map(person => db.name_of(viewer, person)).sorted().join(", "),
    is_mine: viewer.lab_id == id,
  })
}

export mutation add(staff: Staff, edit db: State, edit tx: Tx, details: LabDetails) -> Text {
  id = tx.new_id()
  _ = save(edit db, db.manager(staff), id, details)
  id
}

export mutation update(
  staff: Staff,
  edit db: State,
  id: Text,
  change: Edit<LabDetails>,
) -> LabDetails {
  manager = db.manager(staff)
  details = change.over(LabDetails(db.lab(manager, id)))
  save(edit db, manager, id, details)
}

// Returns the details as they were saved.
fn save(edit db: State, manager: Viewer, id: Str, details: LabDetails) -> LabDetails {
  name = LabName.of(unicode.trim(details.name))
    else fail calls.invalid("Enter the lab's name.", field: "name")
  if db.lab_named(manager, name) is some(other) and other != id {
    fail calls.invalid("There's already a lab called {name}.", field: "name")
  }

  lab = Lab { name, research: details.research }
  db.put_lab(id, lab)
  LabDetails(lab)
}
