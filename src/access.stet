// Who may see and do what. Queries and mutations get their rows from these functions, and don't
// test the caller themselves.
part of state

// Someone who belongs to the facility. Only this module can make one, and reading anything about
// the facility takes one, so no query can skip the check.
pub check Viewer { pub readonly id: Text, pub readonly is_manager: Bool }

pub fn State.viewer(self, user: User) -> Viewer {
  if not roles.is_manager(user.role) {
    fail calls.forbidden("The facility manager hasn't put you in a lab yet.")
  }

  Viewer { id: user.id, is_manager: true }
}

pub fn State.manager(self, staff: Staff) -> Viewer { Viewer { id: staff.id, is_manager: true } }

// ## People

// This is all that someone may see while they wait to be put in a lab.
pub fn State.own_name(self, user: User) -> Text { @names.get(user.id) else "" }

pub fn State.name_of(self, _viewer: Viewer, user_id: Str) -> Text { @names.get(user_id) else "" }

// ## Labs

// By id, in the order that they were added.
pub fn State.all_labs(self, _viewer: Viewer) -> Map<Text, Lab> { @labs.all().to_map() }

pub fn State.lab(self, _viewer: Viewer, id: Str) -> Lab {
  @labs.get(id) else fail calls.not_found("There's no such lab.")
}

// Returns the id of the lab with this name, whatever its case.
pub fn State.lab_named(self, _viewer: Viewer, name: Str) -> Text? {
  (id, _) = try @labs.find(it => it.name, unicode.name_key(name))
  id
}
