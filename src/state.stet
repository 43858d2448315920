// What the server saves. Rows are held in memory, and each change is synced to a log on disk before
// the reply is sent.
//
// The tables are private to this module. Other code reads them through access.stet, which asks who
// is looking, and writes them through the functions below, after which rules.stet has its say.
part access
part rules

import calls
import unicode
import server/backend { Staff, User }
import server/members
import server/saved_state
import server/store
import ./facility { Facility }
import ./records { Lab, LabIndexes, UserName }
import ./roles { Role }

pub type State {
  facility: Facility = facility.defaults,
  // By user id. Show these to others, and not email addresses.
  names: store.Table<Text, UserName> = store.Table(),
  labs: store.Table<Text, Lab, store.InMemory, LabIndexes> = store.Table(),
  lab_ids: store.Table<Text, Text> = store.Table(),  // each person's lab, by user id
}

pub State is store.Tables

pub const database = saved_state.Database<State>.new()

// Users sign in with an email address that they've shown is theirs. Their session is in a cookie.
pub const store_options: saved_state.Options = saved_state.Options {
  members: members.Options {
    token_transport: :cookie,
    names: :confirmed_emails,
    top_role: Role.admin.rank(),  // so that an admin who leaves can be removed by another
  },
}

// ## Writing rows

pub fn State.put_settings(edit self, take settings: Facility) { @facility = settings }
pub fn State.put_name(edit self, user_id: Str, name: UserName) { @names.put(user_id, name) }
pub fn State.put_lab(edit self, id: Str, take lab: Lab) { @labs.put(id, lab) }

// Puts someone in a lab, or in none.
pub fn State.place_person(edit self, user_id: Str, lab_id: Text?) {
  if lab_id is some(id) {
    if not @labs.has(id) { fail calls.not_found("There's no such lab.") }
    @lab_ids.put(user_id, id)
  } else {
    @lab_ids.remove(user_id)
  }
}

pub fn State.forget_person(edit self, user_id: Str) {
  @names.remove(user_id)
  @lab_ids.remove(user_id)
}
