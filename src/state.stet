// What the server saves. Rows are held in memory, and each change is synced to a log on disk before
// the reply is sent.
//
// The tables are private to this module. Other code reads them through access.stet, which asks who
// is looking, and writes them through the functions below, after which rules.stet has its say.
part access
part rules

import calls
import unicode
import server/backend { Staff, User }
import server/members
import server/saved_state
import server/store
import ./records { Lab, LabIndexes, UserName }
import ./roles { Role }

pub type State {
  // By user id. Show these to others, and not email addresses.
  names: store.Table<Text, UserName> = store.Table(),
  labs: store.Table<Text, Lab, store.InMemory, LabIndexes> = store.Table(),
}

pub State is store.Tables

pub const database = saved_state.Database<State>.new()

// Users sign in with an email address that they've shown is theirs. Their session is in a cookie.
pub const store_options: saved_state.Options = saved_state.Options {
  members: members.Options {
    token_transport: :cookie,
    names: :confirmed_emails,
    top_role: Role.admin.rank(),  // so that an admin who leaves can be removed by another
  },
}

// ## Writing rows

pub fn State.put_name(edit self, user_id: Str, name: UserName) { @names.put(user_id, name) }
pub fn State.forget_person(edit self, user_id: Str) { @names.remove(user_id) }
pub fn State.put_lab(edit self, id: Str, take lab: Lab) { @labs.put(id, lab) }
