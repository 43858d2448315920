// What managers and admins do to other people's accounts. Each can change those of a lower rank,
// and admins can also demote or disable each other. Nobody can demote or disable themselves, so
// an admin is always left.
//
// Nothing here sets a password or an address, since whoever can do that can sign in as anyone, and
// read what's private to them. People choose their own passwords, by a link that's mailed to them.
import calls { Edit }
import fields
import server/backend { After, Staff, Tx }
import server/members
import server/password_reset
import ./account { UserName }
import ./account_mail
import ./roles
import ./roles { Role }
import ./state { database, State }

// If the role went to whoever joined first, a stranger could take over a new server. If no admin
// can sign in, a new ADMIN_EMAIL adds another, who can then disable the old ones.
pub fn add_first_admin() {
  members.add_admin_from_env_with(
    "ADMIN_EMAIL",
    "ADMIN_PASSWORD",
    database,
    Role.admin.rank(),
    (draft, admin) => { draft.state.put_name(admin.id, "Admin") },
  )
}

// Someone who has joined by themselves is `waiting` until they're put in a lab.
pub type Standing = waiting | invited | active | disabled

pub data Person {
  key id: Text,
  name: Text,
  email: Text,
  lab_id: Text?,
  lab: Text,
  role: Role,
  standing: Standing,
  is_invited: Bool,
  may_change: Bool,
  may_rename: Bool,
}

pub Person is fields.Fields

export query list(staff: Staff) -> List<Person> {
  db = database.state()
  manager = db.manager(staff)
  database.members().list().items.map(member => {
    lab_id = db.lab_id_of(manager, member.id)
    Person {
      id: member.id,
      name: db.name_of(manager, member.id),
      email: member.name,
      lab_id,
      lab: if lab_id is some(id) { db.lab(manager, id).name } else { "" },
      role: roles.with_rank(member.role),
      standing: standing_of(member, lab_id),
      is_invited: member.invited,
      may_change: state.may_manage(staff, member),
      may_rename: state.may_rename(staff, member),
    }
  })
}

fn standing_of(member: members.Member, lab_id: Text?) -> Standing {
  if member.disabled { return :disabled }
  if member.invited { return :invited }
  if lab_id is none and not roles.is_manager(member.role) { :waiting } else { :active }
}

// A name is looked up whenever it's shown, so the new one appears on all that the person has done.
export mutation rename(
  staff: Staff,
  edit db: State,
  edit tx: Tx,
  id: Text,
  name: Edit<UserName>,
) -> UserName {
  // Only an admin renames an equal, and nobody renames someone above them.
  claim if succeeds and id != staff.id {
    tx.members.get(id) is some(renamed)
      and (renamed.role < staff.role or renamed.role == staff.role >= Role.admin.rank())
  }

  // Nobody else's name changes.
  claim if succeeds { db.saved_name(id) == result }
  claim every other: Text {
    other == id or db.saved_name(other) == (old db).saved_name(other)
  }

  member = tx.members.get(id) else fail calls.not_found("That person no longer has an account.")
  if not state.may_rename(staff, member) {
    fail calls.forbidden("Only an admin can rename another manager or an admin.")
  }

  saved =
    UserName.of(db.name_of(db.manager(staff), id)) else panic("every account is saved with a name")
  chosen = name.over(saved)
  db.put_name(id, chosen)
  chosen
}

// A manager may place anyone, including themselves, since they may also work in a lab.
export mutation set_lab(
  staff: Staff,
  edit db: State,
  edit tx: Tx,
  id: Text,
  lab_id: Edit<Text?>,
) -> Text? {
  member = tx.members.get(id) else fail calls.not_found("That person no longer has an account.")
  chosen = lab_id.over(db.lab_id_of(db.manager(staff), id))

  // They'd be listed as someone who can vote for it.
  if member.disabled and chosen is not none {
    fail calls.invalid("Enable their account before you put them in a lab.")
  }

  db.place_person(id, chosen)
  chosen
}

// Adds a member, and mails them a link. Until they've used it, inviting them again sends a new one.
// Checking the mail settings needs a port, which a transaction can't use. So this returns `After`,
// and Invitation's `save` is the transaction.
export mutation invite(
  _: Staff,
  name: UserName,
  email: Text,
  lab_id: Text?,
  role: Role,
) -> After<Invitation, ()> {
  account_mail.check_can_send()
  After(Invitation { name, email, lab_id, role })
}

data Invitation { name: UserName, email: Text, lab_id: Text?, role: Role }

Invitation is backend.Change {
  fn save(self, staff: Staff, edit db: State, edit tx: Tx) {
    if @role is not :member { roles.check_is_admin(staff.role) }
    member = password_reset.invite(edit tx, @email, members.as_staff(staff), database)
    members.set_role(edit tx, member.id, @role.rank(), members.as_staff(staff), database)
    db.put_name(member.id, @name)
    db.place_person(member.id, @lab_id)
  }
}

// Removes someone who hasn't accepted, which ends their link and frees their address.
export mutation withdraw(staff: Staff, edit db: State, edit tx: Tx, id: Text) {
  members.withdraw_invitation(edit tx, id, members.as_staff(staff), database)
  db.forget_person(id)
}

export mutation set_role(staff: Staff, edit _db: State, edit tx: Tx, id: Text, role: Role) {
  roles.check_is_admin(staff.role)
  members.set_role(edit tx, id, role.rank(), members.as_staff(staff), database)
}

// For someone who has left. They're signed out and taken out of their lab, and their votes and
// comments stay.
export mutation set_disabled(
  staff: Staff,
  edit db: State,
  edit tx: Tx,
  id: Text,
  is_disabled: Bool,
) {
  if is_disabled {
    members.disable(edit tx, id, members.as_staff(staff), database)
    db.place_person(id, none)
  } else {
    members.enable(edit tx, id, members.as_staff(staff), database)
  }
}
