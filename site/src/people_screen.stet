// The manager's list of accounts. For anyone else the query is refused, and they get the error
// page.
import icons { Icon }
import extra/data_table
import widgets/menus
import ../../src/account
import ../../src/labs
import ../../src/people { Person, Standing }
import ../../src/roles { Role }
import ./layout { Shell }
import ./people_dialogs { ChooseLab, Invite, Rename }

view PeopleScreen() at "/people" in Shell {
  live everyone = await Server.people.list()
  live all_labs = await Server.labs.list()
  live me = await Server.account.me()
  live columns = [
    data_table.column("name", "Person", also_shows: ["email"]),
    data_table.column("lab", "Lab", filter: true),
    data_table.column("role", "Role"),
    data_table.column("standing", "Status"),
    data_table.actions_column("More"),
  ]
  live table =
    data_table.table(@everyone, person => person.id, @columns, default_sort: "standing,name")
  var is_inviting = false
  var placing_id: Text? = none
  var renaming_id: Text? = none

  <title>"People"</title>
  <header>
    <hgroup>
      <h1>"People"</h1>
      <p>"Anyone you put in a lab can propose motions and cast that lab's vote."</p>
    </hgroup>
    <button class="primary" on.click={@is_inviting = true}>
      <Icon name={icons.user_plus}/>"Invite someone"
    </button>
  </header>
  <data_table.DataTable table={@table} label="People">
    view cell(person, field) {
      match field {
        "name" => <div class="two-lines">
          <strong>{person.name}</strong>
          <small>{person.email}</small>
        </div>
        "lab" => <button
          class="link"
          aria-label="Choose a lab for {person.email}"
          on.click={@placing_id = person.id}
        >
          if person.lab_id is none { "Choose a lab" } else { {person.lab} }
        </button>
        "role" => "{role_label(person.role)}"
        "standing" => <StandingLabel standing={person.standing}/>
        else => if person.may_rename {
          <PersonMenu person={person} is_admin={@me.is_admin} on.rename={@renaming_id = person.id}/>
        }
      }
    }
  </data_table.DataTable>
  if @is_inviting {
    <Invite all_labs={@all_labs} is_admin={@me.is_admin} on.close={@is_inviting = false}/>
  }
  if @everyone.first_where(person => person.id == @placing_id) is some(person) {
    <ChooseLab person={person} all_labs={@all_labs} on.close={@placing_id = none}/>
  }
  if @everyone.first_where(person => person.id == @renaming_id) is some(person) {
    <Rename person={person} on.close={@renaming_id = none}/>
  }
}

pub table role_label(role: Role) -> Str {
  :member  => "Member"
  :manager => "Manager"
  :admin   => "Admin"
}

view StandingLabel(standing: Standing) {
  match standing {
    :waiting => <span class="status warning">"Needs a lab"</span>
    :invited => <span class="status primary">"Invited"</span>
    :active => <span class="status success">"Active"</span>
    :disabled => <span class="status">"Disabled"</span>
  }
}

view PersonMenu(person: Person, is_admin: Bool, on.rename) {
  live is_disabled = person.standing is :disabled

  <menus.Menu class="ghost icon" aria-label="More for {person.email}">
    view label() { <Icon name={icons.ellipsis}/> }
    <menus.MenuItem on.click={on.rename()}>"Rename"</menus.MenuItem>
    if person.may_change {
      for role in Role.all.filter(it => is_admin and it != person.role) key role {
        <menus.MenuItem on.click={Server.people.set_role(person.id, role)}>
          "Make {role.name}"
        </menus.MenuItem>
      }
      <menus.MenuItem on.click={Server.people.set_disabled(person.id, not @is_disabled)}>
        if @is_disabled { "Enable account" } else { "Disable account" }
      </menus.MenuItem>
      if person.is_invited {
        <menus.MenuItem on.click={Server.people.withdraw(person.id)}>
          "Withdraw invitation"
        </menus.MenuItem>
      }
    }
  </menus.Menu>
}
