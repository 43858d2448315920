// Every lab at the facility. A manager adds and edits them here.
import editing { Draft }
import icons { Icon }
import extra/data_table
import widgets/dialog
import ../../src/labs { LabDetails, LabRow }
import ./layout { Field, Shell }
import ./words
import ../../src/account

view LabsScreen() at "/labs" in Shell {
  live me = await Server.account.me()
  live rows = await Server.labs.list()
  live columns = lab_columns(@me.is_manager)
  live table = data_table.table(@rows, lab => lab.id, @columns, default_sort: "details.name")
  var is_adding = false
  var edited_id: Text? = none

  <title>"Labs"</title>
  <header>
    <hgroup>
      <h1>"Labs"</h1>
      <p>"Every lab can propose a motion and comment, whether or not it's seated."</p>
    </hgroup>
    if @me.is_manager {
      <button class="primary" on.click={@is_adding = true}>
        <Icon name={icons.plus}/>"Add labs"
      </button>
    }
  </header>
  <data_table.DataTable table={@table} label="Labs" empty="No labs have been added yet.">
    view cell(lab, field) {
      match field {
        "details.name" => <div class="two-lines">
          <strong class.mine={lab.is_mine}>{lab.details.name}</strong>
          <small>{lab.details.research}</small>
        </div>
        "people" => if lab.people.is_empty() {
          <span class="muted">"Nobody yet"</span>
        } else {
          {lab.people}
        }
        "group" => if lab.group is some(group) {
          <span class="group-name {group.name}-users">"{words.group_name(group)}"</span>
        } else {
          <span class="muted">"No group"</span>
        }
        "next_turn" => <NextTurn lab={lab}/>
        else => <button
          class="ghost icon"
          aria-label="Edit {lab.details.name}"
          on.click={@edited_id = lab.id}
        >
          <Icon name={icons.pencil}/>
        </button>
      }
    }
  </data_table.DataTable>
  if @is_adding { <AddLabs on.close={@is_adding = false}/> }
  if @rows.first_where(lab => lab.id == @edited_id) is some(lab) {
    <EditLab lab={lab} on.close={@edited_id = none}/>
  }
}

view NextTurn(lab: LabRow) {
  if lab.is_seated {
    <span class="badge success">"Seated now"</span>
  } else if lab.next_turn is some(day) {
    {words.month_and_year(day.year_month())}
  } else {
    <span class="muted">"None planned"</span>
  }
}

fn lab_columns(is_manager: Bool) -> List<data_table.Column> {
  var columns: List<data_table.Column> = [
    data_table.column("details.name", "Lab", also_shows: ["details.research"]),
    data_table.column("group", "Group"),
    data_table.column("next_turn", "Next seat"),
    data_table.column("people", "People", sortable: false, cell_class: "wrap"),
  ]

  if is_manager { columns.push(data_table.actions_column("Edit")) }
  columns
}

// This stays open after each lab, since a manager who is setting up has many to add.
view AddLabs(on.close) {
  var draft = Draft<LabDetails>.blank()
  var last_added = ""

  <dialog.Dialog class="dialog-form" aria-label="Add labs" on.close={on.close()}>
    <h2>"Add labs"</h2>
    <form
      edits={edit @draft}
      key={1}
      on.submit={
        name = @draft.name.text()
        _ = await Server.labs.add(form)
        @last_added = name
        form.reset()
        Window.focus("lab-name")
      }
    >
      <LabFields lab={edit @draft}/>
      <p role="status" class="success">
        if not @last_added.is_empty() {
          "Added {@last_added}. To seat it, give it a group in the seat plan."
        }
      </p>
      <footer>
        <button class="primary">"Add lab"</button>
        <button type="button" on.click={on.close()}>"Done"</button>
      </footer>
    </form>
  </dialog.Dialog>
}

view EditLab(lab: LabRow, on.close) {
  var draft = Draft.of(lab.details)

  <dialog.Dialog class="dialog-form" aria-label="Edit a lab" on.close={on.close()}>
    <h2>"Edit {lab.details.name}"</h2>
    <form
      edits={edit @draft}
      key={lab.id}
      on.submit={
        await Server.labs.update(lab.id, form)
        on.close()
      }
    >
      <LabFields lab={edit @draft}/>
      <footer>
        <button class="primary">"Save"</button>
        <button type="button" on.click={on.close()}>"Cancel"</button>
      </footer>
    </form>
  </dialog.Dialog>
}

view LabFields(edit lab: Draft<LabDetails>) {
  <Field id="lab-name" label="Name" value={edit @lab.name} placeholder="Okafor Lab" required/>
  <Field label="Research area" value={edit @lab.research} placeholder="Optional"/>
}
