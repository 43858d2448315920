// Every lab at the facility. A manager adds, edits and retires them here.
import calls { Seen }
import editing { Draft }
import icons { Icon }
import locale
import extra/data_table
import widgets/dialog
import widgets/toasts
import ../../src/labs { LabDetails, LabRow }
import ../../src/retiring { Retirement }
import ./layout { Field, Shell }
import ./retire_dialog { ConfirmRetirement }
import ./words
import ../../src/account

view LabsScreen() at "/labs" in Shell {
  live me = await Server.account.me()
  live rows = await Server.labs.list()
  live columns = lab_columns(@me.is_manager)
  live active = @rows.filter(lab => lab.retired_on is none)
  live retired = @rows.filter(lab => lab.retired_on is not none)
  live table = data_table.table(@active, lab => lab.id, @columns, default_sort: "details.name")
  var is_adding = false
  var edited_id: Text? = none
  var to_retire: Retirement? = none

  // These belong to the screen, since the lab's row may go before the reply comes.
  action ask_to_retire(id: Text) {
    skip if running

    @to_retire = await Server.retiring.prospect(id)
  }

  action retire(shown: Retirement) {
    queue if running

    @to_retire = none

    // allow(unchecked-edit): `shown` is just what they confirmed, and no refresh changes it.
    receipt = await Server.retiring.retire(Seen.of(shown))
    if receipt is :motions_changed {
      fail calls.invalid(
        "{shown.name}'s unfinished motions changed while you were deciding, so it wasn't retired. Check them, and try again."
      )
    }

    toasts.show("{shown.name} has been retired.", kind: :success)
  }

  <title>"Labs"</title>
  <header>
    <hgroup>
      <h1>"Labs"</h1>
      <p>"Every lab can propose a motion and comment, whether or not it's seated."</p>
    </hgroup>
    if @me.is_manager {
      <button class="primary" on.click={@is_adding = true}>
        <Icon name={icons.plus}/>"Add labs"
      </button>
    }
  </header>
  <data_table.DataTable
    table={@table}
    label="Labs"
    empty={
      if @retired.is_empty() {
        "No labs have been added yet."
      } else {
        "Every lab has been retired."
      }
    }
  >
    view cell(lab, field) {
      match field {
        "details.name" => <NameAndResearch lab={lab}/>
        "people" => if lab.people.is_empty() {
          <span class="muted">"Nobody yet"</span>
        } else {
          {lab.people}
        }
        "group" => if lab.group is some(group) {
          <span class="group-name {group.name}-users">"{words.group_name(group)}"</span>
        } else {
          <span class="muted">"No group"</span>
        }
        "next_turn" => <NextTurn lab={lab}/>
        else => <div class="row lab-actions">
          <button
            class="ghost small"
            aria-label="Retire {lab.details.name}"
            on.click={ask_to_retire(lab.id)}
          >
            "Retire"
          </button>
          <EditButton lab={lab} on.click={@edited_id = lab.id}/>
        </div>
      }
    }
  </data_table.DataTable>
  <RetiredLabs
    rows={@retired}
    search={@table.shown_query.search}
    is_manager={@me.is_manager}
    on.choose={@edited_id = value}
  />
  if @is_adding { <AddLabs on.close={@is_adding = false}/> }
  if @rows.first_where(lab => lab.id == @edited_id) is some(lab) {
    <EditLab lab={lab} on.close={@edited_id = none}/>
  }
  if @to_retire is some(shown) {
    <ConfirmRetirement retirement={shown} on.confirm={retire(shown)} on.close={@to_retire = none}/>
  }
}

// These have a table of their own, so that they come last however the others are sorted.
view RetiredLabs(rows: List<LabRow>, search: Text, is_manager: Bool, on.choose: Text) {
  live columns = retired_columns(is_manager)
  live query = data_table.Query { search, page_size: 1_000_000 }
  live by_name = rows.sorted_by(lab => lab.details.name.lower_ascii())
  live table = data_table.table(@by_name, lab => lab.id, @columns, @query)

  if @table.total != 0 {
    <section class="stack retired-labs">
      <h2>"Retired labs"</h2>
      <data_table.Table table={@table} label="Retired labs">
        view cell(lab, field) {
          match field {
            "details.name" => <NameAndResearch lab={lab}/>
            "retired_on" => if lab.retired_on is some(day) {
              "Retired on {locale.date(day, :long)}"
            }
            "next_turn" => if lab.is_seated {
              "Seated until this month ends"
            } else {
              <span class="muted">"None"</span>
            }
            else => <EditButton lab={lab} on.click={on.choose(lab.id)}/>
          }
        }
      </data_table.Table>
    </section>
  }
}

view NameAndResearch(lab: LabRow) {
  <div class="two-lines">
    <strong class.mine={lab.is_mine}>{lab.details.name}</strong>
    <small>{lab.details.research}</small>
  </div>
}

view EditButton(lab: LabRow, ...button) {
  <button class="ghost icon" aria-label="Edit {lab.details.name}" ...>
    <Icon name={icons.pencil}/>
  </button>
}

view NextTurn(lab: LabRow) {
  if lab.is_seated {
    <span class="badge success">"Seated now"</span>
  } else if lab.next_turn is some(day) {
    {words.month_and_year(day.year_month())}
  } else {
    <span class="muted">"None planned"</span>
  }
}

fn lab_columns(is_manager: Bool) -> List<data_table.Column> {
  var columns: List<data_table.Column> = [
    data_table.column("details.name", "Lab", also_shows: ["details.research"]),
    data_table.column("group", "Group"),
    data_table.column("next_turn", "Next seat"),
    data_table.column("people", "People", sortable: false, cell_class: "wrap"),
  ]

  if is_manager {
    columns.push(data_table.actions_column("Retire or edit", width: 128))
  }

  columns
}

fn retired_columns(is_manager: Bool) -> List<data_table.Column> {
  var columns: List<data_table.Column> = [
    data_table.column("details.name", "Lab", sortable: false, cell_class: "wrap", also_shows: [
      "details.research",
    ]),
    data_table.column("retired_on", "Status", sortable: false),
    data_table.column("next_turn", "Next seat", sortable: false),
  ]

  if is_manager { columns.push(data_table.actions_column("Edit")) }
  columns
}

// This stays open after each lab, since a manager who is setting up has many to add.
view AddLabs(on.close) {
  var draft = Draft<LabDetails>.blank()
  var last_added = ""

  <dialog.Dialog class="dialog-form" aria-label="Add labs" on.close={on.close()}>
    <h2>"Add labs"</h2>
    <form
      edits={edit @draft}
      key={1}
      on.submit={
        name = @draft.name.text()
        _ = await Server.labs.add(form)
        @last_added = name
        form.reset()
        Window.focus("lab-name")
      }
    >
      <LabFields lab={edit @draft}/>
      <p role="status" class="success">
        if not @last_added.is_empty() {
          "Added {@last_added}. To seat it, give it a group in the seat plan."
        }
      </p>
      <footer>
        <button class="primary">"Add lab"</button>
        <button type="button" on.click={on.close()}>"Done"</button>
      </footer>
    </form>
  </dialog.Dialog>
}

view EditLab(lab: LabRow, on.close) {
  var draft = Draft.of(lab.details)

  <dialog.Dialog class="dialog-form" aria-label="Edit a lab" on.close={on.close()}>
    <h2>"Edit {lab.details.name}"</h2>
    <form
      edits={edit @draft}
      key={lab.id}
      on.submit={
        await Server.labs.update(lab.id, form)
        on.close()
      }
    >
      <LabFields lab={edit @draft}/>
      <footer>
        <button class="primary">"Save"</button>
        <button type="button" on.click={on.close()}>"Cancel"</button>
      </footer>
    </form>
  </dialog.Dialog>
}

view LabFields(edit lab: Draft<LabDetails>) {
  <Field id="lab-name" label="Name" value={edit @lab.name} placeholder="Okafor Lab" required/>
  <Field label="Research area" value={edit @lab.research} placeholder="Optional"/>
}
