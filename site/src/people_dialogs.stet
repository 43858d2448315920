// The manager's forms for inviting someone, renaming them and putting them in a lab.
import editing { Draft }
import widgets/dialog
import widgets/toasts
import ../../src/account { UserName }
import ../../src/labs { LabRow }
import ../../src/people { Person }
import ../../src/roles { Role }
import ./layout { Field, Hinted }
import ./people_screen { role_label }

pub view Invite(all_labs: [LabRow], is_admin: Bool, on.close) {
  var chosen = ""

  <dialog.Dialog class="dialog-form" aria-label="Invite someone" on.close={on.close()}>
    <h2>"Invite someone"</h2>
    <form
      on.submit={
        await Server.people.invite(form)
        toasts.show("The invitation is on its way.", kind: :success)
        on.close()
      }
    >
      <Field label="Their name" name="name" required autocomplete="off"/>
      <Field label="Their email" name="email" type="email" required autocomplete="off"/>
      <label>
        "Their lab"
        <select name="lab_id" on.change={@chosen = value}>
          <LabOptions all_labs={all_labs} chosen={@chosen}/>
        </select>
      </label>
      <label>
        "Their role"
        <select name="role">
          for role in Role.all.filter(it => is_admin or it is :member) key role {
            <option value={role}>{role_label(role)}</option>
          }
        </select>
      </label>
      if is_admin {
        <p class="muted">
          "A manager runs the labs and seats. An admin also gives roles, and can demote or disable any other admin, including you."
        </p>
      }
      <footer>
        <button class="primary">"Send invitation"</button>
        <button type="button" on.click={on.close()}>"Cancel"</button>
      </footer>
    </form>
  </dialog.Dialog>
}

pub view Rename(person: Person, on.close) {
  var draft = Draft.of(UserName(person.name))

  <dialog.Dialog class="dialog-form" aria-label="Change a name" on.close={on.close()}>
    <h2>"Rename {person.name}"</h2>
    <form
      edits={edit @draft}
      key={person.id}
      on.submit={
        await Server.people.rename(person.id, form)
        on.close()
      }
    >
      <Hinted hint="It's shown beside every vote, motion and comment from {person.email}, including past ones.">
        <Field label="Name" value={edit @draft} required autocomplete="off"/>
      </Hinted>
      <footer>
        <button class="primary">"Save"</button>
        <button type="button" on.click={on.close()}>"Cancel"</button>
      </footer>
    </form>
  </dialog.Dialog>
}

pub view ChooseLab(person: Person, all_labs: [LabRow], on.close) {
  var draft = Draft.of(person.lab_id)

  <dialog.Dialog class="dialog-form" aria-label="Choose a lab" on.close={on.close()}>
    <h2>"Which lab is {person.name} in?"</h2>
    <form
      edits={edit @draft}
      key={person.id}
      on.submit={
        await Server.people.set_lab(person.id, form)
        on.close()
      }
    >
      <label>
        "Their lab"
        <select value={edit @draft}>
          <LabOptions all_labs={all_labs} chosen={@draft.text()}/>
        </select>
      </label>
      <p class="muted">"Whoever signs in as {person.email} will be able to cast its vote."</p>
      <footer>
        <button class="primary">"Save"</button>
        <button type="button" on.click={on.close()}>"Cancel"</button>
      </footer>
    </form>
  </dialog.Dialog>
}

// A lab that's retired while it's chosen stays, so that the form is refused. If its option went,
// the form would be sent with no lab.
view LabOptions(all_labs: [LabRow], chosen: Str) {
  <option value="">"No lab"</option>
  for lab in all_labs.sorted_by(lab => lab.details.name.lower_ascii()) {
    if lab.retired_on is not none and lab.id != chosen { continue }
    <option value={lab.id}>{lab.details.name}</option>
  }
}
