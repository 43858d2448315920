// What a manager reads before retiring a lab.
import widgets/dialog
import ../../src/retiring { Retirement }
import ./words

pub view ConfirmRetirement(retirement: Retirement, on.confirm, on.close) {
  <dialog.AlertDialog
    class="dialog-form"
    aria-label="Retire {retirement.name}?"
    on.close={on.close()}
  >
    // The focus starts here, since a long list would otherwise be scrolled past to a button.
    <h2 tabindex="-1" autofocus>"Retire {retirement.name}?"</h2>
    <p>{describe(retirement)}</p>
    if not retirement.motions.is_empty() {
      <p class="alert warning">
        "It has a seat on each unfinished motion below. Those seats still count, with nobody to cast or change their votes."
      </p>
      <ul class="list whole" aria-label="Unfinished motions">
        for motion in retirement.motions {
          <li>
            <div>
              <span>"Motion {motion.number}: {motion.title}"</span>
              <small>
                "{retirement.name} {if motion.has_voted { "has voted" } else { "hasn't voted" }}"
              </small>
            </div>
          </li>
        }
      </ul>
    }
    <footer>
      <button class="danger" on.click={on.confirm()}>"Retire it"</button>
      <button on.click={on.close()}>"Cancel"</button>
    </footer>
  </dialog.AlertDialog>
}

fn describe(retirement: Retirement) -> Text {
  people = if retirement.people.is_empty() {
    "Nobody is in it."
  } else {
    "Its people will be in no lab: {retirement.people.join(", ")}."
  }

  seat = if retirement.keeps_seat_in is some(month) {
    "This month's seats are settled, so it keeps its seat until the end of {words.month_name(month)}, with nobody to cast its vote. It gets no seat after that."
  } else if retirement.motions.is_empty() {
    "It will hold no seat from now on."
  } else {
    "It won't be seated again."
  }

  "{people} {seat} This can't be undone."
}
