// One amendment, where the proposing lab answers it, and the list of them all.
import widgets/dialog
import ../../src/amendment { Decision, Standing }
import ../../src/amendments { AmendmentRow }
import ../../src/motions
import ./changes { ComparedText }
import ./layout { Shell }
import ./motion_parts { MotionLink }
import ./words

view AmendmentScreen(number: Int, id: Int) at "/motions/{number}/amendments/{id}" in Shell {
  live motion = await Server.motions.one(number)
  live shown = await Server.amendments.one(number, id)

  <title>"Amendment {id} to motion {number}"</title>
  <header>
    <hgroup>
      <h1>"Amendment {id}"</h1>
      <MotionLink motion={@motion.summary}/>
    </hgroup>
    <StandingBadge standing={@shown.row.standing}/>
  </header>
  <p class="credits written">{credits_of(@shown.row)}</p>
  <ComparedText content={@shown.content} before={@shown.before} before_version={@shown.row.base}/>
  if @shown.may_decline {
    if @shown.refusal is some(reason) { <p class="alert">{reason}</p> }
    <div class="row">
      if @shown.refusal is none {
        <button class="primary" on.click={await answer(number, @shown.row, :accept)}>
          "Accept"
        </button>
      }
      <button on.click={await answer(number, @shown.row, :decline)}>"Decline"</button>
    </div>
  }
}

fn answer(number: Int, row: AmendmentRow, decision: Decision) {
  (verb, effect) = match decision {
    :accept => (
      "Accept",
      "Its text becomes version {row.base + 1}, and any other amendment that's waiting goes out of date.",
    )
    :decline => ("Decline", "The wording stays as it is.")
  }

  is_sure = await dialog.confirm(
    "{verb} this amendment?",
    detail: "{effect} Your answer is final.",
    accept: "{verb} it",
  )

  if is_sure { await Server.amendments.answer(number, row.id, decision) }
}

pub view AmendmentList(number: Int, rows: [AmendmentRow]) {
  <div id="amendments">
    <h2>"Amendments"</h2>
    if rows.is_empty() { <p class="muted">"No amendment has been offered."</p> }
    <ul class="list whole">
      for row in rows {
        <li>
          <div class="two-lines">
            <a href="/motions/{number}/amendments/{row.id}">
              "Amendment {row.id}, to version {row.base}"
            </a>
            <small>{credits_of(row)}</small>
          </div>
          <StandingBadge standing={row.standing}/>
        </li>
      }
    </ul>
  </div>
}

view StandingBadge(standing: Standing) {
  match standing {
    :waiting => <span class="badge primary">"Waiting"</span>
    :accepted => <span class="badge success">"Accepted"</span>
    :declined => <span class="badge danger">"Declined"</span>
    :out_of_date => <span class="badge">"Out of date"</span>
    :not_taken_up => <span class="badge">"Not taken up"</span>
  }
}

fn credits_of(row: AmendmentRow) -> Text {
  written = words.describe_credit("Written", row.written)
  answered = row.answered else return written
  verb = if row.standing is :accepted { "Accepted" } else { "Declined" }
  "{written} {words.describe_credit(verb, answered)}"
}
