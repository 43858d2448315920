// Where a manager puts the labs in groups and shares out the seats. The calendar that this would
// give is shown as they go, and nothing changes until they publish.
import calls
import editing { Draft }
import icons { Icon }
import widgets/dialog
import widgets/toasts
import ../../src/labs { LabRow }
import ../../src/plans { Allocation, Planning, SeatCount, Usage }
import ../../src/schedule { Group }
import ./layout { Field, Shell }
import ./seat_tables { SeatTables }
import ./words

view PlanScreen() at "/plan" in Shell {
  live planning = await Server.plans.planning()
  live rows = await Server.labs.list()
  live all_labs = @rows.filter(lab => lab.retired_on is none)

  <title>"Seat plan"</title>
  <hgroup>
    <h1>"Seat plan"</h1>
    <p>
      if @planning.starts_at_once {
        "Until the first motion is opened or the month ends, a plan takes effect at once."
      } else {
        "This month's seats are settled. Any change that you publish starts on {words.first_of(@planning.starts)}."
      }
    </p>
  </hgroup>
  if @planning.has_change_waiting { <WaitingChange planning={@planning}/> }
  if @all_labs.is_empty() {
    <div class="empty">
      <Icon name={icons.flask_conical}/>
      <h2>"There are no labs to seat yet"</h2>
      <a class="button primary" href="/labs">"Add labs"</a>
    </div>
  } else {
    <PlanEditor planning={@planning} all_labs={@all_labs}/>
  }
}

view WaitingChange(planning: Planning) {
  live decision = calls.deciding_on(planning.allocation)

  <div class="alert primary row">
    <p>"The plan below has been published, and starts on {words.first_of(planning.starts)}."</p>
    <button
      class="small end"
      on.click={
        is_sure = await dialog.confirm(
          "Cancel the change?",
          detail: "This month's plan will go on, without any lab that has been retired.",
          accept: "Cancel it",
          decline: "Keep it",
        )

        if is_sure { await Server.plans.cancel_change(@decision.seen) }
      }
    >
      "Cancel the change"
    </button>
  </div>
}

view PlanEditor(planning: Planning, all_labs: [LabRow]) {
  var draft = Draft.of(planning.allocation)
  live starts = calls.deciding_on(planning.starts)
  live is_changed = @draft.value() != planning.allocation
  live latest = Server.plans.preview(@draft.value() else planning.allocation)
  live preview = calls.keep_previous(@latest)

  <form
    class="plan with-aside"
    edits={edit @draft}
    key={1}
    on.submit={
      await Server.plans.publish(@starts.seen, form)
      toasts.show("The plan has been published.", kind: :success)
    }
  >
    <ul class="list card" aria-label="Labs">
      for lab in all_labs.sorted_by(lab => lab.details.name.lower_ascii()) {
        at = @draft.labs.find_where(it => it.lab_id.value() == lab.id) else continue
        <LabUsage lab={lab} usage={edit @draft.labs[at].usage}/>
      }
    </ul>
    <div class="stack seats">
      <GroupSeats
        group={:heavy}
        labs={count_of(@draft, all_labs, :heavy)}
        seats={edit @draft.heavy_seats}
      />
      <GroupSeats
        group={:light}
        labs={count_of(@draft, all_labs, :light)}
        seats={edit @draft.light_seats}
      />
      <div role="status">
        match @preview.value {
          some(:problem(reason)) => <p class="alert warning">{reason}</p>
          some(:works(seats, needed, _)) => <p>
            "With {seats.with_noun("seat", "seats")} in all, a motion needs {needed} to vote yes."
          </p>
          none => {}
        }
      </div>
      <div class="row">
        <button class="primary" disabled={not @is_changed}>
          if planning.starts_at_once {
            "Publish now"
          } else {
            "Publish for {words.month_name(planning.starts)}"
          }
        </button>
        if @is_changed {
          <button type="button" class="ghost" on.click={@draft.set(planning.allocation)}>
            "Undo my changes"
          </button>
        }
      </div>
    </div>
  </form>
  if @preview.value is some(:works(_, _, calendar)) {
    <section class="stack preview">
      <h2>"The year from {words.month_and_year(planning.starts)}, with this plan"</h2>
      <SeatTables calendar={calendar}/>
    </section>
  }
}

// The draft may have a lab that has been retired since it was begun.
fn count_of(draft: Draft<Allocation>, all_labs: [LabRow], usage: Usage) -> Int {
  draft.labs.count(
    lab => lab.usage.value() == usage and all_labs.any(it => it.id == lab.lab_id.value())
  )
}

table usage_label(usage: Usage) -> Str {
  :heavy   => "Heavy"
  :light   => "Light"
  :neither => "No seat"
}

view LabUsage(lab: LabRow, edit usage: Draft<Usage>) {
  <li>
    <div>{lab.details.name}<small>{lab.details.research}</small></div>
    <div class="usage" role="radiogroup" aria-label={lab.details.name}>
      for choice in Usage.all key choice {
        <label class="{choice.name}-users">
          <input
            type="radio"
            aria-label="{lab.details.name}: {usage_label(choice)}"
            value={choice}
            checked={edit @usage}
          />
          "{usage_label(choice)}"
        </label>
      }
    </div>
  </li>
}

view GroupSeats(group: Group, labs: Int, edit seats: Draft<SeatCount>) {
  live count = @seats.value() else 0

  <div class="card stack group {group.name}-users">
    <h2 class="group-name">"{words.group_name(group)}"</h2>
    <Field label="Seats for {group.name} users" type="number" min="0" value={edit @seats} required/>
    <p class="muted">
      if 0 < @count <= labs {
        "{labs.with_noun("lab", "labs")}, each seated {words.percent(@count, labs)} of the time"
      } else {
        {labs.with_noun("lab", "labs")}
      }
    </p>
  </div>
}
