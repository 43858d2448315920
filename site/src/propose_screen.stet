// The form for a new motion, beside the labs that would vote on it.
import calls
import icons { Icon }
import locale
import router
import ../../share/parties { Parties }
import ../../src/proposing
import ./layout { Field, RetiredBadge, Shell }
import ./timetable { TimetableList }

view ProposeScreen(again: Int? = none) at "/propose" in Shell {
  live prospect = await Server.proposing.prospect(again)
  live parties = calls.deciding_on(Parties(@prospect.proposer, @prospect.voters))
  live dates = @prospect.dates

  <title>"Propose a motion"</title>
  <header>
    <hgroup>
      <h1>"Propose a motion"</h1>
      <p>"On behalf of {@prospect.proposer}"</p>
    </hgroup>
  </header>
  <div class="with-aside">
    <form
      class="card"
      on.submit={
        receipt = await Server.proposing.open(@parties.seen, @dates, form)
        :opened(number) = receipt else fail calls.invalid(
          "The terms have changed, so the motion wasn't opened. Check who would vote and when, and open it again."
        )
        router.push("/motions/{number}")
      }
    >
      <Field
        label="Title"
        name="title"
        value={@prospect.title}
        placeholder="Cap weekday bookings at four hours"
        required
        autofocus
      />
      <div>
        <label>
          "Wording"
          <textarea
            class="tall"
            name="wording"
            value={@prospect.wording}
            placeholder="What should change, from when, and why?"
            required
          ></textarea>
        </label>
      </div>
      if @dates.timetable is some(timetable) {
        <TimetableList timetable={timetable} deadline={@dates.deadline}/>
        <p class="muted">
          "Until the wording locks, your lab can revise it and other labs can offer amendments."
        </p>
      } else {
        <p class="muted">
          "The wording can't be changed once it's open, so that everyone votes on the same text."
        </p>
      }
      <footer>
        <button class="primary">
          if @dates.timetable is none { "Open for voting" } else { "Open for discussion" }
        </button>
        <button type="button" on.click={router.push("/motions")}>"Cancel"</button>
      </footer>
    </form>
    <aside class="card stack">
      <h2>"Who would vote"</h2>
      <ul class="list">
        for voter in @prospect.voters {
          <li>
            <Icon name={icons.armchair}/>
            <div>{voter.lab}</div>
            if voter.is_retired { <RetiredBadge/> }
          </li>
        }
      </ul>
      <p class="muted">
        "It would need a yes from {@prospect.needed} of them by the end of {locale.date(@dates.deadline.day, :month_and_day)}. They keep their votes even if the month changes."
      </p>
    </aside>
  </div>
}
