// The steps and the readings that more than one file of tests uses. Those for accounts are where
// Stet's starter has them, in account.tests and people.tests.
import calls { Edit, ExportCall, Seen }
import test_tabs { BrowserTab, css }
import time
import server/scenarios { Checkpoint, Reply, TestClient, checkpoint, last_as_reply, wait }
import ../share/parties { Parties }
import ./account { signed_in }
import ./amendment { Decision }
import ./amendments
import ./facility { DiscussionDays }
import ./labs { LabDetails }
import ./motion { Choice, Effect, Title, Wording }
import ./motions { Summary }
import ./people { id_of, invited }
import ./plans { Allocation, Placement }
import ./proposing
import ./retiring
import ./setup { Settings }
import ./versions { Credit }
import ./voting
import ./voting { LabVote }
import ./wording { Content }

// ## Time and the network

// Takes a time in 2027, in UTC, such as "03-08 23:59". Use `wait` only where a length of time is
// what matters.
pub fn wait_until(day_and_time: Str) {
  then = time.parse("2027-{day_and_time.replace(" ", "T")}:00Z") else panic("that's not a time")
  wait(Duration.from_ms(then.ms() - checkpoint().at))
}

// Presses a button. What happens `meanwhile` reaches the server first, unheard by the page.
pub fn click_too_late(tab: BrowserTab, button: Str, meanwhile: fn()) {
  tab.set_network(:late_request(1500ms))
  tab.click(button)
  meanwhile()
  wait(3s)
}

// ## Settings

pub fn change_settings(manager: TestClient, change: fn(edit Settings)) {
  _ = manager.send(change_of_settings(manager, settings => change(edit settings)))
}

// The call that makes that change to the settings as they are now.
pub fn change_of_settings(manager: TestClient, change: fn(edit Settings)) -> ExportCall<Settings> {
  saved = manager.send(Server.setup.settings())
  var changed = copy saved
  change(edit changed)
  Server.setup.save(Edit.of(saved, changed))
}

pub fn set_time_zone(manager: TestClient, time_zone: Str) {
  change_settings(manager, settings => { settings.time_zone = time_zone })
}

pub fn set_discussion_days(manager: TestClient, days: DiscussionDays) {
  change_settings(manager, settings => { settings.discussion_days = days })
}

// ## Labs and their people

// Returns the new lab's id.
pub fn add_lab(manager: TestClient, name: Str, research: Str = "") -> Text {
  manager.send(Server.labs.add(LabDetails { name, research }))
}

// This signs the admin in afresh. An account keeps only the 20 sessions that were last used.
pub fn lab_id_of(name: Str) -> Text {
  all_labs = signed_in("admin").send(Server.labs.list())
  copy (all_labs.first_where(lab => lab.details.name == name) else panic("no such lab")).id
}

// Invites someone to the lab with this name. They're named after it, so Ames has "ames".
pub fn person_in(lab_name: Str) -> TestClient { named_person_in(lab_name.lower_ascii(), lab_name) }

pub fn named_person_in(name: Str, lab_name: Str) -> TestClient {
  invited(name, lab_id: lab_id_of(lab_name)).0
}

// Moves someone between labs, which go by their names. Leave one out for no lab.
pub fn move_person(manager: TestClient, name: Str, from: Str? = none, to: Str? = none) {
  _ = manager.send(moving_of(manager, name, from, to))
}

// The call that does that. It's refused if they aren't in `from`.
pub fn moving_of(
  manager: TestClient,
  name: Str,
  from: Str? = none,
  to: Str? = none,
) -> ExportCall<Text?> {
  change = Edit.of(from.map(lab_id_of), to.map(lab_id_of))
  Server.people.set_lab(id_of(manager, name), change)
}

pub fn retire_lab(manager: TestClient, name: Str) {
  receipt = manager.send(retiring_of(name))
  expect receipt is :retired
}

// The call that a manager would send, having read the confirmation now.
pub fn retiring_of(name: Str) -> ExportCall<retiring.Receipt> {
  shown = signed_in("admin").send(Server.retiring.prospect(lab_id_of(name)))
  Server.retiring.retire(Seen.of(shown))
}

// ## Seats

// Publishes a plan, given the names of the labs in each group.
pub fn publish_plan(
  manager: TestClient,
  heavy: Str,
  heavy_seats: Int,
  light: Str,
  light_seats: Int,
) {
  shown = manager.send(Server.plans.planning())
  placements = manager.send(Server.labs.list()).filter_map(lab => {
    is_among =
      (heavy.words().list().has(lab.details.name), light.words().list().has(lab.details.name))
    if lab.retired_on is not none and is_among == (false, false) { return none }
    Placement {
      lab_id: lab.id,
      usage: if is_among.0 { :heavy } else if is_among.1 { :light } else { :neither },
    }
  })

  change = Edit.of(shown.allocation, Allocation { heavy_seats, light_seats, labs: placements })
  _ = manager.send(Server.plans.publish(Seen.of(shown.starts), change))
}

// Reads a group's table off the screen. Each row has the lab, a mark for each month, and its turns.
// A month is # if the lab is seated, a dot if it isn't, and a dash if it isn't in the group.
pub fn rows_of(tab: BrowserTab, group: Str) -> List<Text> {
  names = tab.texts(css(".{group}-users tbody tr > :first-child"))
  turns = tab.texts(css(".{group}-users tbody tr > :last-child"))
  List.filled_by(names.size, row => {
    marks = List.filled_by(12, month => {
      cell = ".{group}-users tbody tr:nth-child({row + 1}) > :nth-child({month + 2})"
      mark_for(tab.attribute(css("{cell} .mark"), "aria-label") else "")
    })

    "{names[row]} {marks.join("")} {turns[row]}"
  })
}

fn mark_for(label: Str) -> Text {
  match label {
    "Seated" => "#"
    "Not seated" => "."
    else => "-"
  }
}

// ## Motions

// Returns the new motion's number.
pub fn propose(person: TestClient, title: Title, wording: Wording = "As the title says.") -> Int {
  :opened(number) = person.send(opening_by(person, title, wording)) else panic("it was sent back")
  number
}

// The call that opens a motion with the seats and the dates that the person is shown now.
pub fn opening_by(
  person: TestClient,
  title: Title,
  wording: Wording,
) -> ExportCall<proposing.Receipt> {
  shown = person.send(Server.proposing.prospect())
  Server.proposing.open(Seen.of(Parties(shown.proposer, shown.voters)), shown.dates, title, wording)
}

pub fn first_motion() -> Summary { signed_in("admin").send(Server.motions.one(1)).summary }

// Names the labs that have the motion's seats.
pub fn seats_on_motion(reader: TestClient, number: Int) -> Text {
  reader.send(Server.motions.one(number)).seats.map(seat => seat.lab).join(" ")
}

pub fn times_on(tab: BrowserTab) -> Text { tab.texts(css(".timetable dd")).join(", ") }

// ## Versions and amendments

pub const four_hours = "At most four hours a day."
pub const six_hours = "At most six hours a day."
pub const exemption = "At most four hours a day. Phantom scans are exempt."

// Revises motion 1's current version.
pub fn revise_to(person: TestClient, text: Wording, title: Title = "Booking cap") {
  base = signed_in("admin").send(Server.motions.one(1)).version
  person.send(Server.versions.revise(1, base, Content { title, wording: text }))
}

// Offers an amendment to motion 1's current version, and returns its id.
pub fn amend_to(person: TestClient, text: Wording, title: Title = "Booking cap") -> Int {
  base = signed_in("admin").send(Server.motions.one(1)).version
  person.send(Server.amendments.offer(1, base, Content { title, wording: text }))
}

pub fn answer_as(name: Str, id: Int, decision: Decision) {
  signed_in(name).send(Server.amendments.answer(1, id, decision))
}

pub fn wording_of(version: Int) -> Text {
  signed_in("gray").send(Server.versions.one(1, version)).content.wording
}

pub fn describe_credit(by: Credit) -> Text { "{by.person} for {by.lab} on {by.day}" }

// ## Votes

pub fn vote(person: TestClient, number: Int, choice: Choice) {
  expect person.send(voting_call(person, number, choice)) is :saved
}

// The call that votes on what the person is shown now.
pub fn voting_call(person: TestClient, number: Int, choice: Choice) -> ExportCall<voting.Receipt> {
  match person.send(Server.voting.offer(number)) {
    :may_vote(seen, options) => {
      option = options.first_where(it => it.choice == choice) else panic("that wasn't offered")
      Server.voting.cast(number, Seen.of(seen), choice, option.effect)
    }
    :no_vote(reason) => panic("no vote was offered: {reason}")
  }
}

// The call that casts a lab's first vote on motion 1, whatever the page would offer.
pub fn first_vote(
  lab: Str,
  choice: Choice,
  told: Effect = :can_be_changed,
) -> ExportCall<voting.Receipt> {
  seen = Seen.of(LabVote { lab_id: lab_id_of(lab), lab, choice: none })
  Server.voting.cast(1, seen, choice, told)
}

// ## Mail

// The first line of each mail that they've been sent.
pub fn mail_to(name: Str, since: Checkpoint) -> List<Text> {
  calls = since.outgoing_calls("MAIL {name}@example.com")
  List.filled_by(calls.size, at => Text(last_as_reply(calls[..at + 1]).body.lines()[0]))
}

// The whole of the last mail that they've been sent.
pub fn last_mail_to(name: Str, since: Checkpoint) -> Reply {
  last_as_reply(since.outgoing_calls("MAIL {name}@example.com"))
}

// Names each lab's one person once for each mail that they've been sent.
pub fn who_was_mailed(since: Checkpoint) -> Text {
  names: List<Text> = ["ames", "bell", "cruz", "diaz", "eng", "fox", "gray", "hale"]
  names.flat_map(name => mail_to(name, since).map(_ => copy name)).join(" ")
}
