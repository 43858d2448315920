// These tests break each rule on purpose. The mutations never do, so nothing else would notice if a
// rule were weakened or removed.

import ./amendment { Answer }
import ./motion { Ballot, Choice }
import ./rota
import ./schedule { month }

// It's 01:00 UTC on March 1. Four labs have shared three seats since February, so Diaz, Ames and
// Bell hold them now. Ann is in Ames, Bo in Bell, Cy in Cruz and Di in Diaz. Ann opened motion 1
// yesterday, when Ames, Bell and Cruz were seated.
fn sample_state() -> State {
  var sample = State {}
  for id in ["ames", "bell", "cruz", "diaz"] { sample.labs.insert(id, lab_called(id)) }
  for (user_id, lab_id) in [("ann", "ames"), ("bo", "bell"), ("cy", "cruz"), ("di", "diaz")] {
    sample.lab_ids.insert(user_id, lab_id)
  }

  sample.motions.insert(1, first_motion())
  sample.comments.insert((1, "first"), comment_by("ann", "ames"))
  sample.put_plan(plan_of("2027-02", ["ames", "bell", "cruz", "diaz"]))
  sample
}

fn now() -> Moment { month("2027-03").first_day().start_of_day() + 1h }

fn plan_of(starts: Str, queue: List<Text>) -> Plan {
  Plan { starts: month(starts), heavy: rota.Rota { queue, seats: 3 }, light: rota.empty }
}

fn anns_motion(opened_at: Moment, seated: [Text]) -> Motion {
  proposal = Proposal {
    title: "Quiet hours",
    wording: "No scans after ten.",
    lab_id: "ames",
    author_id: "ann",
    opened_on: time.date(opened_at),
    last_day: time.date(opened_at + 24h * 14),
    closes_at: time.date(opened_at + 24h * 15).start_of_day(),
  }

  Motion { proposal, seats: seated.map(lab_id => Seat { lab_id }) }
}

fn first_motion() -> Motion { anns_motion(now() - 24h, ["ames", "bell", "cruz"]) }

fn comment_by(author_id: Str, lab_id: Text?) -> Comment {
  Comment { text: "I agree.", author_id, lab_id, written_at: now() }
}

fn lab_called(name: records.LabName) -> Lab { Lab { name, research: "" } }

// Returns the first rule that `user_id` would break by making this edit. Mo is the manager.
fn broken_rule(user_id: Str, before: State = sample_state(), make_edit: fn(edit State)) -> Text? {
  role = if user_id == "mo" { Role.manager } else { Role.member }
  var after = copy before, tx = saved_state.fake_tx(user_id, now(), role.rank())
  make_edit(edit after)
  saved_state.run_rules(before, after, edit tx)
  tx.broken_rule.map(rule => Text(rule.text()))
}

fn is_allowed(user_id: Str, before: State = sample_state(), make_edit: fn(edit State)) -> Bool {
  broken_rule(user_id, before, make_edit) is none
}

// ## The facility and its people

test "only a manager changes the settings, but not the month" {
  expect is_allowed("mo", db => db.facility.time_zone = "Asia/Tokyo")
  expect not is_allowed("ann", db => db.facility.time_zone = "Asia/Tokyo")
  expect not is_allowed("mo", db => db.facility.time_zone = "America/Chicago")
}

test "only a manager changes a lab, and none is deleted" {
  id = each("ames", "new")
  expect is_allowed("mo", db => db.labs.put(id, lab_called("Zhou")))
  expect not is_allowed("ann", db => db.labs.put(id, lab_called("Zhou")))
  expect not is_allowed("mo", db => db.labs.remove("ames"))
}

test "only a manager puts someone in a lab" {
  expect is_allowed("mo", db => db.lab_ids.put("bo", "ames"))
  expect not is_allowed("mo", db => db.lab_ids.put("bo", "no such lab"))
  expect not is_allowed(each("ann", "bo"), db => db.lab_ids.put("bo", "ames"))
  expect not is_allowed("bo", db => db.lab_ids.remove("ann"))
}

test "a name is chosen on joining, and then only a manager changes it" {
  expect is_allowed(each("ann", "mo"), db => db.names.put("ann", "Ann"))
  expect not is_allowed("bo", db => db.names.put("ann", "Ann"))

  var joined = sample_state()
  joined.names.put("ann", "Ann")
  expect is_allowed("mo", joined, db => db.names.put("ann", "Bo"))
  for member in ["ann", "bo"] {
    expect not is_allowed(member, joined, db => db.names.put("ann", "Bo"))
    expect not is_allowed(member, joined, db => db.names.remove("ann"))
  }
}

test "nobody turns someone else's mail on or off" {
  expect is_allowed("ann", db => db.mail_choices.put("ann", false))
  expect not is_allowed(each("bo", "mo"), db => db.mail_choices.put("ann", false))
}

// ## Seats

test "only a manager plans seats, and not for a month that has begun" {
  april = plan_of("2027-04", ["cruz", "diaz", "ames"])
  expect is_allowed("mo", db => db.put_plan(april))
  expect not is_allowed("ann", db => db.put_plan(april))
  expect not is_allowed("mo", db => db.put_plan(plan_of("2027-03", ["diaz", "ames", "cruz"])))
  expect not is_allowed("mo", db => db.put_plan(plan_of("2027-02", ["ames", "bell", "cruz"])))
  expect not is_allowed("mo", db => db.remove_plan(month("2027-02")))
}

test "this month's plan can be replaced only in the first plan's month, before any motion" {
  (first_starts, has_motion) = (each("2027-02", "2027-03"), each(false, true))
  var before = sample_state()
  before.remove_plan(month("2027-02"))
  before.put_plan(plan_of(first_starts, ["ames", "bell", "cruz"]))
  if not has_motion { before.motions.remove(1) }

  march = plan_of("2027-03", ["ames", "bell", "cruz", "diaz"])
  expect is_allowed("mo", before, db => db.put_plan(march))
    == (first_starts == "2027-03" and not has_motion)
}

// April's queue would have been Cruz, Diaz, Ames and Bell.
test "the labs that stay in a group keep their order, ahead of any that are new to it" {
  var before = sample_state()
  before.labs.insert("eng", lab_called("Eng"))
  expect is_allowed("mo", before, db => db.put_plan(plan_of("2027-04", ["cruz", "bell", "eng"])))
  queue: List<Text> =
    each(["bell", "cruz", "diaz"], ["cruz", "bell", "ames"], ["cruz", "eng", "bell"])
  expect broken_rule("mo", before, db => db.put_plan(plan_of("2027-04", queue)))
    == "the labs that stay in a group keep their order, ahead of any that are new to it"
}

test "a queue has only real labs, and new ones join it in the order that they were added" {
  expect not is_allowed("mo", db => db.put_plan(plan_of("2027-04", ["ames", "cruz", "diaz"])))
  expect not is_allowed("mo", db => db.put_plan(plan_of("2027-04", ["cruz", "diaz", "ghost"])))

  var before = sample_state()
  for id in ["eng", "fox"] { before.labs.insert(id, lab_called(id)) }
  expect is_allowed("mo", before, db => db.put_plan(plan_of("2027-04", ["cruz", "eng", "fox"])))
  expect broken_rule("mo", before, db => db.put_plan(plan_of("2027-04", ["cruz", "fox", "eng"])))
    == "a queue has only real labs, and new ones join it in the order that they were added"
}

test "a plan is saved under the day that it starts" {
  (april, may) = (month("2027-04").first_day(), month("2027-05").first_day())
  queue: List<Text> = ["cruz", "diaz", "ames", "bell"]
  expect not is_allowed("mo", db => db.plans.put(may, plan_of("2027-04", queue)))
  expect not is_allowed("mo", db => db.plans.put(april, plan_of("2027-03", [
    "diaz", "ames", "bell",
  ])))
}

// ## Retired labs

// Eng is in no group, and has nobody in it.
fn state_with_eng(retired_on: time.Date? = none) -> State {
  var sample = sample_state()
  sample.labs.insert("eng", Lab { ..lab_called("Eng"), retired_on })
  sample
}

fn mark_retired(edit db: State, id: Str, day: time.Date? = time.date(now())) {
  _ = db.labs.update(id, lab => { lab.retired_on = day })
}

test "a retirement is dated as it's made, and is never undone" {
  (today, yesterday) = (time.date(now()), time.date(now() - 24h))
  expect is_allowed("mo", state_with_eng(), db => mark_retired(edit db, "eng"))
  expect not is_allowed("ann", state_with_eng(), db => mark_retired(edit db, "eng"))
  expect not is_allowed("mo", state_with_eng(), db => mark_retired(edit db, "eng", yesterday))

  retired = state_with_eng(yesterday)
  expect is_allowed("mo", retired, db => _ = db.labs.update("eng", lab => { lab.name = "Ng" }))
  for day in [none, some(today)] {
    expect not is_allowed("mo", retired, db => mark_retired(edit db, "eng", day))
  }
}

test "a retired lab gets no more turns" {
  (rule, without_cruz) =
    ("a retired lab gets no more turns", plan_of("2027-04", ["diaz", "ames", "bell"]))
  var before = sample_state()
  before.lab_ids.remove("cy")
  expect broken_rule("mo", before, db => mark_retired(edit db, "cruz")) == rule

  before.put_plan(without_cruz)
  expect is_allowed("mo", before, db => mark_retired(edit db, "cruz"))
  var planned_ahead = copy before
  planned_ahead.put_plan(plan_of("2027-05", ["diaz", "ames", "bell", "cruz"]))
  expect broken_rule("mo", planned_ahead, db => mark_retired(edit db, "cruz")) == rule

  mark_retired(edit before, "cruz")
  with_cruz = plan_of("2027-04", ["cruz", "diaz", "ames", "bell"])
  expect broken_rule("mo", before, db => db.put_plan(with_cruz)) == rule
  expect broken_rule("mo", before, db => db.remove_plan(month("2027-04"))) == rule
}

test "nobody is in a retired lab" {
  var staffed = state_with_eng()
  staffed.lab_ids.put("ed", "eng")
  expect broken_rule("mo", staffed, db => mark_retired(edit db, "eng"))
    == "nobody is in a retired lab"
  expect is_allowed("mo", staffed, db => {
    mark_retired(edit db, "eng")
    db.lab_ids.remove("ed")
  })

  retired = state_with_eng(time.date(now()))
  expect broken_rule("mo", retired, db => db.lab_ids.put(each("ann", "ed"), "eng"))
    == "nobody is in a retired lab"
}

// ## Motions

test "a motion opens in its proposer's name, with that day's seats and no votes" {
  todays = anns_motion(now(), ["diaz", "ames", "bell"])
  expect is_allowed("ann", db => db.motions.put(2, todays))
  expect not is_allowed(each("bo", "mo"), db => db.motions.put(2, todays))

  var for_another_lab = copy todays, with_a_vote = copy todays
  for_another_lab.proposal.lab_id = "bell"
  with_a_vote.seats[0].ballot = Ballot { choice: :yes, voter_id: "ann", cast_at: now() }
  wrong_seats = anns_motion(now(), ["ames", "bell", "cruz"])
  backdated = anns_motion(now() - 24h, ["ames", "bell", "cruz"])
  for wrong in [for_another_lab, with_a_vote, wrong_seats, backdated] {
    expect not is_allowed("ann", db => db.motions.put(2, wrong))
  }
}

test "a new motion has seats and the whole of both periods, and isn't withdrawn" {
  todays = anns_motion(now(), ["diaz", "ames", "bell"])
  for days in [-15, -1, 1] {
    var moved = copy todays
    moved.proposal.last_day = time.date(now() + 24h * (14 + days))
    expect not is_allowed("ann", db => db.motions.put(2, moved))
    moved.proposal.closes_at += 24h * days
    expect not is_allowed("ann", db => db.motions.put(2, moved))
  }

  var cut_short = copy todays, unplanned = sample_state()
  cut_short.proposal.closes_at -= 1ms
  unplanned.remove_plan(month("2027-02"))
  expect not is_allowed("ann", db => db.motions.put(2, cut_short))
  expect not is_allowed("ann", db => db.motions.put(2, Motion { ..todays, is_withdrawn: true }))
  expect not is_allowed("ann", unplanned, db => db.motions.put(2, anns_motion(now(), [])))
}

// Ann's motion, as it would be opened now with a week of discussion.
fn discussed_motion() -> Motion {
  var discussed = anns_motion(now(), ["diaz", "ames", "bell"])
  discussed.proposal.starts_at = time.date(now() + 24h * 8).start_of_day()
  discussed.proposal.last_day = time.date(now() + 24h * 21)
  discussed.proposal.closes_at += 24h * 7
  discussed
}

test "a new motion gets just the discussion that's set, and then the whole voting period" {
  var before = sample_state()
  before.facility.discussion_days = 7
  expect is_allowed("ann", before, db => db.motions.put(2, discussed_motion()))
  expect not is_allowed("ann", db => db.motions.put(2, discussed_motion()))

  undiscussed = anns_motion(now(), ["diaz", "ames", "bell"])
  var moved = discussed_motion(), unmarked = discussed_motion(), cut_short = copy undiscussed
  moved.proposal.starts_at = moved.proposal.starts_at.map(start => start + each(-24h, -1ms, 24h))
  unmarked.proposal.starts_at = none
  cut_short.proposal.starts_at = discussed_motion().proposal.starts_at
  for wrong in [undiscussed, moved, unmarked, cut_short] {
    expect not is_allowed("ann", before, db => db.motions.put(2, wrong))
  }
}

// Returns whether the rules let `user_id` make this edit to motion 1, if it stood as `was`.
fn may_edit_motion(user_id: Str, was: Motion = first_motion(), make_edit: fn(edit Motion)) -> Bool {
  var before = sample_state()
  before.motions.put(1, was)
  is_allowed(user_id, before, db => _ = db.motions.update(1, motion => make_edit(edit motion)))
}

test "a motion keeps its first wording, its times and its seats" {
  user_id = each("ann", "mo")
  expect not may_edit_motion(user_id, motion => motion.proposal.wording = "Scan all night.")
  expect not may_edit_motion(user_id, motion => motion.proposal.closes_at += 1h)
  expect not may_edit_motion(user_id, motion => motion.proposal.lab_id = "bell")
  expect not may_edit_motion(
    user_id,
    discussed_motion(),
    motion => motion.proposal.starts_at = now(),
  )
  expect not may_edit_motion(user_id, motion => motion.seats[2].lab_id = "diaz")
  expect not may_edit_motion(user_id, motion => motion.seats.truncate(2))
  expect not is_allowed(user_id, db => db.motions.remove(1))
}

// ## Votes and results

fn ballot_by(voter_id: Str, choice: Choice = :yes) -> Ballot {
  Ballot { choice, voter_id, cast_at: now() }
}

test "a vote is cast by someone in that lab and no other, and dated, while voting is open" {
  expect may_edit_motion("bo", motion => motion.seats[1].ballot = ballot_by("bo"))
  expect not may_edit_motion("bo", motion => motion.seats[1].ballot = ballot_by("ann"))
  for cast_at in [now() - 1ms, now() + 1ms] {
    misdated = Ballot { ..ballot_by("bo"), cast_at }
    expect not may_edit_motion("bo", motion => motion.seats[1].ballot = misdated)
  }

  outsider = each("ann", "di", "mo")
  expect not may_edit_motion(outsider, motion => motion.seats[1].ballot = ballot_by(outsider))

  var closed = first_motion(), withdrawn = first_motion(), voted_on = first_motion()
  closed.proposal.closes_at = now()
  withdrawn.is_withdrawn = true
  voted_on.seats[0].ballot = ballot_by("bo", :no)
  var overruled = first_motion()
  overruled.seats[0] = Seat { lab_id: "ames", ballot: ballot_by("ann"), earlier_voters: ["bo"] }
  for was in [closed, withdrawn, voted_on, overruled] {
    expect not may_edit_motion("bo", was, motion => motion.seats[1].ballot = ballot_by("bo"))
  }

  expect not may_edit_motion("cy", voted_on, motion => motion.seats[0].ballot = none)
}

test "nobody votes before voting starts" {
  has_started = each(false, true)
  var was = first_motion()
  was.proposal.starts_at = if has_started { now() } else { now() + 1ms }
  expect may_edit_motion("bo", was, motion => motion.seats[1].ballot = ballot_by("bo"))
    == has_started
}

test "a seat remembers all who have cast its vote" {
  var voted_on = first_motion()
  voted_on.seats[1].ballot = ballot_by("bea", :no)
  voted_on.seats[1].earlier_voters = ["ben"]
  (earlier_voters, is_right): (List<Text>, Bool) =
    each((["ben", "bea"], true), (["ben"], false), (["bea"], false), (["ben", "bea", "cy"], false))
  replaced = Seat { lab_id: "bell", ballot: ballot_by("bo"), earlier_voters }
  expect may_edit_motion("bo", voted_on, motion => motion.seats[1] = replaced) == is_right
}

fn passed_motion() -> Motion {
  var passed = first_motion()
  passed.seats[0].ballot = ballot_by("ann")
  passed.seats[1].ballot = ballot_by("bo")
  passed
}

test "a motion's result never changes" {
  expect may_edit_motion(
    "cy",
    passed_motion(),
    motion => motion.seats[2].ballot = ballot_by("cy", :no),
  )
  expect not may_edit_motion(
    "bo",
    passed_motion(),
    motion => motion.seats[1].ballot = ballot_by("bo", :no),
  )
}

test "no vote is changed once there's a result, even if the result would stay" {
  // Cruz has voted no, and Ames and Bell have both voted this way, if at all.
  others: Choice? = each(none, some(:yes), some(:no))
  var was = first_motion()
  was.seats[0].ballot = others.map(choice => ballot_by("ann", choice))
  was.seats[1].ballot = others.map(choice => ballot_by("bo", choice))
  was.seats[2].ballot = ballot_by("cy", :no)
  expect may_edit_motion("cy", was, motion => motion.seats[2].ballot = ballot_by("cy", :abstain))
    == (others is none)
}

// ## Withdrawals

fn signed_by(person_id: Str, made_at: Moment = now()) -> Withdrawal? {
  Withdrawal { person_id, made_at }
}

fn withdraw(edit motion: Motion, withdrawal: Withdrawal?) {
  motion.is_withdrawn = true
  motion.withdrawal = withdrawal
}

test "only its own lab withdraws a motion, before it has a result" {
  (outsider, was) = (each("bo", "mo"), each(first_motion(), discussed_motion()))
  expect may_edit_motion("ann", was, motion => withdraw(edit motion, signed_by("ann")))
  expect not may_edit_motion(outsider, was, motion => withdraw(edit motion, signed_by(outsider)))
  expect not may_edit_motion(
    "ann",
    passed_motion(),
    motion => withdraw(edit motion, signed_by("ann")),
  )
}

test "a withdrawal is signed and dated as it's made, and that never changes" {
  for wrong in [
    none,
    signed_by("bo"),
    signed_by("ann", now() - 1ms),
    signed_by("ann", now() + 1ms),
  ] {
    expect not may_edit_motion("ann", motion => withdraw(edit motion, wrong))
  }

  todays = anns_motion(now(), ["diaz", "ames", "bell"])
  expect not is_allowed("ann", db => db.motions.put(2, Motion {
    ..todays,
    withdrawal: signed_by("ann"),
  }))

  expect not may_edit_motion("ann", motion => motion.withdrawal = signed_by("ann"))

  // Nor is a signature added to a withdrawal that was saved without one.
  (user_id, saved) = (each("ann", "mo"), each(signed_by("amy", now() - 1h), none))
  withdrawn = Motion { ..first_motion(), is_withdrawn: true, withdrawal: saved }
  for other in [none, signed_by(user_id), signed_by("amy")] {
    expect may_edit_motion(user_id, withdrawn, motion => motion.withdrawal = other)
      == (other == saved)
  }

  expect not may_edit_motion(user_id, withdrawn, motion => motion.is_withdrawn = false)
}

// ## Versions

// Motion 1 stands as `was`.
fn state_with(was: Motion = discussed_motion()) -> State {
  var sample = sample_state()
  sample.motions.put(1, was)
  sample
}

fn reworded() -> Content {
  Content { title: "Quiet hours", wording: "No scans after nine." }
}

fn revision_by(person_id: Str) -> Revision {
  Revision { content: reworded(), person_id, made_at: now() }
}

fn may_revise(user_id: Str, was: Motion, revision: Revision = revision_by("ann")) -> Bool {
  is_allowed(user_id, state_with(was), db => db.add_revision(1, was, revision))
}

test "only its own lab rewords a motion, before the lock, a withdrawal or any vote" {
  outsider = each("bo", "mo")
  expect not may_revise(outsider, discussed_motion(), revision_by(outsider))

  var last_moment = discussed_motion(), locked = discussed_motion(), voted_on = discussed_motion()
  last_moment.proposal.starts_at = now() + 24h + 1ms
  locked.proposal.starts_at = now() + 24h
  voted_on.seats[2].ballot = ballot_by("bo", :abstain)
  expect may_revise("ann", last_moment)
  for was in [
    locked,
    voted_on,
    first_motion(),
    Motion { ..discussed_motion(), is_withdrawn: true },
  ] {
    expect not may_revise("ann", was)
  }

  todays = anns_motion(now(), ["diaz", "ames", "bell"])
  expect not is_allowed("ann", db => db.motions.put(2, Motion { ..todays, version: 2 }))
}

test "a version is the next one, is signed and dated, and is never altered or lost" {
  expect not may_revise("ann", discussed_motion(), revision_by("bo"))
  misdated = Revision { ..revision_by("ann"), made_at: now() + each(-1ms, 1ms) }
  expect not may_revise("ann", discussed_motion(), misdated)
  second = Motion { ..discussed_motion(), version: 2 }
  expect not is_allowed("ann", state_with(), db => db.motions.put(1, second))
  expect not is_allowed("ann", state_with(), db => db.revisions.put((1, 2), revision_by("ann")))
  expect not is_allowed("ann", state_with(), db => db.add_revision(1, second, revision_by("ann")))

  var revised = state_with(), altered = revision_by("ann")
  revised.add_revision(1, discussed_motion(), revision_by("ann"))
  altered.content.title = "Loud hours"
  expect not is_allowed("ann", revised, db => db.revisions.put((1, 2), altered))
  expect not is_allowed("ann", revised, db => db.revisions.remove((1, 2)))
  expect not is_allowed("ann", revised, db => db.motions.put(1, discussed_motion()))
}

// ## Amendments

fn amendment_by(author_id: Str, lab_id: Str) -> Amendment {
  Amendment { content: reworded(), base: 1, lab_id, author_id, offered_at: now() }
}

fn may_offer(user_id: Str, offered: Amendment, before: State = state_with()) -> Bool {
  is_allowed(user_id, before, db => _ = db.add_amendment(1, offered))
}

fn answer_by(person_id: Str, decision: Decision = :decline) -> Answer {
  Answer { decision, person_id, made_at: now() }
}

test "another lab offers an amendment, to the current version, before the lock and five at most" {
  bos = amendment_by("bo", "bell")
  expect not may_offer("ann", amendment_by("ann", "ames"))
  expect not may_offer("mo", amendment_by("mo", "bell"))
  expect not may_offer("bo", bos, state_with(first_motion()))
  expect not is_allowed("bo", state_with(), db => _ = db.add_amendment(2, bos))
  for wrong in [
    amendment_by("cy", "bell"),
    amendment_by("bo", "cruz"),
    Amendment { ..bos, base: 2 },
    Amendment { ..bos, offered_at: now() - 1ms },
    Amendment { ..bos, answer: answer_by("ann") },
  ] {
    expect not may_offer("bo", wrong)
  }

  var before = state_with()
  for so_far in 0..=5 {
    expect may_offer("bo", bos, before) == (so_far < 5)
    _ = before.add_amendment(1, amendment_by("bea", "bell"))
  }

  expect may_offer("cy", amendment_by("cy", "cruz"), before)
}

// Bo's amendment to motion 1 has this answer.
fn answered(answer: Answer?) -> Amendment { Amendment { ..amendment_by("bo", "bell"), answer } }

fn state_with_amendment(answer: Answer? = none, was: Motion = discussed_motion()) -> State {
  var sample = state_with(was)
  sample.put_amendment(1, 1, answered(answer))
  sample
}

fn may_put(user_id: Str, changed: Amendment, before: State = state_with_amendment()) -> Bool {
  is_allowed(user_id, before, db => db.put_amendment(1, 1, changed))
}

test "an amendment never changes, except that the proposing lab answers it once while it waits" {
  declined = answered(answer_by("ann"))
  expect may_put("ann", declined)
  expect not may_put("bo", answered(answer_by("bo")))
  expect not may_put("ann", answered(answer_by("amy")))
  expect not may_put("ann", answered(Answer { ..answer_by("ann"), made_at: now() - 1ms }))
  expect not is_allowed(
    each("ann", "bo", "mo"),
    state_with_amendment(),
    db => db.amendments.remove((1, 1)),
  )

  var edited = answered(each(none, some(answer_by("ann"))))
  edited.content.title = "Loud hours"
  expect not may_put(each("ann", "bo"), edited)
  for changed in [copy declined, answered(none)] {
    expect not may_put("ann", changed, state_with_amendment(answer_by("amy")))
  }

  for was in [
    Motion { ..discussed_motion(), version: 2 },
    Motion { ..discussed_motion(), is_withdrawn: true },
  ] {
    expect not may_put("ann", declined, state_with_amendment(none, was))
  }
}

test "accepting an amendment makes exactly its text the next version, and no other is credited" {
  decision: Decision? = each(none, some(:accept), some(:decline))
  (amendment_id, is_same_text): (Int?, Bool) = (each(none, some(1), some(2)), each(false, true))
  var revision = Revision { ..revision_by("ann"), amendment_id }
  if not is_same_text { revision.content.title = "Loud hours" }

  is_right = if decision == some(:accept) {
    amendment_id == 1 and is_same_text
  } else {
    amendment_id is none
  }

  expect is_right == is_allowed("ann", state_with_amendment(), db => {
    if decision is some(made) { db.put_amendment(1, 1, answered(answer_by("ann", made))) }
    db.add_revision(1, discussed_motion(), revision)
  })

  expect not may_put("ann", answered(answer_by("ann", :accept)))
}

// ## Comments

test "a comment is in its author's name, and only they can change it" {
  expect is_allowed("bo", db => db.comments.put((1, "next"), comment_by("bo", "bell")))
  expect not is_allowed("bo", db => db.comments.put((1, "next"), comment_by("ann", "bell")))
  expect not is_allowed("bo", db => db.comments.put((1, "next"), comment_by("bo", "ames")))
  expect not is_allowed("bo", db => db.comments.put((1, "first"), comment_by("bo", "bell")))
  expect is_allowed("ann", db => db.comments.remove((1, "first")))
  expect not is_allowed(each("bo", "mo"), db => db.comments.remove((1, "first")))
}

test "only someone at the facility comments, under a motion's current version, and it's dated" {
  backdated = Comment { ..comment_by("bo", "bell"), written_at: now() - 1ms }
  expect is_allowed("mo", db => db.comments.put((1, "next"), comment_by("mo", none)))
  expect not is_allowed("mal", db => db.comments.put((1, "next"), comment_by("mal", none)))
  expect not is_allowed("bo", db => db.comments.put((2, "next"), comment_by("bo", "bell")))
  expect not is_allowed("bo", db => db.comments.put((1, "next"), backdated))
  misfiled = Comment { ..comment_by("bo", "bell"), version: 2 }
  expect not is_allowed("bo", db => db.comments.put((1, "next"), misfiled))
}

// ## Daily limits

test "nobody goes over the daily limit on motions or comments" {
  is_over = each(false, true)
  todays = anns_motion(now(), ["diaz", "ames", "bell"])
  var before = sample_state()  // Ann has one comment from today, and a motion from yesterday.
  for number in 2..=if is_over { 21 } else { 20 } { before.motions.insert(number, todays) }
  for id in 2..=if is_over { 100 } else { 99 } {
    before.comments.insert((1, "{id}"), comment_by("ann", "ames"))
  }

  expect is_allowed("ann", before, db => db.motions.put(22, todays)) == not is_over
  expect is_allowed("ann", before, db => db.comments.put((1, "next"), comment_by("ann", "ames")))
    == not is_over
}
