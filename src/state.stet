// What the server saves. Rows are held in memory, and each change is synced to a log on disk before
// the reply is sent.
//
// The tables are private to this module. Other code reads them through access.stet, which asks who
// is looking, and writes them through the functions below, after which rules.stet has its say.
part access
part history
part rules

import calls
import time
import time { YearMonth }
import unicode
import server/backend { Staff, User }
import server/members
import server/saved_state
import server/saved_state { Tx }
import server/store
import ./amendment
import ./amendment { Amendment, Decision }
import ./facility { Facility }
import ./motion { Motion, Proposal, Seat, Withdrawal }
import ./records
import ./records {
  AmendmentIndexes, Comment, CommentIndexes, DueIndexes, ForReminders, ForStarts, Lab, LabIndexes,
  LaterMail, MotionIndexes, UserName,
}
import ./roles { Role }
import ./schedule { Group, Plan, Schedule }
import ./wording
import ./wording { Content, Revision }

pub type State {
  facility: Facility = facility.defaults,

  // These are by user id. Others are shown a person's name, and never their email address.
  names: store.Table<Text, UserName> = store.Table(),
  lab_ids: store.Table<Text, Text> = store.Table(),
  mail_choices: store.Table<Text, Bool> = store.Table(),

  labs: store.Table<Text, Lab, store.InMemory, LabIndexes> = store.Table(),  // by id
  plans: store.Table<time.Date, Plan> = store.Table(),  // by the day that each starts

  // These are by the motion's number, which counts from 1. A comment's key also has its id.
  motions: store.Table<Int, Motion, store.InMemory, MotionIndexes> = store.Table(),
  comments: store.Table<(Int, Text), Comment, store.InMemory, CommentIndexes> = store.Table(),
  reminders: store.Table<Int, Moment, store.InMemory, DueIndexes<ForReminders>> = store.Table(),
  start_notices: store.Table<Int, Moment, store.InMemory, DueIndexes<ForStarts>> = store.Table(),

  // These are kept apart from their motion, so that a vote or a list doesn't copy all their text.
  // The key is the motion's number, and then a version from 2 or an amendment's id from 1.
  revisions: store.Table<(Int, Int), Revision> = store.Table(),
  amendments: store.Table<(Int, Int), Amendment, store.InMemory, AmendmentIndexes> = store.Table(),
}

pub State is store.Tables

pub const database = saved_state.Database<State>.new()

// Users sign in with an email address that they've shown is theirs. Their session is in a cookie.
pub const store_options: saved_state.Options = saved_state.Options {
  members: members.Options {
    token_transport: :cookie,
    names: :confirmed_emails,
    top_role: Role.admin.rank(),  // so that an admin who leaves can be removed by another
  },
}

// ## The calendar

pub fn State.end_of_today(self, now: Moment) -> Moment { @facility.end_of(@facility.today(now)) }

fn State.all_plans(self) -> Schedule { Schedule { plans: @plans.all().values() } }

// While the facility is being set up, a mistake in its plan can be put right at once.
fn State.is_being_set_up(self, now: Moment) -> Bool {
  @motions.size() == 0 and @all_plans().plans.all(plan => plan.starts == @facility.this_month(now))
}

// Returns the month in which a plan would start, if it were published now.
pub fn State.next_plan_starts(self, now: Moment) -> YearMonth {
  // Once there's a motion, or a month has gone by, the present seats are out of reach.
  spec present = @facility.this_month(now)
  claim result == present or present.plus_months(1) == result
  claim not @is_settled(result, present)
  claim result >= present
  claim if @motions.size() > 0 or @all_plans().plans.any(plan => plan.starts < present) {
    result > present
  }

  this_month = @facility.this_month(now)
  if @is_being_set_up(now) { return this_month }
  this_month.plus_months(1) else panic("the calendar has run out")
}

// ## For claims in other modules
// Code can't call these, so they need no Viewer.

pub spec fn State.saved_settings(self) -> Facility { @facility }
pub spec fn State.saved_schedule(self) -> Schedule { @all_plans() }
pub spec fn State.month_at(self, now: Moment) -> YearMonth { @facility.this_month(now) }
pub spec fn State.saved_motion(self, number: Int) -> Motion? { @motions.row(number) }
pub spec fn State.saved_lab(self, id: Str) -> Lab? { @labs.row(id) }
pub spec fn State.saved_name(self, user_id: Str) -> UserName? { @names.row(user_id) }
pub spec fn State.saved_lab_id(self, user_id: Str) -> Text? { @lab_ids.row(user_id) }

pub spec fn State.is_saved_as_retired(self, lab_id: Str) -> Bool {
  @labs.row(lab_id)?.retired_on is not none
}

pub spec fn State.saved_amendment(self, number: Int, id: Int) -> Amendment? {
  @amendments.row((number, id))
}

pub spec fn State.saved_content(self, number: Int, version: Int) -> Content? {
  if version != 1 { return @revisions.row((number, version))?.content }
  proposal = (try @motions.row(number)).proposal
  Content { title: proposal.title, wording: proposal.wording }
}

pub spec fn State.saved_current_content(self, number: Int) -> Content? {
  @saved_content(number, (try @motions.row(number)).version)
}

// ## Writing rows

pub fn State.put_settings(edit self, take settings: Facility) { @facility = settings }
pub fn State.add_name(edit self, user_id: Str, name: UserName) { @names.insert(user_id, name) }
pub fn State.put_name(edit self, user_id: Str, name: UserName) { @names.put(user_id, name) }
pub fn State.put_lab(edit self, id: Str, take lab: Lab) { @labs.put(id, lab) }

pub fn State.put_motion(edit self, number: Int, take motion: Motion) {
  @motions.put(number, motion)
}

pub fn State.put_plan(edit self, plan: Plan) { @plans.put(plan.starts.first_day(), plan) }
pub fn State.remove_plan(edit self, starts: YearMonth) { @plans.remove(starts.first_day()) }

// Returns its number.
pub fn State.add_motion(edit self, take motion: Motion) -> Int {
  author_and_day = (motion.proposal.author_id, motion.proposal.opened_on)
  if @motions.count_by(it => it.author_and_day, author_and_day) >= records.most_motions_a_day {
    fail calls.forbidden(
      "You've opened {records.most_motions_a_day} motions today, which is the limit. Try again tomorrow."
    )
  }

  number = @motions.size() + 1
  @motions.insert(number, motion)
  number
}

// Makes the next version of `motion`, which is the one that's saved under that number.
pub fn State.add_revision(edit self, number: Int, motion: Motion, take revision: Revision) {
  version = motion.version + 1
  @revisions.insert((number, version), revision)
  @motions.put(number, Motion { ..motion, version })
}

// Returns its id.
pub fn State.add_amendment(edit self, number: Int, take offered: Amendment) -> Int {
  id = @amendments.count_under(number) + 1
  @amendments.insert((number, id), offered)
  id
}

pub fn State.put_amendment(edit self, number: Int, id: Int, take answered: Amendment) {
  @amendments.put((number, id), answered)
}

pub fn State.add_comment(edit self, number: Int, id: Str, take comment: Comment) {
  author_and_day = (comment.author_id, time.date(comment.written_at))
  if @comments.count_by(it => it.author_and_day, author_and_day) >= records.most_comments_a_day {
    fail calls.forbidden(
      "You've written {records.most_comments_a_day} comments today, which is the limit. Try again in a day."
    )
  }

  @comments.insert((number, id), comment)
}

pub fn State.remove_comment(edit self, number: Int, id: Str) { @comments.remove((number, id)) }

pub fn State.set_mail_time(edit self, mail: LaterMail, number: Int, at: Moment?) {
  match (mail, at) {
    (:start, some(due)) => @start_notices.put(number, due)
    (:start, none) => @start_notices.remove(number)
    (:reminder, some(due)) => @reminders.put(number, due)
    (:reminder, none) => @reminders.remove(number)
  }
}

pub fn State.set_wants_mail(edit self, viewer: Viewer, is_wanted: Bool) {
  @mail_choices.put(viewer.id, is_wanted)
}

// Puts someone in a lab, or in none.
pub fn State.place_person(edit self, user_id: Str, lab_id: Text?) {
  if lab_id is some(id) {
    lab = @labs.get(id) else fail calls.not_found("There's no such lab.")
    if lab.is_retired() {
      fail calls.invalid("{lab.name} has been retired, so nobody can join it.")
    }

    @lab_ids.put(user_id, id)
  } else {
    @lab_ids.remove(user_id)
  }
}

// Call this in a change that leaves the lab out of the plan.
pub fn State.retire_lab(edit self, manager: Viewer, id: Str, now: Moment) {
  @labs.put(id, Lab { ..@lab(manager, id), retired_on: @facility.today(now) })
  leavers = @people_in(manager, id)
  for done, leaver in leavers {
    invariant every user_id: Text {
      @lab_ids.row(user_id)
        == if leavers[..done].has(user_id) { none } else { (old @lab_ids).row(user_id) }
    }

    @lab_ids.remove(leaver)
  }
}

pub fn State.forget_person(edit self, user_id: Str) {
  @names.remove(user_id)
  @lab_ids.remove(user_id)
}
