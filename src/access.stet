// Who may see and do what. Queries and mutations get their rows from these functions, and don't
// test the caller themselves.
part of state

// Someone who belongs to the facility. Only this module can make one, and reading anything about
// the facility takes one, so no query can skip the check.
pub check Viewer { pub readonly id: Text, pub readonly lab_id: Text? }

pub fn State.viewer(self, user: User) -> Viewer {
  claim succeeds == (@lab_ids.row(user.id) is not none or user.role >= Role.manager.rank())
  claim if succeeds {
    result.id == user.id and result.lab_id == @lab_ids.row(user.id)
  }

  lab_id = @lab_ids.get(user.id)
  if lab_id is none and not roles.is_manager(user.role) {
    fail calls.forbidden("The facility manager hasn't put you in a lab yet.").with_code("waiting")
  }

  Viewer { id: user.id, lab_id }
}

pub fn State.manager(self, staff: Staff) -> Viewer {
  Viewer { id: staff.id, lab_id: @lab_ids.get(staff.id) }
}

// A manager who isn't in a lab may read and comment, but has no lab to propose or vote for.
pub fn Viewer.lab_to_act_for(self) -> Text {
  @lab_id else fail calls.forbidden("Only a lab can do that, and you aren't in one.")
}

pub fn State.settings(self, _viewer: Viewer) -> Facility { @facility }

// ## People

// Someone may see their own details while they wait to be put in a lab.
pub fn State.own_name(self, user: User) -> UserName {
  @names.get(user.id) else panic("every account is saved with a name")
}

pub fn State.own_lab(self, user: User) -> Lab? { @labs.get(try @lab_ids.get(user.id)) }

pub fn State.name_of(self, _viewer: Viewer, user_id: Str) -> Text { @names.get(user_id) else "" }

pub fn State.lab_id_of(self, _viewer: Viewer, user_id: Str) -> Text? { @lab_ids.get(user_id) }

// Returns the ids of the people in a lab.
pub fn State.people_in(self, _viewer: Viewer, lab_id: Str) -> List<Text> {
  claim every user_id: Text { result.has(user_id) == (@lab_ids.row(user_id) == lab_id) }

  @lab_ids.all().to_list().filter(((_, id)) => id == lab_id).map(((user_id, _)) => user_id)
}

// Returns their names, in order.
pub fn State.names_in(self, viewer: Viewer, lab_id: Str) -> List<Text> {
  @people_in(viewer, lab_id).map(person => @name_of(viewer, person)).sorted()
}

// Whether they may disable this account or, if they're an admin, change its role.
pub fn may_manage(staff: Staff, member: members.Member) -> Bool {
  member.role < staff.role
    or (member.role == staff.role and staff.role >= Role.admin.rank() and member.id != staff.id)
}

pub fn may_rename(staff: Staff, member: members.Member) -> Bool {
  member.id == staff.id or may_manage(staff, member)
}

// ## Labs

// By id, in the order that they were added.
pub fn State.all_labs(self, _viewer: Viewer) -> Map<Text, Lab> { @labs.all().to_map() }

// Returns the ids of those that haven't been retired, in the same order.
pub fn State.active_lab_ids(self, _viewer: Viewer) -> List<Text> {
  claim every id: Text {
    result.has(id) == (@labs.row(id) is some(lab) and lab.retired_on is none)
  }

  @labs.all().keys().filter(id => not @has_retired(id))
}

pub fn State.retirement_day(self, _viewer: Viewer, id: Str) -> time.Date? {
  @labs.get(id)?.retired_on
}

pub fn State.lab(self, _viewer: Viewer, id: Str) -> Lab {
  @labs.get(id) else fail calls.not_found("There's no such lab.")
}

// Returns the id of the lab with this name, whatever its case.
pub fn State.lab_named(self, _viewer: Viewer, name: Str) -> Text? {
  (id, _) = try @labs.find(it => it.name, unicode.name_key(name))
  id
}

// ## Seats

pub fn State.schedule(self, _viewer: Viewer) -> Schedule { @all_plans() }

// Returns the plan that's in force in that month, if one of its labs has since been retired.
pub fn State.plan_with_retired_lab(self, viewer: Viewer, month: YearMonth) -> Plan? {
  claim (result is not none) == @spec_has_retired_lab_in(month)

  proof the_plan_in_force_decides(self, month)
  plan = try @all_plans().plan_in(month)
  queues = plan.heavy.queue + plan.light.queue
  if queues.any(id => @retirement_day(viewer, id) is not none) { plan } else { none }
}

// ## Motions

// With their numbers, and the newest first.
pub fn State.all_motions(self, _viewer: Viewer) -> List<(Int, Motion)> {
  claim result.size == @motions.size()
  claim every (number, motion) in result { identical(@motions.row(number), some(motion)) }
  claim every number: Int {
    @motions.row(number) is none or result.any(it => it.0 == number)
  }

  @motions.all().reversed().to_list()
}

pub fn State.motion(self, _viewer: Viewer, number: Int) -> Motion {
  @motions.get(number) else fail calls.not_found("There's no motion with that number.")
}

pub fn Viewer.check_may_vote(self, motion: Motion, now: Moment) {
  if motion.vote_refusal(@lab_to_act_for(), @id, now) is some(refusal) {
    fail calls.forbidden(refusal.message)
  }
}

// Returns why this person may not withdraw a motion, or none if they may.
pub fn Viewer.withdrawal_refusal(self, motion: Motion, now: Moment) -> Str? {
  if @lab_id != motion.proposal.lab_id {
    return "Only the lab that proposed a motion can withdraw it."
  }

  if motion.outcome(now).is_result() { "This motion is no longer open." } else { none }
}

// ## Versions

pub fn State.revision(self, _viewer: Viewer, number: Int, version: Int) -> Revision {
  @revisions.get((number, version)) else panic("a version is never lost")
}

// `motion` is the one that's saved under that number, and has to have that version.
pub fn State.content(self, viewer: Viewer, number: Int, motion: Motion, version: Int) -> Content {
  if version != 1 { return @revision(viewer, number, version).content }
  Content { title: motion.proposal.title, wording: motion.proposal.wording }
}

pub fn State.current_content(self, viewer: Viewer, number: Int, motion: Motion) -> Content {
  @content(viewer, number, motion, motion.version)
}

pub fn Viewer.revision_refusal(self, motion: Motion, now: Moment) -> wording.Refusal? {
  wording.revision_refusal(motion, @lab_id, now)
}

// ## Amendments

pub fn State.amendment(self, _viewer: Viewer, number: Int, id: Int) -> Amendment {
  @amendments.get((number, id)) else fail calls.not_found("This motion has no such amendment.")
}

pub fn State.amendment_count(self, _viewer: Viewer, number: Int) -> Int {
  @amendments.count_under(number)
}

// Counts those that are waiting for this person's lab.
pub fn State.amendments_to_answer(
  self,
  viewer: Viewer,
  number: Int,
  motion: Motion,
  now: Moment,
) -> Int {
  if viewer.lab_id != motion.proposal.lab_id or wording.why_settled(motion, now) is not none {
    return 0
  }

  @amendments.count_by(it => it.unanswered, (number, motion.version))
}

pub fn State.amendment_refusal(
  self,
  viewer: Viewer,
  number: Int,
  motion: Motion,
  now: Moment,
) -> wording.Refusal? {
  so_far = if viewer.lab_id is some(id) {
    @amendments.count_by(it => it.lab, (number, id))
  } else {
    0
  }

  amendment.offer_refusal(motion, viewer.lab_id, so_far, now)
}

pub fn Viewer.answer_refusal(
  self,
  motion: Motion,
  offered: Amendment,
  decision: Decision,
  now: Moment,
) -> wording.Refusal? {
  offered.answer_refusal(motion, @lab_id, decision, now)
}

// ## Comments

// Returns the newest, up to `most`, with their ids and the oldest of them first.
pub fn State.comments_on(self, _viewer: Viewer, number: Int, most: Size) -> List<(Text, Comment)> {
  newest = @comments.all().under(number).reversed().limit(most)
  newest.map(row => (row.key().1, row.value())).reversed()
}

pub fn State.comment_count(self, _viewer: Viewer, number: Int) -> Int {
  @comments.count_under(number)
}

pub fn Viewer.may_delete(self, comment: Comment) -> Bool { comment.author_id == @id }

pub fn State.check_may_delete_comment(self, viewer: Viewer, number: Int, id: Str) {
  comment =
    @comments.get((number, id)) else fail calls.not_found("That comment has already been deleted.")
  if not viewer.may_delete(comment) {
    fail calls.forbidden("Only its author can delete a comment.")
  }
}

// ## Mail

pub fn State.wants_mail(self, user: User) -> Bool { @mail_choices.get(user.id) else true }

// Returns the ids of everyone who is in a lab.
pub fn State.mailing_list(self) -> List<Text> { @lab_ids.all().keys() }

// Lets a mail be written from what its reader may see, or returns none if they aren't to be mailed.
// No caller is checked, so main.stet limits who may use it.
pub fn State.recipient(self, member: members.Member) -> Viewer? {
  // A mail tells nobody what they couldn't sign in and read, and no other lab member is left out
  // unless they've asked to be.
  spec can_read = not member.disabled and not member.invited and @lab_ids.row(member.id) is not none
  claim (result is not none) == (can_read and @mail_choices.row(member.id) != false)
  claim if result is some(reader) {
    reader.id == member.id and reader.lab_id == @lab_ids.row(member.id)
  }

  if member.disabled or member.invited or @mail_choices.get(member.id) == false { return none }
  Viewer { id: member.id, lab_id: try @lab_ids.get(member.id) }
}

pub fn State.mail_times(self, mail: LaterMail) -> store.Times<Int> {
  match mail {
    :start => @start_notices.times(it => it.due)
    :reminder => @reminders.times(it => it.due)
  }
}
