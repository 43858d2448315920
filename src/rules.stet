// The rules that every change has to follow, whichever mutation, job or sign-up made it. If one is
// broken, nothing is saved. Each `proved require` has `stet prove` show that no change breaks it.
//
// Each section begins with a function that lists its rules, and their definitions follow in order.
part of state

pub State is saved_state.Stored {
  keeps_members = true
  keeps_jobs = true
  staff_role = Role.manager.rank()  // The lowest rank for an export that takes `Staff`.

  fn rules(before: State, after: State, edit tx: Tx) {
    // A new table won't compile until it's listed here. Give it a rule too.
    State {
      facility: _,
      names: _,
      labs: _,
      lab_ids: _,
      plans: _,
      motions: _,
      comments: _,
      reminders: _,
      start_notices: _,
      revisions: _,
      amendments: _,
      mail_choices: _,
    } = after

    check_facility(before, after, edit tx)
    check_seats(before, after, edit tx)
    check_retirements(before, after, edit tx)
    check_motions(before, after, edit tx)
    check_votes(before, after, edit tx)
    check_withdrawals(before, after, edit tx)
    check_versions(before, after, edit tx)
    check_amendments(before, after, edit tx)
    check_comments(before, after, edit tx)
    check_limits(before, after, edit tx)

    // history.stet goes on from these to the seats themselves, and to what a vote is on. Keep them
    // here: the prover passes the checks' proofs on to each change only if this function has a
    // `proved require` of its own.
    present = before.facility.this_month(tx.now)
    if not tx.skips_proof {
      proved require keeps_settled_plans(before, after, present)
      proved require if before.has_plans_by_start() { keeps_retired_out(before, after) }
      proved require keeps_voted_wording(before, after)
      proved require if before.has_revisions_before_votes() { after.has_revisions_before_votes() }
    }
  }

  // A start also tests this, on rows that another build may have saved.
  fn invariants(before: State, after: State, edit checks: saved_state.Checks) {
    are_filed = after.plans.all_changes(before.plans, (day, _, plan) => {
      plan is none or plan?.starts.first_day() == day
    })

    kept_filing = checks.keeps_rule("a plan is saved under the day that it starts", are_filed)
    proved require kept_filing

    // Without this step, the proof for a start takes a long search, which may fail.
    prove if checks.have_passed() { are_filed }
    proved require if before.has_plans_by_start() and checks.have_passed() {
      after.has_plans_by_start()
    }

    kept_empty =
      checks.keeps_rule("nobody is in a retired lab", retired_labs_are_empty(before, after))
    proved require kept_empty
    proved require if before.has_nobody_in_retired_labs() and checks.have_passed() {
      after.has_nobody_in_retired_labs()
    }
  }
}

// ## The facility and its people

fn check_facility(before: State, after: State, edit tx: Tx) {
  kept_settings = tx.keeps_rule(
    "only a manager changes the settings, but not the month",
    settings_are_managed(before, after, tx),
  )
  proved require kept_settings

  kept_labs = tx.keeps_rule(
    "only a manager changes a lab, and none is deleted",
    labs_are_managed(before, after, tx),
  )
  proved require kept_labs

  kept_places =
    tx.keeps_rule("only a manager puts someone in a lab", places_are_managed(before, after, tx))
  proved require kept_places

  kept_names = tx.keeps_rule(
    "a name is chosen on joining, and then only a manager changes it",
    names_are_managed(before, after, tx),
  )
  proved require kept_names

  kept_mail =
    tx.keeps_rule("nobody turns someone else's mail on or off", mail_is_own(before, after, tx))
  proved require kept_mail
}

fn settings_are_managed(before: State, after: State, tx: Tx) -> Bool {
  if after.facility == before.facility { return true }
  roles.is_manager(tx.role)
    and after.facility.this_month(tx.now) == before.facility.this_month(tx.now)
}

fn labs_are_managed(before: State, after: State, tx: Tx) -> Bool {
  after.labs.all_changes(before.labs, (_, _, lab) => roles.is_manager(tx.role) and lab is not none)
}

fn places_are_managed(before: State, after: State, tx: Tx) -> Bool {
  after.lab_ids.all_changes(before.lab_ids, (_, _, lab_id) => {
    roles.is_manager(tx.role) and (lab_id is none or lab_id is some(id) and after.labs.has(id))
  })
}

fn names_are_managed(before: State, after: State, tx: Tx) -> Bool {
  roles.is_manager(tx.role)
    or after.names.all_changes(
      before.names,
      (user_id, old_name, _) => old_name is none and user_id == tx.user_id,
    )
}

fn mail_is_own(before: State, after: State, tx: Tx) -> Bool {
  after.mail_choices.all_changes(before.mail_choices, (user_id, _, _) => user_id == tx.user_id)
}

// ## Seats

fn check_seats(before: State, after: State, edit tx: Tx) {
  kept_months = tx.keeps_rule(
    "only a manager plans seats, and not for a month that has begun",
    only_next_plan(before, after, tx),
  )
  proved require kept_months

  kept_order = tx.keeps_rule(
    "the labs that stay in a group keep their order, ahead of any that are new to it",
    staying_labs_keep_order(before, after),
  )
  proved require kept_order

  // This is checked at every change, and isn't proved.
  tx.guard_rule(
    "a queue has only real labs, and new ones join it in the order that they were added",
    new_labs_join_in_order(before, after),
  )
}

fn only_next_plan(before: State, after: State, tx: Tx) -> Bool {
  after.plans.all_changes(before.plans, (day, _, plan) => {
    starts = before.next_plan_starts(tx.now)
    roles.is_manager(tx.role) and day == starts.first_day() and (plan?.starts else starts) == starts
  })
}

fn staying_labs_keep_order(before: State, after: State) -> Bool {
  after.plans.all_new_values(
    before.plans,
    plan => plan,
    plan => before.all_plans().is_carried_on_by(plan),
  )
}

// The rule above leaves open which labs are new to a queue, and their order among themselves.
fn new_labs_join_in_order(before: State, after: State) -> Bool {
  after.plans.all_new_values(before.plans, plan => plan, plan => before.is_in_order(plan))
}

fn State.is_in_order(self, plan: Plan) -> Bool {
  Group.all.all(group => {
    queue = plan.rota(group).queue
    labs = @labs.all().keys().filter(id => queue.has(id))
    queue == @all_plans().queue_for(group, labs, plan.starts)
  })
}

// ## Retired labs

fn check_retirements(before: State, after: State, edit tx: Tx) {
  kept_retirements = tx.keeps_rule(
    "a retirement is dated as it's made, and is never undone",
    retirements_are_final(before, after, tx),
  )
  proved require kept_retirements

  takes_turns_away = retirements_end_turns(before, after, tx)
  gives_none_back = plans_leave_retired_out(before, after)
  tx.guard_rule("a retired lab gets no more turns", takes_turns_away and gives_none_back)
  if not tx.skips_proof {
    proved require takes_turns_away
    proved require if before.has_plans_by_start() { gives_none_back }
  }
}

fn retirements_are_final(before: State, after: State, tx: Tx) -> Bool {
  after.labs.all_changes(before.labs, (_, was, lab) => {
    lab?.retired_on == was?.retired_on
      or (was?.retired_on is none and lab?.retired_on == before.facility.today(tx.now))
  })
}

fn retirements_end_turns(before: State, after: State, tx: Tx) -> Bool {
  after.labs.all_changes(before.labs, (id, _, _) => {
    before.has_retired(id)
      or not after.has_retired(id)
      or after.all_plans().leaves_out(id, before.next_plan_starts(tx.now))
  })
}

// Removing a plan puts the one before it back in force, so this looks at whichever is.
fn plans_leave_retired_out(before: State, after: State) -> Bool {
  after.plans.all_changes(
    before.plans,
    (day, _, _) => not after.has_retired_lab_in(day.year_month()),
  )
}

// This doesn't call `State.plan_with_retired_lab`, or a mistake there would be allowed here too.
fn State.has_retired_lab_in(self, month: YearMonth) -> Bool {
  claim result == @spec_has_retired_lab_in(month)

  proof the_plan_in_force_decides(self, month)
  plan = @all_plans().plan_in(month) else return false
  plan.heavy.queue.any(id => @has_retired(id)) or plan.light.queue.any(id => @has_retired(id))
}

// `State.invariants` checks this one.
fn retired_labs_are_empty(before: State, after: State) -> Bool {
  after.lab_ids.all_new_values(before.lab_ids, id => id, id => not after.has_retired(id))
    and after.labs.all_changes(before.labs, (id, _, _) => {
      before.has_retired(id) or not after.has_retired(id) or after.is_empty_lab(id)
    })
}

fn State.is_empty_lab(self, lab_id: Str) -> Bool {
  claim result == every user_id: Text { @lab_ids.row(user_id) != lab_id }

  not @lab_ids.all().to_list().any(((_, id)) => id == lab_id)
}

fn State.has_retired(self, lab_id: Str) -> Bool { @labs.get(lab_id)?.retired_on is not none }

// ## Motions

fn check_motions(before: State, after: State, edit tx: Tx) {
  kept_opening = tx.keeps_rule(
    "a motion opens in its proposer's name, with that day's seats and no votes",
    motions_open_fairly(before, after, tx),
  )
  proved require kept_opening

  kept_period = tx.keeps_rule(
    "a new motion has seats and the whole of both periods, and isn't withdrawn",
    motions_get_their_time(before, after, tx),
  )
  proved require kept_period

  kept_motions = tx.keeps_rule(
    "a motion keeps its first wording, its times and its seats",
    motions_stay_as_opened(before, after),
  )
  proved require kept_motions

  // These are checked at every change, and aren't proved. For all that a proof knows, a zone's
  // clocks could go back by days, so facility.tests tries the deadline in every real zone.
  tx.guard_rule(
    "a new motion's deadline is still to come",
    every_opening(before, after, motion => tx.now < motion.proposal.closes_at),
  )
  tx.guard_rule(
    "a discussion leaves the first wording 24 hours to stand",
    every_opening(before, after, motion => {
      if motion.proposal.starts_at is some(start) { tx.now <= start - 24h } else { true }
    }),
  )
}

fn motions_open_fairly(before: State, after: State, tx: Tx) -> Bool {
  every_opening(before, after, motion => before.may_open(motion, tx))
}

fn State.may_open(self, motion: Motion, tx: Tx) -> Bool {
  proposal = motion.proposal
  seated = @all_plans().seated(proposal.opened_on.year_month())
  proposal.author_id == tx.user_id
    and @lab_ids.get(tx.user_id) == proposal.lab_id
    and proposal.opened_on == @facility.today(tx.now)
    and motion.seats == seated.map(lab_id => Seat { lab_id })
}

fn motions_get_their_time(before: State, after: State, tx: Tx) -> Bool {
  every_opening(before, after, motion => {
    not motion.is_withdrawn
      and not motion.seats.is_empty()
      and has_whole_periods(motion.proposal, before.facility, tx.now)
  })
}

fn has_whole_periods(proposal: Proposal, settings: Facility, now: Moment) -> Bool {
  last_discussed = settings.last_day_to_discuss(now)
  proposal.starts_at == last_discussed.map(day => settings.end_of(day))
    and time.days_between(last_discussed else proposal.opened_on, proposal.last_day)
      == settings.voting_days
    and proposal.closes_at == settings.end_of(proposal.last_day)
}

fn motions_stay_as_opened(before: State, after: State) -> Bool {
  after.motions.all_changes(before.motions, (_, old_motion, new_motion) => {
    was = old_motion else return true
    new_motion is some(motion) and motion.proposal == was.proposal and has_same_seats(motion, was)
  })
}

fn has_same_seats(motion: Motion, was: Motion) -> Bool {
  motion.seats.map(seat => seat.lab_id) == was.seats.map(seat => seat.lab_id)
}

// Whether `rule` is true of each motion that has been added.
inline fn every_opening(before: State, after: State, rule: fn(Motion) -> Bool) -> Bool {
  after.motions.all_changes(before.motions, (_, old_motion, new_motion) => {
    if old_motion is none and new_motion is some(motion) { rule(motion) } else { true }
  })
}

// Whether `rule` is true of each motion that has been edited, given it as it was and as it is.
inline fn every_edit(before: State, after: State, rule: fn(Motion, Motion) -> Bool) -> Bool {
  after.motions.all_changes(before.motions, (_, old_motion, new_motion) => {
    if old_motion is some(was) and new_motion is some(motion) { rule(was, motion) } else { true }
  })
}

// ## Votes and results

fn check_votes(before: State, after: State, edit tx: Tx) {
  kept_votes = tx.keeps_rule(
    "a vote is cast by someone in that lab and no other, and dated, while voting is open",
    votes_are_own(before, after, tx),
  )
  proved require kept_votes

  kept_voters =
    tx.keeps_rule("a seat remembers all who have cast its vote", voters_stay(before, after))
  proved require kept_voters

  kept_results = tx.keeps_rule("a motion's result never changes", results_last(before, after, tx))
  proved require kept_results

  kept_record =
    tx.keeps_rule("no vote is changed once there's a result", decided_votes_last(before, after, tx))
  proved require kept_record
}

fn votes_are_own(before: State, after: State, tx: Tx) -> Bool {
  every_edit(before, after, (was, motion) => before.are_own_votes(was, motion, tx))
}

fn State.are_own_votes(self, was: Motion, motion: Motion, tx: Tx) -> Bool {
  own_lab = @lab_ids.get(tx.user_id)
  has_started = tx.now >= (was.proposal.starts_at else tx.now)
  is_voting_open = has_started and tx.now < was.proposal.closes_at and not was.is_withdrawn
  has_other_vote = was.seats.any(seat => seat.lab_id != own_lab and seat.has_voter(tx.user_id))
  motion.seats.all(seat => {
    was.seats.has(seat)
      or (seat.lab_id == own_lab
        and seat.ballot is some(ballot)
        and (ballot.voter_id, ballot.cast_at) == (tx.user_id, tx.now)
        and is_voting_open
        and not has_other_vote)
  })
}

// Otherwise, someone whose vote was replaced could go on to vote for another lab.
fn voters_stay(before: State, after: State) -> Bool {
  every_edit(before, after, (was, motion) => {
    motion.seats.size == was.seats.size
      and every at, seat in motion.seats { keeps_voters(was.seats[at], seat) }
  })
}

fn keeps_voters(was: Seat, seat: Seat) -> Bool {
  (was.ballot is none or was.ballot is some(ballot) and seat.has_voter(ballot.voter_id))
    and was.earlier_voters.all(id => seat.has_voter(id))
    and seat.earlier_voters.all(id => was.has_voter(id))
}

fn results_last(before: State, after: State, tx: Tx) -> Bool {
  every_edit(before, after, (was, motion) => {
    not was.outcome(tx.now).is_result() or motion.outcome(tx.now) == was.outcome(tx.now)
  })
}

fn decided_votes_last(before: State, after: State, tx: Tx) -> Bool {
  every_edit(before, after, (was, motion) => {
    was.outcome(tx.now) is :open
      or was.seats.all(seat => seat.ballot is none or motion.seats.has(seat))
  })
}

// ## Withdrawals

fn check_withdrawals(before: State, after: State, edit tx: Tx) {
  kept_withdrawals = tx.keeps_rule(
    "only its own lab withdraws a motion, before it has a result",
    withdrawals_are_own(before, after, tx),
  )
  proved require kept_withdrawals

  kept_signatures = tx.keeps_rule(
    "a withdrawal is signed and dated as it's made, and that never changes",
    withdrawals_are_signed(before, after, tx),
  )
  proved require kept_signatures
}

fn withdrawals_are_own(before: State, after: State, tx: Tx) -> Bool {
  every_edit(before, after, (was, motion) => {
    motion.is_withdrawn == was.is_withdrawn
      or (not was.outcome(tx.now).is_result()
        and before.lab_ids.get(tx.user_id) == was.proposal.lab_id)
  })
}

fn withdrawals_are_signed(before: State, after: State, tx: Tx) -> Bool {
  every_opening(before, after, motion => motion.withdrawal is none)
    and every_edit(before, after, (was, motion) => {
      if motion.is_withdrawn and not was.is_withdrawn {
        motion.withdrawal == Withdrawal { person_id: tx.user_id, made_at: tx.now }
      } else {
        (motion.is_withdrawn, motion.withdrawal) == (was.is_withdrawn, was.withdrawal)
      }
    })
}

// ## Versions

fn check_versions(before: State, after: State, edit tx: Tx) {
  kept_wording = tx.keeps_rule(
    "only its own lab rewords a motion, before the lock, a withdrawal or any vote",
    rewordings_are_own(before, after, tx),
  )
  proved require kept_wording

  kept_versions = tx.keeps_rule(
    "a version is the next one, is signed and dated, and is never altered or lost",
    versions_only_grow(before, after, tx),
  )
  proved require kept_versions
}

fn rewordings_are_own(before: State, after: State, tx: Tx) -> Bool {
  after.motions.all_changes(before.motions, (number, old_motion, new_motion) => {
    motion = new_motion else return true
    was = old_motion else return motion.version == 1
    motion.version == was.version
      or (motion.version == was.version + 1
        and after.revisions.has((number, motion.version))
        and before.lab_ids.get(tx.user_id) == was.proposal.lab_id
        and is_unsettled(was, tx.now))
  })
}

// This doesn't call `wording.why_settled`, or a mistake there would be allowed here too.
fn is_unsettled(motion: Motion, now: Moment) -> Bool {
  motion.proposal.starts_at is some(start)
    and now < start - 24h
    and not motion.is_withdrawn
    and motion.seats.all(seat => seat.ballot is none)
}

fn versions_only_grow(before: State, after: State, tx: Tx) -> Bool {
  after.revisions.all_changes(before.revisions, (key, old_revision, new_revision) => {
    (number, version) = key
    old_revision is none
      and new_revision is some(revision)
      and (revision.person_id, revision.made_at) == (tx.user_id, tx.now)
      and before.motions.get(number) is some(was)
      and version == was.version + 1
      and after.motions.get(number)?.version == version
  })
}

// ## Amendments

fn check_amendments(before: State, after: State, edit tx: Tx) {
  kept_offers = tx.keeps_rule(
    "another lab offers an amendment, to the current version, before the lock and five at most",
    amendments_are_offered_fairly(before, after, tx),
  )
  proved require kept_offers

  kept_answers = tx.keeps_rule(
    "an amendment never changes, except that the proposing lab answers it once while it waits",
    answers_are_final(before, after, tx),
  )
  proved require kept_answers

  kept_acceptances = tx.keeps_rule(
    "accepting an amendment makes exactly its text the next version, and no other is credited",
    acceptances_make_versions(before, after),
  )
  proved require kept_acceptances
}

fn amendments_are_offered_fairly(before: State, after: State, tx: Tx) -> Bool {
  after.amendments.all_changes(before.amendments, (key, old_amendment, new_amendment) => {
    (none, some(offered)) = (old_amendment, new_amendment) else return true
    amended = before.motions.get(key.0) else return false
    (offered.author_id, offered.offered_at) == (tx.user_id, tx.now)
      and before.lab_ids.get(tx.user_id) == offered.lab_id
      and offered.lab_id != amended.proposal.lab_id
      and offered.base == amended.version
      and offered.answer is none
      and is_unsettled(amended, tx.now)
      and after.amendments.count_by(it => it.lab, (key.0, offered.lab_id)) <= 5
  })
}

fn answers_are_final(before: State, after: State, tx: Tx) -> Bool {
  after.amendments.all_changes(before.amendments, (key, old_amendment, new_amendment) => {
    was = old_amendment else return true
    answer = new_amendment?.answer else return new_amendment == was
    amended = before.motions.get(key.0) else return false
    new_amendment == Amendment { ..was, answer }
      and (answer.person_id, answer.made_at) == (tx.user_id, tx.now)
      and before.lab_ids.get(tx.user_id) == amended.proposal.lab_id
      and was.answer is none
      and was.base == amended.version
      and is_unsettled(amended, tx.now)
  })
}

fn acceptances_make_versions(before: State, after: State) -> Bool {
  after.amendments.all_changes(before.amendments, (key, _, new_amendment) => {
    offered = new_amendment else return true
    offered.answer?.decision != some(:accept)
      or (after.revisions.get((key.0, offered.base + 1)) is some(revision)
        and (revision.amendment_id, revision.content) == (some(key.1), offered.content))
  })
    and after.revisions.all_changes(before.revisions, (key, _, new_revision) => {
      id = new_revision?.amendment_id else return true
      after.amendments.get((key.0, id)) is some(offered)
        and offered.answer?.decision == some(:accept)
        and offered.base + 1 == key.1
    })
}

// ## Comments

fn check_comments(before: State, after: State, edit tx: Tx) {
  kept_comments = tx.keeps_rule(
    "a comment is in its author's name, and only they can change it",
    comments_are_own(before, after, tx),
  )
  proved require kept_comments

  kept_commenters = tx.keeps_rule(
    "only someone at the facility comments, under a motion's current version, and it's dated",
    comments_belong(before, after, tx),
  )
  proved require kept_commenters
}

fn comments_are_own(before: State, after: State, tx: Tx) -> Bool {
  own_lab = before.lab_ids.get(tx.user_id)
  after.comments.all_old_rows(before.comments, it => it.author_id == tx.user_id)
    and after.comments.all_new_values(
      before.comments,
      it => (it.author_id, it.lab_id),
      signature => signature == (tx.user_id, own_lab),
    )
}

fn comments_belong(before: State, after: State, tx: Tx) -> Bool {
  after.comments.all_changes(before.comments, (key, _, new_comment) => {
    comment = new_comment else return true
    (before.lab_ids.has(tx.user_id) or roles.is_manager(tx.role))
      and before.motions.get(key.0)?.version == comment.version
      and comment.written_at == tx.now
  })
}

// ## Daily limits

fn check_limits(before: State, after: State, edit tx: Tx) {
  kept_limits = tx.keeps_rule(
    "nobody goes over the daily limit on motions or comments",
    keeps_to_daily_limits(before, after),
  )
  proved require kept_limits
}

fn keeps_to_daily_limits(before: State, after: State) -> Bool {
  after.motions.all_new_values(
    before.motions,
    motion => (motion.proposal.author_id, motion.proposal.opened_on),
    key => after.motions.count_by(it => it.author_and_day, key) <= records.most_motions_a_day,
  )
    and after.comments.all_new_values(
      before.comments,
      comment => (comment.author_id, time.date(comment.written_at)),
      key => after.comments.count_by(it => it.author_and_day, key) <= records.most_comments_a_day,
    )
}
