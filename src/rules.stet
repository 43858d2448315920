// The rules that every change has to follow, whichever mutation, job or sign-up made it. If one is
// broken, nothing is saved. Each `proved require` has `stet prove` show that no change breaks it.
part of state

pub State is saved_state.Stored {
  keeps_members = true
  keeps_jobs = true
  staff_role = Role.manager.rank()  // The lowest rank for an export that takes `Staff`.

  fn rules(before: State, after: State, edit tx: saved_state.Tx) {
    // A new table won't compile until it's listed here.
    State {
      facility: settings,
      names,
      labs,
      lab_ids,
      plans,
      motions,
      comments,
      reminders: _,
      mail_choices,
    } = after

    is_manager = roles.is_manager(tx.role)

    settings_are_managed = settings == before.facility
      or (is_manager and settings.this_month(tx.now) == before.facility.this_month(tx.now))
    kept_settings = tx.keeps_rule(
      "only a manager changes the settings, and never so that the month changes",
      settings_are_managed,
    )
    proved require kept_settings

    only_own_name = names.all_changes(before.names, (user_id, _, _) => user_id == tx.user_id)
    tx.guard_rule("only a manager can set someone else's name", only_own_name or is_manager)

    only_own_choice =
      mail_choices.all_changes(before.mail_choices, (user_id, _, _) => user_id == tx.user_id)
    tx.guard_rule("nobody turns someone else's mail on or off", only_own_choice)

    labs_are_managed = labs.all_changes(before.labs, (_, _, lab) => is_manager and lab is not none)
    kept_labs = tx.keeps_rule("only a manager changes a lab, and none is deleted", labs_are_managed)
    proved require kept_labs

    places_are_managed = lab_ids.all_changes(before.lab_ids, (_, _, lab_id) => {
      is_manager and (lab_id is none or lab_id is some(id) and labs.has(id))
    })

    kept_places = tx.keeps_rule("only a manager puts someone in a lab", places_are_managed)
    proved require kept_places

    only_next_plan = plans.all_changes(before.plans, (day, _, plan) => {
      starts = before.next_plan_starts(tx.now)
      is_manager and day == starts.first_day() and (plan?.starts else starts) == starts
    })

    kept_months = tx.keeps_rule(
      "only a manager plans seats, and not for a month that has begun",
      only_next_plan,
    )
    proved require kept_months

    queues_carry_on =
      plans.all_new_values(before.plans, plan => plan, plan => before.is_in_order(plan))
    tx.guard_rule("a plan has only real labs, and none of them jumps the queue", queues_carry_on)

    opens_fairly = motions.all_changes(before.motions, (_, old_motion, new_motion) => {
      if old_motion is none and new_motion is some(opened) {
        before.may_open(opened, tx)
      } else {
        true
      }
    })

    kept_opening = tx.keeps_rule(
      "a motion opens in its proposer's name, with that day's seats and no votes",
      opens_fairly,
    )
    proved require kept_opening

    stays_as_opened = motions.all_changes(before.motions, (_, old_motion, new_motion) => {
      was = old_motion else return true
      new_motion is some(motion) and motion.proposal == was.proposal and has_same_seats(motion, was)
    })

    kept_motions = tx.keeps_rule("a motion keeps its wording, deadline and seats", stays_as_opened)
    proved require kept_motions

    votes_are_own =
      every_edit(before, after, (was, motion) => before.are_own_votes(was, motion, tx))
    kept_votes = tx.keeps_rule(
      "a vote is cast by someone in that lab and no other, while voting is open",
      votes_are_own,
    )
    proved require kept_votes

    results_last = every_edit(before, after, (was, motion) => {
      was.outcome(tx.now) is :open or motion.outcome(tx.now) == was.outcome(tx.now)
    })

    kept_results = tx.keeps_rule("a motion's result never changes", results_last)
    proved require kept_results

    withdrawals_are_own = every_edit(before, after, (was, motion) => {
      motion.is_withdrawn == was.is_withdrawn
        or (was.outcome(tx.now) is :open and before.lab_ids.get(tx.user_id) == was.proposal.lab_id)
    })

    kept_withdrawals =
      tx.keeps_rule("only its own lab withdraws a motion, while it's open", withdrawals_are_own)
    proved require kept_withdrawals

    own_lab = before.lab_ids.get(tx.user_id)
    comments_are_own = comments.all_old_rows(before.comments, it => it.author_id == tx.user_id)
      and comments.all_new_values(
        before.comments,
        it => (it.author_id, it.lab_id),
        signature => signature == (tx.user_id, own_lab),
      )
    kept_comments = tx.keeps_rule(
      "a comment is in its author's name, and only they can change it",
      comments_are_own,
    )
    proved require kept_comments
  }
}

fn State.is_in_order(self, plan: Plan) -> Bool {
  Group.all.all(group => {
    queue = plan.rota(group).queue
    labs = @labs.all().keys().filter(id => queue.has(id))
    queue == @all_plans().queue_for(group, labs, plan.starts)
  })
}

fn State.may_open(self, motion: Motion, tx: saved_state.Tx) -> Bool {
  proposal = motion.proposal
  seated = @all_plans().seated(proposal.opened_on.year_month())
  proposal.author_id == tx.user_id
    and @lab_ids.get(tx.user_id) == proposal.lab_id
    and proposal.opened_on == @facility.today(tx.now)
    and motion.seats == seated.map(lab_id => Seat { lab_id })
}

fn has_same_seats(motion: Motion, was: Motion) -> Bool {
  motion.seats.map(seat => seat.lab_id) == was.seats.map(seat => seat.lab_id)
}

// Whether `rule` is true of each motion that has been edited, given it as it was and as it is.
inline fn every_edit(before: State, after: State, rule: fn(Motion, Motion) -> Bool) -> Bool {
  after.motions.all_changes(before.motions, (_, old_motion, new_motion) => {
    if old_motion is some(was) and new_motion is some(motion) { rule(was, motion) } else { true }
  })
}

fn State.are_own_votes(self, was: Motion, motion: Motion, tx: saved_state.Tx) -> Bool {
  own_lab = @lab_ids.get(tx.user_id)
  is_voting_open = tx.now < was.proposal.closes_at and not was.is_withdrawn
  has_other_vote =
    was.seats.any(seat => seat.lab_id != own_lab and seat.ballot?.voter_id == tx.user_id)
  motion.seats.all(seat => {
    was.seats.has(seat)
      or (seat.lab_id == own_lab
        and seat.ballot?.voter_id == tx.user_id
        and is_voting_open
        and not has_other_vote)
  })
}
