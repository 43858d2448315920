// A slow, plain model of the facility, written from NOTES.md. Its labs really stand in queues, and
// a result is written down when it happens. It shares no code with the server, so keep it that way.
import time
import ../share/outcome { Outcome }
import ./amendment { Standing }
import ./motion { Choice, Effect }

// Labs go by their names, in the order that they were added.
pub data Line { labs: List<Text> = [], seats: Int = 0 }
pub data Lines { heavy: Line = Line {}, light: Line = Line {} }

// `text` stands for both the title and the wording, and `labs` are those that are credited.
pub data ModelVersion { text: Text, labs: List<Text> }
pub data ModelAmendment { text: Text, lab: Text, standing: Standing = :waiting }

pub data ModelMotion {
  proposer: Text,
  seated: List<Text>,
  days_left: Int,
  outcome: Outcome,
  is_locked: Bool,
  versions: List<ModelVersion>,
  amendments: List<ModelAmendment> = [],
  votes: Map<Text, Choice> = Map(),    // by lab
  voted_for: Map<Text, Text> = Map(),  // by person
  withdrawn: (Text, time.Date)? = none,
  ended_on: time.Date? = none,  // This is written down as that day ends.
}

// `standing` has the queues as they are now, and `chosen` what the manager last published.
pub data Model {
  today: time.Date,
  standing: Lines = Lines {},
  chosen: Lines = Lines {},
  waiting: Lines? = none,
  is_setting_up: Bool = true,
  discussion_days: Int = 0,
  past_seats: List<List<Text>> = [],
  motions: List<ModelMotion> = [],
  new_names: Map<Text, Text> = Map(),     // by person
  retired: Map<Text, time.Date> = Map(),  // by lab
}

// ## Seats

fn Line.front(self) -> List<Text> { @labs[..@seats].list() }

pub fn Model.seated(self) -> List<Text> { @standing.heavy.front() + @standing.light.front() }

fn Line.move_on(edit self, next: Line) {
  for _ in 0..@seats {
    first = @labs.remove(0)
    @labs.push(first)
  }

  @labs.retain(lab => next.labs.has(lab))
  for lab in next.labs {
    if not @labs.has(lab) { @labs.push(lab) }
  }

  @seats = next.seats
}

fn Model.begin_month(edit self) {
  if not @seated().is_empty() { @is_setting_up = false }
  @past_seats.push(@seated())
  if @waiting.take() is some(change) { @chosen = change }
  @standing.heavy.move_on(@chosen.heavy)
  @standing.light.move_on(@chosen.light)
}

// Returns each month's seats from the first, until that many months after this one.
pub fn Model.seats_by_month(self, months_ahead: Int) -> List<List<Text>> {
  var future = copy self
  for _ in 0..=months_ahead { future.begin_month() }
  future.past_seats
}

fn Lines.can_work(self) -> Bool {
  (heavy, light) = (@heavy, @light)
  for line in [heavy, light] {
    if line.seats > line.labs.size or (line.seats == 0 and line.labs.size > 0) { return false }
  }

  if heavy.seats == 0 or light.seats == 0 { return heavy.seats + light.seats > 0 }
  F64(heavy.seats) / F64(heavy.labs.size) > F64(light.seats) / F64(light.labs.size)
}

// Each of these returns whether it's allowed.
pub fn Model.publish(edit self, lines: Lines) -> Bool {
  if lines == (@waiting else @chosen) { return true }
  if not lines.can_work() { return false }
  if @is_setting_up {
    @chosen = lines
    @standing = lines
  } else {
    @waiting = lines
  }

  true
}

// A change is nothing to cancel if all that it does is to leave out retired labs.
pub fn Model.has_change_waiting(self) -> Bool {
  has_lost_a_lab = @retired.any((lab, _) => @standing.without(lab) != @standing)
  @waiting is some(change) and not (has_lost_a_lab and change == @chosen)
}

pub fn Model.cancel_change(edit self) -> Bool {
  if not @has_change_waiting() or not @chosen.can_work() { return false }
  @waiting = none
  true
}

fn Lines.without(self, lab: Str) -> Lines {
  var rest = copy self
  rest.heavy.labs.retain(it => it != lab)
  rest.light.labs.retain(it => it != lab)
  rest
}

// Gives the number and title of each motion that the manager is warned of, and whether the lab has
// voted on it.
pub fn Model.unfinished_for(self, lab: Str) -> List<(Int, Text, Bool)> {
  var found = List<(Int, Text, Bool)>()
  for at, motion in @motions {
    if motion.outcome is :in_discussion | :open and motion.seated.has(lab) {
      found.push((at + 1, motion.versions[motion.versions.size - 1].text, motion.votes.has(lab)))
    }
  }

  found
}

pub fn Model.retire(edit self, lab: Str) -> Bool {
  next = @waiting else @chosen
  if next.without(lab) != next and not next.without(lab).can_work() { return false }
  @retired[lab] = @today
  @chosen = @chosen.without(lab)
  @waiting = @waiting.map(change => change.without(lab))
  if @is_setting_up { @standing = @standing.without(lab) }
  true
}

// ## Names

pub fn Model.name_of(self, person: Str) -> Text { @new_names.get(person) else person }

// None of the model's people is a manager, so the manager may rename them all.
pub fn Model.rename(edit self, is_by_manager: Bool, person: Str, name: Str) -> Bool {
  if is_by_manager { @new_names[person] = name }
  is_by_manager
}

// ## Motions

pub fn Model.propose(edit self, lab: Str, text: Str) -> Bool {
  if @seated().is_empty() { return false }
  @is_setting_up = false
  @motions.push(ModelMotion {
    proposer: lab,
    seated: @seated(),
    days_left: @discussion_days + 14,
    outcome: if @discussion_days == 0 { :open } else { :in_discussion },
    is_locked: @discussion_days == 0,
    versions: [ModelVersion { text, labs: [lab] }],
  })

  true
}

pub fn ModelMotion.vote(edit self, person: Str, lab: Str, choice: Choice, told: Effect) -> Bool {
  @effect_of(person, lab, choice) == told and @record_vote(person, lab, choice)
}

// Tries the vote on a copy, to see what it does. It's none if the vote isn't allowed.
pub fn ModelMotion.effect_of(self, person: Str, lab: Str, choice: Choice) -> Effect? {
  var trial = copy self
  if not trial.record_vote(person, lab, choice) { return none }
  if @outcome is not :open { return :only_on_record }
  match trial.outcome {
    :passed => :passes
    :rejected => :rejects
    else => :can_be_changed
  }
}

fn ModelMotion.record_vote(edit self, person: Str, lab: Str, choice: Choice) -> Bool {
  if not @seated.has(lab) or @days_left < 0 or @outcome is :withdrawn | :in_discussion {
    return false
  }

  if @voted_for.get(person) is some(other) and other != lab { return false }
  if @votes.has(lab) and @outcome is not :open { return false }
  @votes[lab] = choice
  @voted_for[person] = lab

  yes = @votes.count((_, it) => it is :yes)
  if @outcome is :open and 2 * yes > @seated.size { @outcome = :passed }
  if @outcome is :open and 2 * (@votes.size - yes) >= @seated.size { @outcome = :rejected }
  true
}

pub fn ModelMotion.withdraw(edit self, person: Str, lab: Str, today: time.Date) -> Bool {
  if lab != @proposer or @outcome is not (:open | :in_discussion) { return false }
  @lock()
  @outcome = :withdrawn
  @withdrawn = (person, today)
  true
}

// ## Versions and amendments

fn ModelMotion.end_waiting(edit self, standing: Standing) {
  for edit amendment in @amendments {
    if amendment.standing is :waiting { amendment.standing = standing }
  }
}

fn ModelMotion.lock(edit self) {
  @is_locked = true
  @end_waiting(:not_taken_up)
}

fn ModelMotion.may_follow(self, base: Int, text: Str) -> Bool {
  not @is_locked and base == @versions.size and text != @versions[base - 1].text
}

pub fn ModelMotion.revise(edit self, lab: Str, base: Int, text: Str) -> Bool {
  if lab != @proposer or not @may_follow(base, text) or @versions.size == 20 { return false }
  @versions.push(ModelVersion { text, labs: [lab] })
  @end_waiting(:out_of_date)
  true
}

pub fn ModelMotion.amend(edit self, lab: Str, base: Int, text: Str) -> Bool {
  if lab == @proposer or not @may_follow(base, text) { return false }
  if @amendments.count(it => it.lab == lab) == 5 { return false }
  @amendments.push(ModelAmendment { text, lab })
  true
}

pub fn ModelMotion.answer(edit self, lab: Str, at: Int, accepts: Bool) -> Bool {
  if lab != @proposer or @amendments[at].standing is not :waiting { return false }
  if accepts and @versions.size == 20 { return false }
  @amendments[at].standing = if accepts { :accepted } else { :declined }
  if accepts {
    @versions.push(ModelVersion { text: @amendments[at].text, labs: [@amendments[at].lab, lab] })
    @end_waiting(:out_of_date)
  }

  true
}

// ## Time

pub fn ModelMotion.day_of_result(self, today: time.Date) -> time.Date? {
  if @outcome is :in_discussion | :open { none } else { @ended_on else today }
}

// The model is in UTC, so the lock is at the start of the last day of discussion.
pub fn Model.begin_day(edit self) {
  for edit motion in @motions { motion.ended_on = motion.day_of_result(@today) }
  @today = @today.plus_days(1) else panic("the calendar has run out")
  if @today.day == 1 { @begin_month() }
  for edit motion in @motions {
    motion.days_left -= 1
    if motion.days_left == 14 { motion.lock() }
    if motion.days_left == 13 and motion.outcome is :in_discussion { motion.outcome = :open }
    if motion.days_left < 0 and motion.outcome is :open { motion.outcome = :lapsed }
  }
}
