// The real server and the model in model.tests take the same random steps. They have to accept and
// refuse the same ones, and then show the same seats and results.
import calls { CallError, Edit, Seen }
import random
import time
import server/scenarios { TestClient, day, kill, start, wait }
import ./account { signed_in }
import ./amendments
import ./calendar
import ./helpers { lab_id_of, move_person, propose, publish_plan, retire_lab, set_discussion_days }
import ./labs
import ./main { play }
import ./model { Line, Lines, Model }
import ./motion { Choice, Effect, Title }
import ./motions
import ./overview
import ./people { invited }
import ./plans
import ./proposing
import ./retiring
import ./scenes { manager_of_eight_labs }
import ./schedule { month }
import ./versions
import ./voting { LabVote }
import ./wording { Content }

// Only the first five that aren't retired are used. With so few, most people's are seated.
const lab_names: List<Text> = ["Ames", "Bell", "Cruz", "Diaz", "Eng", "Fox", "Gray", "Hale"]
const labs_in_use = 5
const names: List<Text> = ["ann", "bo", "cy", "di", "ed", "flo"]

data Person { name: Text, id: Text, lab: Text, client: TestClient }
data World { rng: random.Rng, model: Model, manager: TestClient, people: List<Person> }

test "the server agrees with a plain model of the rules" (seed: u32) with scenarios {
  set_time_limit(5m)
  play(() => {
    var world = World.set_up(seed)
    for _ in 0..120 {
      world.take_step()
      world.compare_seats()
      world.compare_motions()
      world.compare_discussions()
    }
  })
}

fn World.set_up(seed: u32) -> World {
  manager = manager_of_eight_labs()
  people = List.filled_by(names.size, at => {
    lab = lab_names[at % labs_in_use]
    (client, id) = invited(names[at], lab_id: lab_id_of(lab))
    Person { name: names[at], id, lab, client }
  })

  model = Model { today: month("2027-03").first_day() }
  World { rng: random.new(seed), model, manager, people }
}

fn World.labs(self) -> List<Text> {
  lab_names.filter(lab => not @model.retired.has(lab))[..labs_in_use].list()
}

// ## Steps

fn World.take_step(edit self) {
  who = @rng.below(@people.size)
  match @rng.below(55) {
    0..=4 => @publish()
    5 => @cancel_change()
    6..=8 => @propose(who)
    9 => @withdraw(who)
    10..=12 => @move_to_a_lab(who)
    13..=15 => @let_days_pass()
    16 => {
      kill()
      start([])
    }
    17 | 18 => @rename(who)
    19..=21 => @set_discussion()
    22..=35 => for _ in 0..4 { @discuss() }
    36 | 37 => @retire()
    38 | 39 => {
      @publish()
      @retire()
      @cancel_change()
    }
    else => @vote(who)
  }
}

// A rule that's broken gives a 500, which mustn't pass for a refusal.
fn is_accepted(call: fn() fails CallError) -> Bool {
  call() catch refusal {
    expect refusal.kind is :forbidden | :invalid
    return false
  }

  true
}

fn World.publish(edit self) {
  var lines = Lines {}
  for lab in @labs() {
    match @rng.below(5) {
      0 | 1 => lines.heavy.labs.push(lab)
      2 | 3 => lines.light.labs.push(lab)
      else => {}
    }
  }

  lines.heavy.seats = @seats_for(lines.heavy)
  lines.light.seats = @seats_for(lines.light)
  Lines { heavy, light } = lines
  expect @model.publish(lines) == is_accepted(() => {
    publish_plan(@manager, heavy.labs.join(" "), heavy.seats, light.labs.join(" "), light.seats)
  })
}

// It's mostly a number that those labs can fill.
fn World.seats_for(edit self, line: Line) -> Int {
  if @rng.below(10) == 0 { return @rng.below(4) }
  if line.labs.is_empty() { 0 } else { 1 + @rng.below(line.labs.size) }
}

fn World.cancel_change(edit self) {
  seen = Seen.of(@manager.send(Server.plans.planning()).allocation)
  expect @model.cancel_change()
    == is_accepted(() => @manager.send(Server.plans.cancel_change(seen)))
}

// Its people are then put in other labs, so that they can go on taking steps.
fn World.retire(edit self) {
  if lab_names.size - @model.retired.size == labs_in_use { return }
  lab = @labs()[@rng.below(labs_in_use)]
  is_retired = @model.retire(lab)
  if is_retired {
    warned_of = @manager.send(Server.retiring.prospect(lab_id_of(lab))).motions
    expect warned_of.map(it => (it.number, it.title, it.has_voted)) == @model.unfinished_for(lab)
  }

  expect is_retired == is_accepted(() => retire_lab(@manager, lab))
  if not is_retired { return }

  for edit person in @people {
    if person.lab != lab { continue }
    expect person.client.send(Server.account.me()).lab is none
    person.lab = lab_names.first_where(it => not @model.retired.has(it)) else panic("five are left")
    move_person(@manager, person.name, to: person.lab)
  }
}

fn World.propose(edit self, who: Int) {
  person = @people[who]
  expect @model.propose(person.lab, "First")
    == is_accepted(() => _ = propose(person.client, "First", "First"))
}

// It's one of the newest two, which are the likeliest to be open.
fn World.pick_motion(edit self) -> Int? {
  if @model.motions.is_empty() { return none }
  max(1, @model.motions.size - @rng.below(2))
}

fn World.withdraw(edit self, who: Int) {
  number = @pick_motion() else return
  (person, today) = (@people[who], @model.today)
  expect @model.motions[number - 1].withdraw(person.name, person.lab, today)
    == is_accepted(() => person.client.send(Server.proposing.withdraw(number)))
}

// These put a lock, a start or a deadline at the end of one of the waits below.
fn World.set_discussion(edit self) {
  days = [0, 0, 1, 2, 14][@rng.below(5)]
  set_discussion_days(@manager, days)
  @model.discussion_days = days
}

fn World.discuss(edit self) {
  number = @pick_motion() else return
  edit motion = @model.motions[number - 1]

  // Half of the time it's someone in the proposing lab, if that has anyone.
  anyone = @rng.below(@people.size)
  insider = @people.find_where(it => it.lab == motion.proposer) else anyone
  person = @people[if @rng.below(2) == 0 { insider } else { anyone }]
  base = motion.versions.size - if @rng.below(6) == 0 { 1 } else { 0 }
  text: Title = ["First", "Second", "Third", "Fourth"][@rng.below(4)]
  content = Content { title: text, wording: text }
  match @rng.below(5) {
    0 => expect motion.revise(person.lab, base, text)
      == is_accepted(() => person.client.send(Server.versions.revise(number, base, content)))
    1 if not motion.amendments.is_empty() => {
      id = max(1, motion.amendments.size - @rng.below(2))
      accepts = @rng.below(2) == 0
      answering = Server.amendments.answer(number, id, if accepts { :accept } else { :decline })
      expect motion.answer(person.lab, id - 1, accepts)
        == is_accepted(() => person.client.send(answering))
    }
    else => expect motion.amend(person.lab, base, text)
      == is_accepted(() => _ = person.client.send(Server.amendments.offer(number, base, content)))
  }
}

fn World.vote(edit self, who: Int) {
  number = @pick_motion() else return
  choice = [Choice.yes, :yes, :no, :abstain][@rng.below(4)]
  person = @people[who]
  edit motion = @model.motions[number - 1]
  seen = LabVote {
    lab_id: lab_id_of(person.lab),
    lab: person.lab,
    choice: motion.votes.get(person.lab),
  }

  effect = motion.effect_of(person.name, person.lab, choice)
  expect effect == match person.client.send(Server.voting.offer(number)) {
    :may_vote(_, options) => options.first_where(it => it.choice == choice)?.effect
    :no_vote(_) => none
  }

  // One voter in four is given any warning at all, as a page that's far behind might give.
  told = if @rng.below(4) == 0 { Effect.all[@rng.below(4)] } else { effect else :can_be_changed }
  is_cast = motion.vote(person.name, person.lab, choice, told)
  expect (effect is not none) == is_accepted(() => {
    match person.client.send(Server.voting.cast(number, Seen.of(seen), choice, told)) {
      :saved => expect is_cast
      :not_cast(real_effect) => expect not is_cast and real_effect == effect
    }
  })
}

fn World.move_to_a_lab(edit self, who: Int) {
  lab = lab_names[@rng.below(labs_in_use + @model.retired.size)]
  edit person = @people[who]
  is_moved = is_accepted(() => move_person(@manager, person.name, from: person.lab, to: lab))
  expect is_moved == not @model.retired.has(lab)
  if is_moved { person.lab = lab }
}

// The new name is one that somebody began with, so it's often shared.
fn World.rename(edit self, who: Int) {
  (name, is_by_manager) = (names[@rng.below(names.size)], @rng.below(2) == 0)
  person = @people[who]
  caller = if is_by_manager { @manager } else { person.client }
  renaming = Server.people.rename(person.id, Edit.of(@model.name_of(person.name), name))
  expect @model.rename(is_by_manager, person.name, name)
    == is_accepted(() => _ = caller.send(renaming))
}

// Fourteen days reach a motion's last day, and one more passes it.
fn World.let_days_pass(edit self) {
  days = [1, 14, 15, 31, 61][@rng.below(5)]
  wait(day * days)
  for _ in 0..days { @model.begin_day() }
  @manager = signed_in("admin")
  for edit person in @people { person.client = signed_in(person.name) }
}

// ## What they show

fn World.compare_seats(self) {
  (by_month, this_month) = (@model.seats_by_month(12), @model.today.year_month())
  from_now = by_month[@model.past_seats.size..]
  for lab in @manager.send(Server.labs.list()) {
    expect lab.is_seated == @model.seated().has(lab.details.name)
    expect lab.retired_on == @model.retired.get(lab.details.name)
    wait_for_turn = from_now.find_where(seated => seated.has(lab.details.name))
    expect lab.next_turn.map(turn => this_month.months_until(turn.year_month())) == wait_for_turn
  }

  expect @manager.send(Server.plans.planning()).has_change_waiting == @model.has_change_waiting()

  rings = @manager.send(Server.overview.board(none))?.rings else []
  on_board = rings.flat_map(ring => ring.labs.filter(lab => lab.is_seated).map(lab => lab.name))
  expect on_board.sorted() == @model.seated().sorted()

  for from in [month("2027-03"), this_month] {
    year = @manager.send(Server.calendar.year(from)) else continue
    rows = year.groups.flat_map(group => group.labs)
    for at, shown in year.months {
      marked = rows.filter(row => row.places[at] is :seated).map(row => row.name)
      expect marked.sorted() == by_month[month("2027-03").months_until(shown)].sorted()
    }
  }
}

fn World.compare_motions(self) {
  outcomes = @manager.send(Server.motions.list()).map(summary => summary.outcome).reversed()
  expect outcomes == @model.motions.map(motion => motion.outcome)
  for at, motion in @model.motions {
    shown = @manager.send(Server.motions.one(at + 1))
    expect shown.seats.map(seat => (seat.lab, seat.vote?.choice, seat.is_retired))
      == motion.seated.map(lab => (lab, motion.votes.get(lab), @model.retired.has(lab)))
    expect shown.summary.ended_at.map(end => time.date(end)) == motion.day_of_result(@model.today)
    expect shown.withdrawn.map(it => (it.by, it.day))
      == motion.withdrawn.map(((person, withdrawn_on)) => (@model.name_of(person), withdrawn_on))
  }
}

// Only the newest two motions are ever acted on.
fn World.compare_discussions(self) {
  reader = @people[0]
  for number in max(1, @model.motions.size - 1)..=@model.motions.size {
    (motion, shown) = (@model.motions[number - 1], reader.client.send(Server.motions.one(number)))
    current = motion.versions[motion.versions.size - 1].text
    expect (shown.version, shown.summary.title, shown.wording)
      == (motion.versions.size, current, current)
    waiting = motion.amendments.count(it => it.standing is :waiting)
    expect shown.summary.amendments_to_answer
      == if reader.lab == motion.proposer { waiting } else { 0 }

    expect reader.client.send(Server.amendments.list(number))
        .map(it => (it.written.lab, it.standing))
      == motion.amendments.map(it => (it.lab, it.standing))
    for at, version in motion.versions {
      opened = reader.client.send(Server.versions.one(number, at + 1))
      credited = [some(opened.row.written), opened.row.accepted].filter_map(it => it?.lab)
      expect (opened.content.wording, credited) == (version.text, version.labs)
    }
  }
}
