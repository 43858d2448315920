pub fn month(text: Str) -> YearMonth { YearMonth.parse(text) else panic("that's not a month") }

// Each letter is a lab.
pub fn ids(letters: Str) -> List<Text> {
  List.filled_by(letters.size, at => Text(letters[at..at + 1]))
}

// Publishes a plan with one heavy lab, H, which is always seated, and these light ones.
fn with_light(schedule: Schedule, starts: YearMonth, labs: [Text], seats: Size) -> Schedule {
  schedule.followed_by(Plan {
    starts,
    heavy: Rota { queue: ["H"], seats: 1 },
    light: Rota { queue: schedule.queue_for(:light, labs, starts), seats },
  })
}

fn from_november() -> Schedule {
  with_light(Schedule { plans: [] }, month("2027-11"), ids("abcde"), 2)
}

fn seats_from_october(schedule: Schedule) -> List<Text> {
  month("2027-10").through(month("2028-03")).map(it => schedule.seated(it).join(""))
}

test "the seats rotate from the plan's first month, across the new year" {
  expect seats_from_october(from_november()) == ["", "Hab", "Hcd", "Hea", "Hbc", "Hde"]
}

test "a new plan carries on the queue, with a new lab at the back" {
  changed = with_light(from_november(), month("2028-01"), ids("abdef"), 2)
  expect seats_from_october(changed) == ["", "Hab", "Hcd", "Hea", "Hbd", "Hfe"]
}

test "a lab that's taken out and put back before the change starts keeps its place" {
  without_e = with_light(from_november(), month("2028-01"), ids("abcd"), 2)
  restored = with_light(without_e, month("2028-01"), ids("abcde"), 2)
  expect seats_from_october(restored) == seats_from_october(from_november())
}

test "a lab's next turn is found in a later plan, unless it has been left out" {
  changed = with_light(from_november(), month("2028-01"), ids("abdef"), 1)
  expect changed.next_turn("c", month("2027-12")) == month("2027-12")
  expect changed.next_turn("f", month("2027-12")) == month("2028-05")
  expect changed.next_turn("c", month("2028-01")) is none
}

expect favors_heavy(2, 3, 3, 5) and not favors_heavy(2, 4, 1, 2) and not favors_heavy(3, 7, 1, 2)

// What a manager might do in one month. The labs a, b and c always stay, and x, y and z come and
// go.
data Change { has_x: Bool, has_y: Bool, has_z: Bool, has_two_seats: Bool }

test "however often the plan changes, the labs that stay are never two turns apart" (
  changes: List<Change?>,
) {
  var now = month("2027-01"), turns = [0, 0, 0]
  var schedule = with_light(Schedule { plans: [] }, now, ids("axbyc"), 2)
  for next in changes {
    for at, id in ids("abc") {
      if schedule.seated(now).has(id) { turns[at] += 1 }
    }

    expect turns.all(a => turns.all(b => a - b <= 1))
    now = now.plus_months(1) else return
    change = next else continue
    var labs = ids("cba")
    for (is_in, id) in [(change.has_x, "x"), (change.has_y, "y"), (change.has_z, "z")] {
      if is_in { labs.insert(0, id) }
    }

    schedule = with_light(schedule, now, labs, if change.has_two_seats { 2 } else { 1 })

    // The proofs in waiting.stet would say nothing if no schedule met this.
    expect schedule.plans.all(plan => schedule.is_carried_on_by(plan))
  }
}
