// These tests break each rule on purpose. The mutations never do, so nothing else would notice if a
// rule were weakened or removed.

import ./rota
import ./schedule { month }

// It's 01:00 UTC on March 1. Four labs have shared three seats since February, so Diaz, Ames and
// Bell hold them now. Ann is in Ames.
fn sample_state() -> State {
  var sample = State {}
  for id in ["ames", "bell", "cruz", "diaz"] { sample.labs.insert(id, lab_called(id)) }
  sample.lab_ids.insert("ann", "ames")
  sample.put_plan(plan_of("2027-02", ["ames", "bell", "cruz", "diaz"]))
  sample
}

fn now() -> Moment { month("2027-03").first_day().start_of_day() + 1h }

fn plan_of(starts: Str, queue: List<Text>) -> Plan {
  Plan { starts: month(starts), heavy: rota.Rota { queue, seats: 3 }, light: rota.empty }
}

fn lab_called(name: records.LabName) -> Lab { Lab { name, research: "" } }

// Returns whether the rules let `user_id` make this edit. Mo is the manager.
fn is_allowed(user_id: Str, make_edit: fn(edit State)) -> Bool {
  before = sample_state()
  role = if user_id == "mo" { Role.manager } else { Role.member }
  var after = copy before, tx = saved_state.fake_tx(user_id, now(), role.rank())
  make_edit(edit after)
  saved_state.run_rules(before, after, edit tx)
  tx.broken_rule is none
}

test "only a manager can set someone else's name" {
  expect is_allowed(each("ann", "mo"), db => db.names.put("ann", "Ann"))
  expect not is_allowed("bo", db => db.names.put("ann", "Ann"))
}

test "only a manager changes a lab, and none is deleted" {
  id = each("ames", "new")
  expect is_allowed("mo", db => db.labs.put(id, lab_called("Zhou")))
  expect not is_allowed("ann", db => db.labs.put(id, lab_called("Zhou")))
  expect not is_allowed("mo", db => db.labs.remove("ames"))
}

test "only a manager puts someone in a lab" {
  expect is_allowed("mo", db => db.lab_ids.put("bo", "ames"))
  expect not is_allowed("mo", db => db.lab_ids.put("bo", "no such lab"))
  expect not is_allowed(each("ann", "bo"), db => db.lab_ids.put("bo", "ames"))
  expect not is_allowed("bo", db => db.lab_ids.remove("ann"))
}

test "only a manager changes the settings, and never so that the month changes" {
  expect is_allowed("mo", db => db.facility.time_zone = "Asia/Tokyo")
  expect not is_allowed("ann", db => db.facility.time_zone = "Asia/Tokyo")
  expect not is_allowed("mo", db => db.facility.time_zone = "America/Chicago")
}

test "only a manager plans seats, and not for a month that has begun" {
  april = plan_of("2027-04", ["cruz", "diaz", "ames"])
  expect is_allowed("mo", db => db.put_plan(april))
  expect not is_allowed("ann", db => db.put_plan(april))
  expect not is_allowed("mo", db => db.put_plan(plan_of("2027-03", ["diaz", "ames", "cruz"])))
  expect not is_allowed("mo", db => db.put_plan(plan_of("2027-02", ["ames", "bell", "cruz"])))
  expect not is_allowed("mo", db => db.remove_plan(month("2027-02")))
}

test "a plan has only real labs, and none of them jumps the queue" {
  expect not is_allowed("mo", db => db.put_plan(plan_of("2027-04", ["ames", "cruz", "diaz"])))
  expect not is_allowed("mo", db => db.put_plan(plan_of("2027-04", ["cruz", "diaz", "ghost"])))
}
