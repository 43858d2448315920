// These tests break each rule on purpose. The mutations never do, so nothing else would notice if a
// rule were weakened or removed.

// Ames is the only lab, and Ann is in it.
fn sample_state() -> State {
  var sample = State {}
  sample.labs.insert("ames", lab_called("Ames"))
  sample.lab_ids.insert("ann", "ames")
  sample
}

fn lab_called(name: records.LabName) -> Lab { Lab { name, research: "" } }

// Returns whether the rules let `user_id` make this edit. Mo is the manager.
fn is_allowed(user_id: Str, make_edit: fn(edit State)) -> Bool {
  before = sample_state()
  role = if user_id == "mo" { Role.manager } else { Role.member }
  var after = copy before, tx = saved_state.fake_tx(user_id, Moment.epoch(), role.rank())
  make_edit(edit after)
  saved_state.run_rules(before, after, edit tx)
  tx.broken_rule is none
}

test "only a manager can set someone else's name" {
  expect is_allowed(each("ann", "mo"), db => db.names.put("ann", "Ann"))
  expect not is_allowed("bo", db => db.names.put("ann", "Ann"))
}

test "only a manager changes a lab, and none is deleted" {
  id = each("ames", "new")
  expect is_allowed("mo", db => db.labs.put(id, lab_called("Zhou")))
  expect not is_allowed("ann", db => db.labs.put(id, lab_called("Zhou")))
  expect not is_allowed("mo", db => db.labs.remove("ames"))
}

test "only a manager puts someone in a lab" {
  expect is_allowed("mo", db => db.lab_ids.put("bo", "ames"))
  expect not is_allowed("mo", db => db.lab_ids.put("bo", "no such lab"))
  expect not is_allowed(each("ann", "bo"), db => db.lab_ids.put("bo", "ames"))
  expect not is_allowed("bo", db => db.lab_ids.remove("ann"))
}

test "only a manager changes the settings, and never so that the month changes" {
  expect is_allowed("mo", db => db.facility.time_zone = "Asia/Tokyo")
  expect not is_allowed("ann", db => db.facility.time_zone = "Asia/Tokyo")
  expect not is_allowed("mo", db => db.facility.time_zone = "America/Chicago")
}
