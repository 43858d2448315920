// The starting points that tests share. Every scene begins on March 1, 2027, just after 09:00 UTC.
import server/scenarios { TestClient, day, wait }
import ./account { signed_in }
import ./helpers { add_lab, four_hours, person_in, propose, publish_plan, set_discussion_days }
import ./main { play, play_on }

// ## A new facility

// Signs in the admin, who adds eight labs.
pub fn manager_of_eight_labs() -> TestClient {
  manager = signed_in("admin")
  for name in "Ames Bell Cruz Diaz Eng Fox Gray Hale".words() { _ = add_lab(manager, name) }
  manager
}

// The seats are then these:
//   March: Ames, Bell and Diaz, Eng
//   April: Cruz, Ames and Fox, Gray
//   May:   Bell, Cruz and Hale, Diaz
pub fn manager_with_plan() -> TestClient {
  manager = manager_of_eight_labs()
  publish_plan(manager, "Ames Bell Cruz", 2, "Diaz Eng Fox Gray Hale", 2)
  manager
}

// The seats are as above, and each lab has one person, who is named after it.
pub fn play_with_people(scene: fn()) {
  play(() => {
    _ = manager_with_plan()
    for lab in "Ames Bell Cruz Diaz Eng Fox Gray Hale".words() { _ = person_in(lab) }
    scene()
  })
}

// Hale, which has no seat, opens motion 1. Ames, Bell, Diaz and Eng vote on it.
pub fn play_with_motion(scene: fn()) {
  play(() => {
    _ = manager_with_plan()
    _ = propose(person_in("Hale"), "Quiet hours")
    scene()
  })
}

// There are seven days of discussion, and Hale opens motion 1. Its wording locks as March 8 begins,
// and Ames, Bell, Diaz and Eng vote on it from March 9 through March 22. Each lab has one person.
pub fn play_with_discussion(scene: fn()) {
  play_with_people(() => {
    set_discussion_days(signed_in("admin"), 7)
    _ = propose(signed_in("hale"), "Booking cap", four_hours)
    scene()
  })
}

// ## Data from earlier releases

// These are the files that a scene left on the last build that saved a withdrawal as just a flag.
// It was `play_with_motion`, in which Hale withdrew motion 1. Don't make them again.
const old_store_0: [u8] = embed "../test/old_store/state.0"
const old_store_1: [u8] = embed "../test/old_store/state.1"

pub fn play_on_store_with_unsigned_withdrawal(scene: fn()) {
  play_on_store(old_store_0, old_store_1, scene)
}

// These were left by the last build that had no discussion period. It was `play_with_motion`, in
// which Ames voted yes and commented, and Bell and Diaz had people too. Then the voting period was
// cut to two days, and Ames opened motion 2 while the mail relay was down, so its mail and its
// reminders are still queued. Don't make them again.
const undiscussed_0: [u8] = embed "../test/store_before_discussion/state.0"
const undiscussed_1: [u8] = embed "../test/store_before_discussion/state.1"

pub fn play_on_store_before_discussion(scene: fn()) {
  play_on_store(undiscussed_0, undiscussed_1, scene)
}

// These were left by the last build that had an index type for each table of mail that's due later.
// It was `play_with_discussion`, with people only in Ames, Fox and Hale. The mail relay was down as
// Hale opened motion 1 and Fox offered an amendment. Don't make them again.
const mail_due_0: [u8] = embed "../test/store_with_mail_due/state.0"
const mail_due_1: [u8] = embed "../test/store_with_mail_due/state.1"

pub fn play_on_store_with_mail_due(scene: fn()) { play_on_store(mail_due_0, mail_due_1, scene) }

// The scene begins on March 3.
fn play_on_store(state_0: [u8], state_1: [u8], scene: fn()) {
  play_on([("data/state.0", state_0), ("data/state.1", state_1)], () => {
    wait(day * 2)  // Every scene uses the same idempotency keys, so let that one's expire.
    scene()
  })
}
