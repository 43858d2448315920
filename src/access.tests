import calls { Seen }
import server/access_test { Customer }
import server/scenarios { TestClient, anonymous }
import server/two_worlds
import ./account { joined, signed_in }
import ./amendments
import ./calendar
import ./comments
import ./helpers {
  lab_id_of, moving_of, person_in, propose, set_discussion_days, set_time_zone, vote,
}
import ./main { play }
import ./overview
import ./people { invited }
import ./plans { Allocation }
import ./scenes { manager_with_plan }
import ./schedule { month }
import ./versions
import ./wording { Content }

// This fails if anyone can use an export that isn't for their role. It finds each export by itself.
// Everyone in a lab shares the same motions, so it doesn't ask that they're kept apart.
test "each export refuses those that it isn't for" with scenarios {
  set_time_limit(5m)
  access_test.run(play_with_plan, set_up_users, [:shared("/*")])
}

// These two each play a scene twice, changing only a secret, and fail if any export then sends an
// outsider something different.
test "only a manager can tell what a member's email address is" with scenarios {
  set_time_limit(5m)
  two_worlds.run(play_with_plan, worlds => {
    admin = signed_in("admin")
    outsiders = [person_in("Ames"), joined("bo"), anonymous()]
    _ = worlds.secretly_either(
      owner: admin,
      outsiders: outsiders,
      () => admin.post_call(Server.people.invite("Ann", "ann@example.com", none, :member)),
      () => admin.post_call(Server.people.invite("Ann", "amy@example.com", none, :member)),
    )

    send_awkward_calls(outsiders)
  })
}

test "someone who isn't in a lab can't tell what's proposed, voted or said" with scenarios {
  set_time_limit(5m)
  two_worlds.run(play_with_plan, worlds => {
    (ames, outsiders) = (person_in("Ames"), [joined("mal"), anonymous()])
    _ = worlds.secretly(owner: ames, outsiders: outsiders, () => {
      number = propose(ames, "Quiet hours")
      vote(ames, number, :yes)
      ames.post_call(Server.comments.add(number, "Please vote."))
    })

    send_awkward_calls(outsiders)
  })
}

// Those tests can't make up these calls' arguments by themselves.
fn send_awkward_calls(outsiders: [TestClient]) {
  allocation = Seen.of(Allocation { heavy_seats: 0, light_seats: 0, labs: [] })
  for outsider in outsiders {
    _ = outsider.post_call(Server.plans.cancel_change(allocation))
  }
}

// List what a lower role may use after `except`, so that a route that's added later is refused too.
const only_for_managers = """
  /_calls/people/* /_calls/labs/* /_calls/plans/* /_calls/retiring/* /_calls/setup/*
  except /_calls/labs/list /_calls/setup/settings
  """

const only_for_admins = """
  /_calls/people/* except /_calls/people/list /_calls/people/invite /_calls/people/withdraw
  /_calls/people/set_disabled /_calls/people/set_lab /_calls/people/rename
  """

// Someone who isn't in a lab yet may only look after their own account and session.
const not_for_newcomers = """
  /_calls/* except /_calls/account/* /_calls/reset/* /_calls/session /_calls/sign_out
  /_calls/notices/wants_mail
  """

fn play_with_plan(scene: fn()) {
  play(() => {
    _ = manager_with_plan()
    scene()
  })
}

// This is called for each of two users, on one server. If the test can't make an export work, it
// prints a line to add here, and a release waits for that.
fn set_up_users(name: Str) -> Customer {
  (signed_out, newcomer, admin) = (joined("old-{name}"), joined("new-{name}"), signed_in("admin"))
  lab = if name == access_test.names[0] { "Ames" } else { "Bell" }
  lab_id = lab_id_of(lab)
  (user, _) = invited(name, lab_id: lab_id)
  number = propose(user, "{name}'s motion")
  for text in ["{name}'s slip", "{name}'s comment"] { user.send(Server.comments.add(number, text)) }

  // Chicago's clocks go forward on the last of these days, so the lock has a time of day.
  set_time_zone(admin, "America/Chicago")
  set_discussion_days(admin, 13)
  discussed = propose(user, "{name}'s draft")
  set_discussion_days(admin, 0)
  (critic, _) = invited("critic-{name}", lab_id: lab_id_of("Cruz"))
  offered = critic.send(Server.amendments.offer(discussed, 1, Content {
    title: "Amended",
    wording: "{name}'s",
  }))

  _ = user.send(Server.calendar.year(month("2027-06")))
  _ = user.send(Server.overview.board(month("2027-06")))
  expect signed_out.post("/_calls/sign_out", "").status() == 204
  (clerk, _) = invited("clerk-{name}", :manager)
  (leaver, leaver_id) = invited("left-{name}", :manager, lab_id)
  admin.send(Server.people.set_disabled(leaver_id, true))

  // What only works once comes last, since the others try it first with the access they have then.
  _ = admin.send(moving_of(admin, "clerk-{name}", to: lab))
  user.send(Server.amendments.answer(discussed, offered, :decline))
  user.send(Server.versions.revise(discussed, 1, Content { title: "Redraft", wording: "{name}'s" }))
  user.send(Server.comments.delete(number, user.send(Server.comments.on_motion(number))[0].id))
  Customer {
    people: [user, critic],
    staff: [copy admin, copy clerk],  // They may see every user's data.
    staff_only: [only_for_managers],
    refused: [
      (signed_out, "/_calls/account/me"),
      (newcomer, not_for_newcomers),
      (leaver, not_for_newcomers),
      (clerk, only_for_admins),
    ],
  }
}
