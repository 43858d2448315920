import calls { Edit, Seen }
import server/access_test { Customer }
import server/scenarios { anonymous }
import server/two_worlds
import ./account { joined, signed_in }
import ./calendar
import ./comments
import ./labs { lab_id_of }
import ./main { play }
import ./overview
import ./people { invited }
import ./plans { Allocation, manager_with_plan }
import ./proposing { propose }
import ./schedule { month }

// This fails if a user can see or change what's another's, or use what's only for managers. It
// finds each export by itself.
test "each route keeps users apart" with scenarios {
  set_time_limit(5m)
  access_test.run(play_with_plan, set_up_users, [
    :shared("/_calls/account/join"),
    :shared("/_calls/reset/*"),
    :shared("/_calls/calendar/*"),
    :shared("/_calls/comments/* except /_calls/comments/delete"),
    :shared_input("/_calls/comments/delete", "number"),
    :shared("/_calls/labs/list"),
    :shared("/_calls/motions/*"),
    :shared("/_calls/overview/*"),
    :shared("/_calls/proposing/*"),
    :shared("/_calls/setup/settings"),
    :shared("/_calls/voting/*"),
  ])
}

// The test above lets a `:shared` route send anything. This one plays a scene twice, changing only
// a secret, and fails if any route then sends an outsider something different.
test "only a manager can tell what a member's email address is" with scenarios {
  set_time_limit(5m)
  two_worlds.run(play, worlds => {
    (admin, (bo, _)) = (signed_in("admin"), invited("bo"))
    _ = worlds.secretly_either(
      owner: admin,
      outsiders: [bo, anonymous()],
      () => admin.post_call(Server.people.invite("Ann", "ann@example.com", none, :member)),
      () => admin.post_call(Server.people.invite("Ann", "amy@example.com", none, :member)),
    )

    // The test can't make up this call's argument by itself.
    nothing = Seen.of(Allocation { heavy_seats: 0, light_seats: 0, labs: [] })
    for outsider in [bo, anonymous()] {
      _ = outsider.post_call(Server.plans.cancel_change(nothing))
    }
  })
}

// List what a lower role may use after `except`, so that a route that's added later is refused too.
const only_for_managers = """
  /_calls/people/* /_calls/labs/* /_calls/plans/* /_calls/setup/*
  except /_calls/labs/list /_calls/setup/settings
  """

const only_for_admins = """
  /_calls/people/* except /_calls/people/list /_calls/people/invite /_calls/people/withdraw
  /_calls/people/set_disabled /_calls/people/set_lab
  """

// Someone who isn't in a lab yet may only look after their own account and session.
const not_for_newcomers = """
  /_calls/* except /_calls/account/* /_calls/reset/* /_calls/session /_calls/sign_out
  """

fn play_with_plan(scene: fn()) {
  play(() => {
    _ = manager_with_plan()
    scene()
  })
}

// This is called for each of two users, on one server. If the test can't make an export work, it
// prints a line to add here, and a release waits for that.
fn set_up_users(name: Str) -> Customer {
  (signed_out, newcomer, admin) = (joined("old-{name}"), joined("new-{name}"), signed_in("admin"))
  lab_id = lab_id_of(if name == access_test.names[0] { "Ames" } else { "Bell" })
  (user, _) = invited(name, lab_id: lab_id)
  number = propose(user, "{name}'s motion")
  for text in ["{name}'s slip", "{name}'s comment"] { user.send(Server.comments.add(number, text)) }
  _ = user.send(Server.calendar.year(month("2027-06")))
  _ = user.send(Server.overview.board(month("2027-06")))
  expect signed_out.post("/_calls/sign_out", "").status() == 204
  (clerk, clerk_id) = invited("clerk-{name}", :manager)
  (leaver, leaver_id) = invited("left-{name}", :manager, lab_id)
  admin.send(Server.people.set_disabled(leaver_id, true))

  // What only works once comes last, since the others try it first with the access they have then.
  _ = admin.send(Server.people.set_lab(clerk_id, Edit.of(none, some(lab_id))))
  user.send(Server.comments.delete(number, user.send(Server.comments.on_motion(number))[0].id))
  Customer {
    people: [user],
    staff: [copy admin, copy clerk],  // They may see every user's data.
    staff_only: [only_for_managers],
    refused: [
      (signed_out, "/_calls/account/me"),
      (newcomer, not_for_newcomers),
      (leaver, not_for_newcomers),
      (clerk, only_for_admins),
    ],
  }
}
