// A facility with a few months behind it, for trying each screen with realistic data. To look at
// one:
//
//     stet eval src/tour.tests 'play_busy_facility(() => signed_in("nadia").open_tab("/").screenshot("home"))'
import calls { Edit }
import test_tabs { css, open_tab }
import server/scenarios { TestClient, checkpoint }
import ./account { joined, mailed_code, sign_in_by_form, signed_in }
import ./amendments
import ./comments
import ./helpers {
  add_lab, change_settings, named_person_in, propose, publish_plan, set_discussion_days, vote,
  wait_until,
}
import ./main { play }
import ./motion { Choice }
import ./people { id_of }
import ./proposing
import ./wording { Content }

// Each lab, its research and one of its people.
const roster: [(Str, Str, Str)] = [
  ("Okafor", "Memory and aging", "Nadia"),
  ("Lindqvist", "Visual neuroscience", "Erik"),
  ("Ramaswamy", "Pulse sequence development", "Priya"),
  ("Castellanos", "Child development", "Mateo"),
  ("Brandt", "Cardiac imaging", "Greta"),
  ("Nakamura", "Speech and language", "Yuki"),
  ("Haddad", "Chronic pain", "Samir"),
  ("Whitfield", "Decision making", "Joan"),
  ("Osei", "Musculoskeletal imaging", "Kwame"),
  ("Petrova", "Sleep", "Irina"),
  ("Delacroix", "Spectroscopy", "Luc"),
]

const heavy_labs = "Okafor Lindqvist Ramaswamy Castellanos"
const light_labs = "Brandt Nakamura Haddad Whitfield Osei Petrova Delacroix"

const first_wording = """
  From the first of next month, no lab may book more than four hours between 9:00 and 17:00 on any one weekday. Evenings and weekends stay unlimited.

  Last quarter, three labs held 71% of the daytime slots, and studies with children or patients can't move to the evening. Bookings that have already been made would stand.
  """

fn votes_on(number: Int, votes: [(Str, Choice)]) {
  for (name, choice) in votes { vote(signed_in(name), number, choice) }
}

fn set_up_facility(manager: TestClient) {
  change_settings(manager, settings => {
    settings.name = "Lakeside 3T Imaging Center"
    settings.time_zone = "America/Chicago"
  })

  for (lab, research, person) in roster {
    _ = add_lab(manager, lab, research)
    _ = named_person_in(person, lab)
  }

  publish_plan(manager, heavy_labs, 3, light_labs, 2)
}

// Motion 6 is Okafor's. It's at version 2, which came from amendment 1, and amendment 3 is waiting.
fn discuss_a_motion() {
  (nadia, title) = (signed_in("nadia"), "Daytime slots go to heavy users first")
  set_discussion_days(signed_in("admin"), 7)
  number = propose(nadia, title, first_wording)
  signed_in("luc").send(Server.comments.add(number, "Four hours is too few for spectroscopy."))
  for (name, base, text) in [
    ("luc", 1, first_wording.replace("four", "six")),
    ("irina", 1, first_wording.replace("17:00", "16:00")),
    (
      "priya",
      2,
      first_wording
        .replace("four", "five")
        .replace("stay unlimited.", "stay unlimited. Phantom scans are exempt."),
    ),
  ] {
    if base == 2 { nadia.send(Server.amendments.answer(number, 1, :accept)) }
    _ = signed_in(name)
      .send(Server.amendments.offer(number, base, Content { title, wording: text }))
  }
}

// Ends on April 4. Nadia's lab, Okafor, owes a vote on motion 5, and an answer on motion 6.
fn play_busy_facility(scene: fn()) {
  play(() => {
    set_up_facility(signed_in("admin"))
    votes_on(propose(signed_in("samir"), "Buy a 64-channel head coil"), [
      ("nadia", :yes), ("erik", :yes), ("greta", :no), ("yuki", :yes),
    ])
    votes_on(propose(signed_in("erik"), "Charge for cancellations within 24 hours"), [
      ("erik", :yes), ("nadia", :no), ("priya", :no), ("yuki", :abstain),
    ])
    votes_on(propose(signed_in("luc"), "Move quality checks to Friday mornings"), [("greta", :yes)])
    wait_until("03-27 09:00")
    votes_on(
      propose(
        signed_in("irina"),
        "Allow overnight sleep studies with one trained operator on site",
      ),
      [("nadia", :yes), ("priya", :no)],
    )
    wait_until("04-03 09:00")
    capping =
      propose(signed_in("joan"), "Cap weekday bookings at four hours for each lab", first_wording)
    votes_on(capping, [("joan", :yes), ("mateo", :yes), ("erik", :no)])
    signed_in("priya").send(
      Server.comments.add(
        capping,
        "Sequence testing needs one long block. Could phantom scans be exempt?",
      )
    )
    wait_until("04-04 05:00")
    signed_in("admin")
      .send(Server.comments.add(capping, "The booking system can enforce this as it's written."))
    discuss_a_motion()
    _ = joined("tomas")
    scene()
  })
}

test "no screen is wider than a phone" with scenarios, test_tabs {
  set_time_limit(3m)
  play_busy_facility(() => {
    (nadia, admin) = (signed_in("nadia"), signed_in("admin"))
    number = propose(nadia, "W".repeat(120), "W".repeat(10_000))
    longest = Content { title: "M".repeat(120), wording: "M".repeat(10_000) }
    _ = signed_in("luc").send(Server.amendments.offer(number, 1, longest))
    nadia.send(Server.amendments.answer(number, 1, :accept))
    nadia.send(Server.proposing.withdraw(propose(nadia, "Withdrawn")))
    _ = admin.send(Server.people.rename(id_of(admin, "nadia"), Edit.of("Nadia", "W".repeat(100))))
    longest_lab = add_lab(admin, "W".repeat(60))
    admin.send(Server.people.invite("Ivy", "ivy@example.com", longest_lab, :member))
    publish_plan(admin, heavy_labs, 3, "{light_labs} {"W".repeat(60)}", 2)
    (member, manager) = (nadia.open_tab("/"), admin.open_tab("/"))
    for (tab, paths) in [
      (
        member,
        "/ /motions /motions/5 /motions/6 /motions/7 /motions/8 /propose /calendar /labs /account",
      ),
      (member, "/motions/6/amendments/3 /motions/7/amendments/1 /motions/7/versions/2"),
      (member, "/motions/7/revise?base=1 /motions/5/amend?base=1"),
      (manager, "/ /plan /people /settings"),
    ] {
      tab.resize(390, 800)
      for path in paths.words() {
        tab.visit(path)
        expect not tab.overflows_horizontally(css("html"))
      }
    }
  })
}

test "the example in README.md goes from an empty server to a motion that has passed"
    with scenarios, test_tabs {
  play(() => {
    tab = open_tab("/")
    sign_in_by_form(tab, "admin", "a-password")
    for label in ["Labs", "Add labs"] { tab.click(label) }
    for name in ["Ames", "Bell", "Cruz"] {
      tab.type("Name", name)
      tab.click("Add lab")
    }

    for label in ["Done", "Seat plan", "Ames: Heavy", "Bell: Light", "Cruz: Light"] {
      tab.click(label)
    }

    for group in ["heavy", "light"] { tab.type("Seats for {group} users", "1") }
    for label in ["Publish now", "People", "Choose a lab for admin@example.com"] {
      tab.click(label)
    }

    tab.type("Their lab", "Ames")
    tab.click("Save")

    since = checkpoint()
    tab.click("Invite someone")
    tab.type("Their name", "Bo")
    tab.type("Their email", "bo@example.com")
    tab.type("Their lab", "Bell")
    for label in ["Send invitation", "Motions", "Propose a motion"] { tab.click(label) }
    tab.type("Title", "Quiet hours")
    tab.type("Wording", "No scans after ten.")
    for label in ["Open for voting", "Vote yes", "Cast the vote"] { tab.click(label) }
    expect tab.has_text(css(".verdict"), "It needs a yes from 2 of its 2 seats, and has 1 so far.")

    tab.visit("/reset#{mailed_code("bo", since)}")
    tab.type("Password", "a-password")
    for label in ["Set password", "Sign in with it"] { tab.click(label) }
    sign_in_by_form(tab, "bo", "a-password")
    for label in ["Vote on Quiet hours", "Vote yes", "Cast the vote"] { tab.click(label) }
    expect tab.is_visible("Passed")
  })
}
