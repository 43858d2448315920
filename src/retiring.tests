import calls { Edit }
import tasks
import test_tabs { BrowserTab, css }
import server/scenarios {
  TestClient, becomes_true, checkpoint, kill, minute, move_clock, start, wait,
}
import ./account { joined, signed_in }
import ./amendments
import ./calendar
import ./comments
import ./helpers {
  add_lab, amend_to, answer_as, exemption, first_motion, four_hours, lab_id_of, mail_to,
  move_person, moving_of, named_person_in, person_in, propose, publish_plan, retire_lab,
  retiring_of, revise_to, seats_on_motion, set_time_zone, six_hours, vote, wait_until,
  who_was_mailed,
}
import ./labs { LabDetails }
import ./main { play }
import ./motions
import ./people { accept_invitation, invited, send_invitation }
import ./plans
import ./proposing
import ./scenes {
  manager_of_eight_labs, manager_with_plan, play_on_store_before_discussion, play_with_discussion,
  play_with_people,
}
import ./schedule { month }

// Gives a group's seats from March to June as the calendar has them, with each month's labs by
// name.
fn seats_by_month(group: Str) -> Text {
  year = signed_in("admin").send(Server.calendar.year(month("2027-03"))) else return ""
  rows = year.groups.filter(it => it.group.name == group).flat_map(it => it.labs)
  List
    .filled_by(
      4,
      at => rows.filter(it => it.places[at] is :seated).map(it => it.name).sorted().join(" "),
    )
    .join(", ")
}

const usual_heavy = "Ames Bell, Ames Cruz, Bell Cruz, Ames Bell"
const usual_light = "Diaz Eng, Fox Gray, Diaz Hale, Eng Fox"
const light_without_fox = "Diaz Eng, Gray Hale, Diaz Eng, Gray Hale"

fn row_of(name: Str) -> labs.LabRow {
  rows = signed_in("admin").send(Server.labs.list())
  copy rows.first_where(it => it.details.name == name) else panic("no such lab")
}

fn cancel_change(manager: TestClient) {
  manager.send(
    Server.plans.cancel_change(Seen.of(manager.send(Server.plans.planning()).allocation))
  )
}

fn has_change_waiting() -> Bool {
  signed_in("admin").send(Server.plans.planning()).has_change_waiting
}

// ## Seats

test "the labs behind a retired one move up, and that lasts through a restart" with scenarios {
  play_with_discussion(() => {
    expect (seats_by_month("heavy"), seats_by_month("light")) == (usual_heavy, usual_light)
    wait_until("03-10 12:00")
    retire_lab(signed_in("admin"), "Fox")
    for is_restarted in [false, true] {
      if is_restarted {
        kill()
        start([])
      }

      expect (seats_by_month("heavy"), seats_by_month("light")) == (usual_heavy, light_without_fox)
      expect row_of("Fox").retired_on.map(day => "{day}") == "2027-03-10"
      expect row_of("Fox").next_turn is none
    }

    wait_until("04-01 00:00")
    ames = signed_in("ames")
    expect seats_on_motion(ames, propose(ames, "Quiet hours")) == "Cruz Ames Gray Hale"
  })
}

test "a waiting change goes ahead without a retired lab, and canceling it doesn't bring that back"
    with scenarios {
  play_with_discussion(() => {
    manager = signed_in("admin")
    _ = add_lab(manager, "Ito")
    publish_plan(manager, "Ames Bell Cruz", 2, "Diaz Eng Fox Gray Hale Ito", 2)
    retire_lab(manager, "Fox")
    expect seats_by_month("light") == "Diaz Eng, Gray Hale, Diaz Eng, Gray Ito"
      and has_change_waiting()

    cancel_change(manager)
    expect seats_by_month("light") == light_without_fox and not has_change_waiting()
    expect row_of("Ito").next_turn is none and row_of("Fox").next_turn is none
  })
}

test "canceling a change that left a lab out doesn't seat it, if it has since been retired"
    with scenarios {
  play_with_discussion(() => {
    manager = signed_in("admin")
    publish_plan(manager, "Ames Bell Cruz", 2, "Diaz Eng Gray Hale", 1)
    retire_lab(manager, "Fox")
    cancel_change(manager)
    expect seats_by_month("light") == light_without_fox
  })
}

test "a retirement isn't a change to the plan that can be canceled" with scenarios {
  play_with_discussion(() => {
    retire_lab(signed_in("admin"), "Fox")
    expect not has_change_waiting()
    expect cancel_change(signed_in("admin")) fails e and e.message.starts_with("There's no change")
    expect seats_by_month("light") == light_without_fox
  })
}

test "a change that only leaves a lab out can't be canceled once that lab is retired"
    with scenarios, test_tabs {
  play_with_people(() => {
    _ = propose(signed_in("hale"), "Quiet hours")
    manager = signed_in("admin")
    publish_plan(manager, "Ames Bell Cruz", 2, "Diaz Eng Gray Hale", 2)
    tab = manager.open_tab("/plan")
    expect tab.is_visible("Cancel the change")

    retire_lab(manager, "Fox")
    expect becomes_true(10s, () => not tab.is_visible("Cancel the change"))
    expect cancel_change(manager) fails e and e.message.starts_with("There's no change to cancel")
    expect seats_by_month("light") == "Diaz Eng, Gray Hale, Diaz Eng, Gray Hale"
  })
}

test "a group may be left with a lab for each seat, and a lab in no group changes no seats"
    with scenarios {
  play_with_discussion(() => {
    manager = signed_in("admin")
    retire_lab(manager, "Cruz")
    heavy = "Ames Bell, Ames Bell, Ames Bell, Ames Bell"
    expect (seats_by_month("heavy"), seats_by_month("light")) == (heavy, usual_light)

    year = manager.send(Server.calendar.year(none))
    _ = add_lab(manager, "Ito")
    retire_lab(manager, "Ito")
    expect row_of("Ito").retired_on is not none
    expect manager.send(Server.calendar.year(none)) == year
  })
}

test "a seated lab that's retired keeps this month's seat, and no later one" with scenarios {
  play_with_discussion(() => {
    manager = signed_in("admin")
    expect manager.send(Server.retiring.prospect(lab_id_of("Fox"))).keeps_seat_in is none
    expect manager.send(Server.retiring.prospect(lab_id_of("Diaz"))).keeps_seat_in
      == month("2027-03")
    retire_lab(manager, "Diaz")
    expect seats_by_month("light") == "Diaz Eng, Fox Gray, Eng Hale, Fox Gray"
    ames = signed_in("ames")
    expect seats_on_motion(ames, propose(ames, "Quiet hours")) == "Ames Bell Diaz Eng"
  })
}

test "while the facility is being set up, a retired lab loses its seat at once" with scenarios {
  play(() => {
    manager = manager_with_plan()
    expect manager.send(Server.retiring.prospect(lab_id_of("Diaz"))).keeps_seat_in is none
    retire_lab(manager, "Diaz")
    expect seats_by_month("light") == "Eng Fox, Gray Hale, Eng Fox, Gray Hale"
  })
}

test "a lab that's retired before there's a plan is left out of the first" with scenarios {
  play(() => {
    manager = manager_of_eight_labs()
    retire_lab(manager, "Fox")
    expect manager.send(Server.calendar.year(none)) is none
    publish_plan(manager, "Ames Bell Cruz", 2, "Diaz Eng Fox Gray Hale", 2)
    expect seats_by_month("light") == light_without_fox
  })
}

test "a lab isn't retired until the plan can do without it" with scenarios {
  (first, second, reason) = each(
    ("Cruz", "Bell", "The heavy users have 2 seats, but 1 lab to fill them."),
    ("Fox", "Gray", "Heavy users have to be seated more often than light users."),
  )

  play_with_discussion(() => {
    (manager, retiring) = (signed_in("admin"), retiring_of(second))
    retire_lab(manager, first)
    (rows, year) = (manager.send(Server.labs.list()), manager.send(Server.calendar.year(none)))
    expect retiring_of(second) fails e and e.message.contains(reason)
    expect manager.send(retiring) fails e
      and e.message.starts_with(
        "{second} can't be retired until the seat plan can do without it. {reason}"
      )
    expect manager.send(Server.labs.list()) == rows
    expect manager.send(Server.calendar.year(none)) == year

    publish_plan(manager, "Ames", 1, "Diaz Eng Hale", 1)
    expect manager.send(retiring) is :retired
    expect cancel_change(manager) fails e and e.message.contains(reason)
    expect seats_by_month("light") == "Diaz Eng, Hale, Diaz, Eng" and has_change_waiting()
  })
}

test "a lab isn't retired while the change that's waiting needs it" with scenarios {
  play_with_discussion(() => {
    manager = signed_in("admin")
    publish_plan(manager, "Ames Bell Cruz", 3, "Diaz Eng Fox Gray Hale", 2)
    expect retire_lab(manager, "Cruz") fails e and e.message.contains("3 seats, but 2 labs")
    cancel_change(manager)
    retire_lab(manager, "Cruz")
  })
}

test "if the clock is set back, a lab isn't retired while a later plan would still seat it"
    with scenarios {
  play_with_discussion(() => {
    wait_until("04-01 00:30")
    publish_plan(signed_in("admin"), "Ames Bell Cruz", 2, "Diaz Eng Fox Gray Hale", 1)
    move_clock(-1h)
    expect retire_lab(signed_in("admin"), "Fox") fails e and e.message.contains("too far ahead")
  })
}

// ## People and motions

// Gives each account that this lists, with its lab, role and standing.
fn accounts_of(names: Str) -> List<Text> {
  signed_in("admin")
    .send(Server.people.list())
    .filter(it => names.words().list().has(it.name))
    .map(it => "{it.name} {it.lab_id.map(_ => it.lab) else "-"} {it.role.name} {it.standing.name}")
    .sorted()
}

test "a retired lab's people are in no lab, and keep their accounts, roles and invitations"
    with scenarios {
  play_with_discussion(() => {
    (admin, fox, fox_id) = (signed_in("admin"), signed_in("fox"), lab_id_of("Fox"))
    (mo, _) = invited("mo", :manager, fox_id)
    code = send_invitation(admin, "ivy", lab_id: fox_id)
    wait(minute)

    since = checkpoint()
    retire_lab(mo, "Fox")
    wait(minute)
    expect since.outgoing_calls("MAIL").is_empty()
    expect accounts_of("fox gray ivy mo") == [
      "fox - member waiting",
      "gray Gray member active",
      "ivy - member invited",
      "mo - manager active",
    ]
    expect fox.send(Server.motions.list()) fails e and e.code == "waiting"
    expect mo.send(Server.account.me()).is_manager

    _ = propose(signed_in("hale"), "Quiet hours")
    wait(minute)
    expect who_was_mailed(since) == "ames bell cruz diaz eng gray"
      and mail_to("mo", since).is_empty()
    expect since.outgoing_calls("MAIL").size == 6

    accept_invitation(code)
    expect signed_in("ivy").send(Server.account.me()).lab is none
    move_person(admin, "fox", to: "Gray")
    expect admin.send(Server.motions.one(propose(fox, "New coil"))).summary.lab == "Gray"
  })
}

test "a retired lab's motion keeps its name, and runs its course" with scenarios {
  play_with_discussion(() => {
    wait_until("03-02 12:00")
    signed_in("hale").send(Server.comments.add(1, "Please read this."))
    id = amend_to(signed_in("fox"), exemption)
    wait_until("03-03 12:00")
    retire_lab(signed_in("admin"), "Hale")
    expect first_motion().lab == "Hale"
    expect signed_in("ames").send(Server.comments.on_motion(1)).map(it => it.lab) == [some("Hale")]

    // It's the same once they've joined another lab.
    hale = signed_in("hale")
    for has_moved in [false, true] {
      if has_moved { move_person(signed_in("admin"), "hale", to: "Gray") }
      expect revise_to(hale, six_hours) fails e and e.kind is :forbidden
      expect hale.send(Server.proposing.withdraw(1)) fails e and e.kind is :forbidden
      expect answer_as("hale", id, :accept) fails e and e.kind is :forbidden
    }

    wait_until("03-07 23:59")
    expect signed_in("fox").send(Server.amendments.list(1))[0].standing is :waiting
    wait_until("03-08 00:00")
    expect signed_in("fox").send(Server.amendments.list(1))[0].standing is :not_taken_up
    wait_until("03-09 12:00")
    for name in ["ames", "bell", "diaz"] { vote(signed_in(name), 1, :yes) }
    expect first_motion().outcome is :passed
    expect seats_by_month("light") == "Diaz Eng, Fox Gray, Diaz Eng, Fox Gray"
  })
}

test "a retired lab's vote still counts" with scenarios {
  play_with_discussion(() => {
    wait_until("03-09 12:00")
    vote(signed_in("diaz"), 1, :yes)
    retire_lab(signed_in("admin"), "Diaz")
    for name in ["ames", "bell"] { vote(signed_in(name), 1, :yes) }
    expect first_motion().outcome is :passed
      and seats_on_motion(signed_in("admin"), 1) == "Ames Bell Diaz Eng"
  })
}

// ## What's refused, and what's saved

test "only a manager retires a lab, and nothing puts it back" with scenarios {
  play_with_discussion(() => {
    (admin, retiring, fox_id) = (signed_in("admin"), retiring_of("Fox"), lab_id_of("Fox"))
    for name in ["ames", "fox"] {
      expect signed_in(name).send(retiring) fails e and e.kind is :forbidden
    }

    expect row_of("Fox").retired_on is none
    expect admin.send(retiring) is :retired
    wait(minute)

    (since, refusal) = (checkpoint(), "Fox has been retired, so nobody can join it.")
    expect move_person(admin, "fox", to: "Fox") fails e and e.message == refusal
    expect admin.send(Server.people.invite("ivy", "ivy@example.com", fox_id, :member)) fails e
      and e.message == refusal
    wait(minute)
    expect mail_to("ivy", since).is_empty() and accounts_of("ivy").is_empty()
    expect add_lab(admin, "fox") fails e and e.message == "There's already a lab called fox."

    details = LabDetails { name: "Foxe", research: "Moved away" }
    _ = admin.send(Server.labs.update(fox_id, Edit.of(row_of("Fox").details, details)))
    expect row_of("Foxe").details == details and row_of("Foxe").retired_on is not none
    publish_plan(admin, "Ames Bell Cruz", 2, "Diaz Eng Foxe Gray Hale", 2)
    expect seats_by_month("light") == light_without_fox
  })
}

test "a retirement has the facility's day, and keeps it" with scenarios {
  play_with_discussion(() => {
    set_time_zone(signed_in("admin"), "America/Chicago")
    wait_until("04-01 03:00")
    (admin, retiring) = (signed_in("admin"), retiring_of("Fox"))
    expect admin.send(retiring) is :retired
    expect seats_by_month("light") == light_without_fox

    wait_until("04-02 12:00")
    set_time_zone(signed_in("admin"), "UTC")
    expect signed_in("admin").send(retiring) is :retired
    expect row_of("Fox").retired_on.map(day => "{day}") == "2027-03-31"
  })
}

test "a lab isn't retired if its people or its seat have changed since the confirmation"
    with scenarios {
  has_newcomer = each(true, false)
  play_with_discussion(() => {
    retiring = retiring_of("Fox")
    if has_newcomer {
      _ = invited("fay", lab_id: lab_id_of("Fox"))
    } else {
      wait_until("04-01 00:00")
    }

    expect signed_in("admin").send(retiring) fails e and e.message.contains("wasn't retired")
    expect row_of("Fox").retired_on is none and seats_by_month("light") == usual_light
  })
}

test "a retirement is saved whole or not at all, even if the server crashes or its disk fails"
    with scenarios {
  play_with_discussion(() => {
    (admin, retiring) = (signed_in("admin"), retiring_of("Fox"))
    _ = simulate(() => admin.post_call(retiring))
    fox = row_of("Fox")
    expect (fox.people, seats_by_month("light"))
      == if fox.retired_on is none { ("fox", usual_light) } else { ("", light_without_fox) }
    expect admin.send(retiring) is :retired
    expect (row_of("Fox").people, seats_by_month("light")) == ("", light_without_fox)
  })
}

test "if someone is put in a lab as it's retired, just one of those is saved" with scenarios {
  play_with_discussion(() => {
    _ = joined("ned")
    rivals = [
      signed_in("admin").new_call(retiring_of("Fox")),
      invited("mo", :manager).0.new_call(moving_of(signed_in("admin"), "ned", to: "Fox")),
    ]

    simulate(only: [], () => {
      were_saved = tasks.map_index(2, at => rivals[at].send().status() == 200)
      expect were_saved[0] != were_saved[1]
      expect (row_of("Fox").retired_on is not none, row_of("Fox").people)
        == if were_saved[0] { (true, "") } else { (false, "fox, ned") }
    })
  })
}

test "if two labs are retired at once and the plan can spare one, just one is" with scenarios {
  play_with_discussion(() => {
    rivals = [
      signed_in("admin").new_call(retiring_of("Fox")),
      invited("mo", :manager).0.new_call(retiring_of("Hale")),
    ]

    simulate(only: [], () => {
      were_saved = tasks.map_index(2, at => rivals[at].send().status() == 200)
      expect were_saved[0] != were_saved[1]
      expect seats_by_month("light")
        == if were_saved[0] { light_without_fox } else { "Diaz Eng, Fox Gray, Diaz Eng, Fox Gray" }
    })
  })
}

test "data from before labs could be retired opens with none retired, and the same calendar"
    with scenarios {
  play_on_store_before_discussion(() => {
    admin = signed_in("admin")
    expect admin.send(Server.labs.list()).map(lab => lab.retired_on is none) == [true; 8]
    expect (seats_by_month("heavy"), seats_by_month("light")) == (usual_heavy, usual_light)
    retire_lab(admin, "Fox")
    expect seats_by_month("light") == light_without_fox
  })
}

// ## Through the page

fn retired_rows(tab: BrowserTab) -> List<Text> { tab.texts(css(".retired-labs tbody tr > *")) }

test "a manager reads who is in a lab, backs out, and then retires it" with scenarios, test_tabs {
  play_with_discussion(() => {
    _ = invited("mo", :manager, lab_id_of("Fox"))
    _ = send_invitation(signed_in("admin"), "ivy", lab_id: lab_id_of("Fox"))
    wait_until("03-10 12:00")
    (tab, member) = (signed_in("admin").open_tab("/labs"), signed_in("fox").open_tab("/labs"))
    expect not member.screen().contains("Retire")

    tab.click("Retire Fox")
    expect tab.is_visible("Retire Fox?")
    expect tab.is_visible(
      "Its people will be in no lab: fox, ivy, mo. It will hold no seat from now on. This can't be undone."
    )
    tab.click("Cancel")
    expect (row_of("Fox").people, seats_by_month("light")) == ("fox, ivy, mo", usual_light)

    tab.click("Retire Fox")
    tab.click("Retire it")
    expect tab.texts(css("tbody strong")).join(" ") == "Ames Bell Cruz Diaz Eng Gray Hale Fox"
    expect retired_rows(tab) == ["Fox", "Retired on March 10, 2027", "None", ""]
    expect not tab.is_visible("Retire Fox")
    expect becomes_true(10s, () => member.is_visible("You're nearly in"))

    tab.click("Lab")
    expect tab.texts(css("tbody strong")).join(" ") == "Hale Gray Eng Diaz Cruz Bell Ames Fox"
    tab.click("Edit Fox")
    tab.type("Name", "Foxe")
    tab.click("Save")
    expect retired_rows(signed_in("ames").open_tab("/labs"))
      == ["Foxe", "Retired on March 10, 2027", "None"]
  })
}

test "a manager is told that a seated lab keeps its seat, and why another can't be retired"
    with scenarios, test_tabs {
  play_with_discussion(() => {
    tab = signed_in("admin").open_tab("/labs")
    tab.click("Retire Diaz")
    expect tab.has_text(css("dialog"), "it keeps its seat until the end of March, with nobody")
    tab.click("Retire it")
    expect retired_rows(tab)[2] == "Seated until this month ends"

    tab.click("Retire Fox")
    expect tab.screen().contains("Fox can't be retired until the seat plan can do without it.")
    expect not tab.is_visible("Retire it")
    tab.visit("/")
    expect not tab.screen().contains("There's nobody to vote for")
  })
}

test "a retirement isn't said to have failed, whatever the network does" with scenarios, test_tabs {
  play_with_discussion(() => {
    tab = signed_in("admin").open_tab("/labs")
    tab.click("Retire Fox")
    tab.set_network(each(:lost_request(1), :lost_reply(1), :repeat(5s)))
    tab.click("Retire it")
    expect becomes_true(30s, () => tab.is_visible("Fox has been retired."))
    wait(45s)
    expect not tab.is_visible("Dismiss") and seats_by_month("light") == light_without_fox
  })
}

test "a retired lab isn't offered in the plan, or when placing or inviting someone"
    with scenarios, test_tabs {
  play_with_discussion(() => {
    retire_lab(signed_in("admin"), "Fox")
    tab = signed_in("admin").open_tab("/plan")
    expect tab.is_visible("Gray: Light") and not tab.screen().contains("Fox")
    expect not tab.is_visible("Cancel the change") and tab.is_disabled("Publish for April")

    tab.visit("/people")
    tab.click(each("Invite someone", "Choose a lab for fox@example.com"))
    expect tab.texts(css("dialog label:has(option[value='']) option")).join(" ")
      == "No lab Ames Bell Cruz Diaz Eng Gray Hale"
  })
}

test "a plan form that was opened before a retirement can't give the lab a turn"
    with scenarios, test_tabs {
  play_with_discussion(() => {
    tab = signed_in("admin").open_tab("/plan")
    tab.type("Seats for light users", "1")
    tab.click("Hale: No seat")
    retire_lab(invited("mo", :manager).0, "Fox")
    expect becomes_true(10s, () => not tab.is_visible("Fox: Light"))
    expect tab.is_visible("3 labs, each seated 33% of the time")
    tab.click("Publish for April")
    expect seats_by_month("light") == light_without_fox
    tab.click("Publish for April")
    expect seats_by_month("light") == "Diaz Eng, Gray, Diaz, Eng"
  })
}

test "a form that has Fox chosen is refused once that's retired" with scenarios, test_tabs {
  (opener, sender) =
    each(("Invite someone", "Send invitation"), ("Choose a lab for ames@example.com", "Save"))
  play_with_discussion(() => {
    tab = signed_in("admin").open_tab("/people")
    tab.click(opener)
    if opener == "Invite someone" {
      tab.type("Their name", "ivy")
      tab.type("Their email", "ivy@example.com")
    }

    tab.type("Their lab", "Fox")
    retire_lab(invited("mo", :manager).0, "Fox")
    wait(10s)
    tab.click(sender)
    expect tab.is_visible("Fox has been retired, so nobody can join it.")
    expect accounts_of("ames ivy") == ["ames Ames member active"]
  })
}

test "a retirement fits a phone, even with the longest names" with scenarios, test_tabs {
  set_time_limit(2m)
  play(() => {
    (admin, name) = (manager_with_plan(), "W".repeat(60))
    admin.send(
      Server.people.invite(
        "M".repeat(100),
        "m@example.com",
        add_lab(admin, name, "W".repeat(120)),
        :member,
      )
    )
    tab = admin.open_tab("/labs")
    tab.resize(390, 800)
    tab.click("Retire {name}")
    expect not tab.overflows_horizontally(css("dialog"))
    tab.click("Retire it")
    expect retired_rows(tab)[1] == "Retired on March 1, 2027"
    expect not tab.overflows_horizontally(css("html"))
  })
}

// ## Seats on unfinished motions

// It's April 2. Motion 1 has March's seats, a yes from Ames and Bell, and a no from Eng. Motion 2
// has been withdrawn.
fn play_with_motion_from_march(scene: fn()) {
  play(() => {
    _ = manager_with_plan()
    for lab in "Ames Bell Diaz Eng Hale".words() { _ = person_in(lab) }
    wait_until("03-30 12:00")
    hale = signed_in("hale")
    _ = propose(hale, "Quiet hours")
    for name in ["ames", "bell"] { vote(signed_in(name), 1, :yes) }
    vote(signed_in("eng"), 1, :no)
    hale.send(Server.proposing.withdraw(propose(hale, "Longer slots")))
    wait_until("04-02 12:00")
    scene()
  })
}

// Gives each motion in the confirmation, followed by what's said of the lab's vote.
fn motions_in(tab: BrowserTab) -> List<Text> { tab.texts(css("dialog li > div > *")) }

test "a confirmation names the unfinished motions on which the lab has a seat"
    with scenarios, test_tabs {
  play_with_motion_from_march(() => {
    tab = signed_in("admin").open_tab("/labs")
    for (lab, said) in [("Diaz", "Diaz hasn't voted"), ("Eng", "Eng has voted")] {
      tab.click("Retire {lab}")
      expect motions_in(tab) == ["Motion 1: Quiet hours", said]
      expect tab.has_text(css("dialog"), "still count, with nobody to cast or change their votes")
      expect not tab.has_text(css("dialog"), "hold no seat")
      tab.click("Cancel")
    }

    tab.click("Retire Hale")
    expect motions_in(tab).is_empty() and not tab.has_text(css("dialog"), "motion")
    expect tab.has_text(css("dialog"), "It will hold no seat from now on.")
  })
}

test "a lab isn't retired if a motion has opened since its confirmation" with scenarios, test_tabs {
  play_with_discussion(() => {
    tab = signed_in("admin").open_tab("/labs")
    tab.click("Retire Diaz")
    _ = propose(signed_in("fox"), "Quiet hours")
    wait(10s)
    tab.click("Retire it")
    expect row_of("Diaz").retired_on is none
    expect tab.screen().contains("unfinished motions changed while you were deciding")

    tab.click("Retire Diaz")
    expect motions_in(tab) == [
      "Motion 1: Booking cap",
      "Diaz hasn't voted",
      "Motion 2: Quiet hours",
      "Diaz hasn't voted",
    ]
    tab.set_network(:lost_reply(1))
    tab.click("Retire it")
    expect becomes_true(30s, () => tab.is_visible("Diaz has been retired."))
    wait(45s)
    expect not tab.screen().contains("wasn't retired") and not tab.is_visible("Dismiss")
    expect row_of("Diaz").retired_on is not none
  })
}

test "if a lab's people and its motions have both changed, the manager is told of the motions"
    with scenarios, test_tabs {
  play_with_people(() => {
    tab = signed_in("admin").open_tab("/labs")
    tab.click("Retire Diaz")
    _ = named_person_in("dee", "Diaz")
    _ = propose(signed_in("hale"), "Quiet hours")
    tab.click("Retire it")
    expect row_of("Diaz").retired_on is none
    expect tab.screen().contains("Diaz's unfinished motions changed while you were deciding")

    tab.click("Retire Diaz")
    expect tab.has_text(css("dialog"), "Its people will be in no lab: dee, diaz.")
    expect motions_in(tab) == ["Motion 1: Quiet hours", "Diaz hasn't voted"]
  })
}

test "a confirmation is out of date just when what it says of the motions has changed"
    with scenarios {
  change = each("title", "wording", "withdrawal", "start", "own vote", "other vote", "lapse")
  play_with_discussion(() => {
    retiring = retiring_of("Diaz")
    if change is "start" | "own vote" | "other vote" { wait_until("03-09 12:00") }
    hale = signed_in("hale")
    match change {
      "title" => revise_to(hale, four_hours, title: "Cap")
      "wording" => revise_to(hale, six_hours)
      "withdrawal" => hale.send(Server.proposing.withdraw(1))
      "own vote" => vote(signed_in("diaz"), 1, :yes)
      "other vote" => vote(signed_in("eng"), 1, :yes)
      "lapse" => wait_until("03-23 00:00")
      else => {}
    }

    is_same = change is "wording" | "start" | "other vote"
    expect signed_in("admin").send(retiring) == if is_same { :retired } else { :motions_changed }
    expect (row_of("Diaz").retired_on is not none, row_of("Diaz").people)
      == if is_same { (true, "") } else { (false, "diaz") }
  })
}

// The page sends a slow request again after two seconds, and that copy is answered first.
test "a lab that wasn't retired stays that way, if a copy arrives when its motions are as they were"
    with scenarios, test_tabs {
  play_with_discussion(() => {
    (tab, fox) = (signed_in("admin").open_tab("/labs"), signed_in("fox"))
    tab.click("Retire Diaz")
    number = propose(fox, "Quiet hours")
    tab.set_network(:late_request(20s))
    tab.click("Retire it")
    expect becomes_true(10s, () => tab.screen().contains("it wasn't retired"))
    fox.send(Server.proposing.withdraw(number))
    wait(30s)
    expect row_of("Diaz").retired_on is none

    tab.click("Retire Diaz")
    tab.click("Retire it")
    expect row_of("Diaz").retired_on is not none
  })
}

test "on a phone, a manager can read 20 of the longest titles and reach both buttons"
    with scenarios, test_tabs {
  set_time_limit(2m)
  play(() => {
    tab = manager_with_plan().open_tab("/labs")
    (hale, title) = (person_in("Hale"), "W".repeat(120))
    for _ in 0..20 { _ = propose(hale, title) }
    tab.resize(390, 800)
    for button in ["Cancel", "Retire it"] {
      tab.click("Retire Diaz")
      expect tab.texts(css("dialog li span"))
        == List.filled_by(20, at => "Motion {at + 1}: {title}")
      expect tab.bounding_box(css("dialog h2")).y >= 0.0
      expect not tab.overflows_horizontally(css("dialog"))
      expect not tab.overflows_horizontally(css("dialog li:last-child > div"))

      tab.scroll_by(css("dialog"), 0.0, 10_000.0)
      for target in [css("dialog li:last-child"), button] {
        box = tab.bounding_box(target)
        expect box.y >= 0.0 and box.y + box.height <= 800.0
      }

      tab.click(button)
      expect (row_of("Diaz").retired_on is none) == (button == "Cancel")
    }
  })
}

// ## Where a retired lab still has a seat

// Gives the labs in a list, with a star before any that's marked as retired.
fn marks_in(tab: BrowserTab, path: Str, items: Str) -> Text {
  tab.visit(path)
  tab.texts(css(items))
    .map(text => (if text.contains("Retired") { "*" } else { "" }) + text.first_bytes(3))
    .join(" ")
}

test "a retired lab is marked on a roll call until the motion has a result, and its seat counts"
    with scenarios, test_tabs {
  play_with_motion_from_march(() => {
    retire_lab(signed_in("admin"), "Diaz")
    tab = signed_in("eng").open_tab("/")
    expect marks_in(tab, "/motions/2", ".roll-call li") == "Ame Bel Dia Eng"
    expect marks_in(tab, "/motions/1", ".roll-call li") == "Ame Bel *Dia Eng"
    expect tab.has_text(css(".verdict"), "It needs a yes from 3 of its 4 seats, and has 2 so far.")

    vote(signed_in("eng"), 1, :yes)
    expect marks_in(tab, "/motions/1", ".roll-call li") == "Ame Bel Dia Eng"
    expect tab.is_visible("Passed")
    expect marks_in(tab, "/?month=2027-03", ".board li") == "Ame Bel Dia Eng"
  })
}

test "a retired lab is marked among this month's seats, and those who would vote"
    with scenarios, test_tabs {
  play_with_discussion(() => {
    _ = propose(signed_in("fox"), "Quiet hours")
    retire_lab(signed_in("admin"), "Diaz")
    (tab, marks) = (signed_in("fox").open_tab("/"), "Ame Bel *Dia Eng")
    expect marks_in(tab, "/", ".board li") == marks
    expect tab.is_visible("4 seats, so a motion needs 3 to vote yes")
    for number in [1, 2] {
      expect marks_in(tab, "/motions/{number}", ".roll-call li") == marks
    }

    expect marks_in(tab, "/propose", "aside li") == marks
    expect tab.has_text(css("aside"), "It would need a yes from 3 of them")
  })
}
