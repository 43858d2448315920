import calls { Edit }
import tasks
import test_tabs { BrowserTab, css }
import time
import server/scenarios {
  TestClient, becomes_true, checkpoint, consistently, day, kill, minute, start, wait,
}
import ../share/outcome { Outcome }
import ./account { signed_in }
import ./facility { DiscussionDays, VotingDays }
import ./helpers {
  add_lab, change_of_settings, change_settings, click_too_late, first_motion, lab_id_of,
  move_person, named_person_in, opening_by, person_in, propose, publish_plan, retire_lab,
  seats_on_motion, set_discussion_days, set_time_zone, times_on, vote, voting_call, wait_until,
}
import ./labs { LabDetails }
import ./main { play }
import ./motions
import ./overview
import ./plans { Allocation }
import ./scenes {
  manager_of_eight_labs, manager_with_plan, play_on_store_before_discussion,
  play_on_store_with_unsigned_withdrawal, play_with_motion, play_with_people,
}
import ./setup

test "a lab with no seat can propose, and the first motion settles the month's seats"
    with scenarios {
  play(() => {
    manager = manager_with_plan()
    hale = person_in("Hale")
    first = propose(hale, "Quiet hours")
    publish_plan(manager, "Hale", 1, "", 0)
    second = propose(hale, "Longer slots")
    expect (first, second) == (1, 2)
    expect seats_on_motion(hale, each(first, second)) == "Ames Bell Diaz Eng"
  })
}

// Tokyo is nine hours ahead, so April begins there at 15:00 UTC on March 31.
test "a motion gets the seats of the day it opens, in the facility's time zone" with scenarios {
  play(() => {
    set_time_zone(manager_with_plan(), "Asia/Tokyo")
    _ = person_in("Hale")
    wait_until("03-31 14:58")
    hale = signed_in("hale")
    shown = hale.send(Server.proposing.prospect())
    seen_in_march = Seen.of(Parties(shown.proposer, shown.voters))
    in_march = propose(hale, "Just before midnight")
    wait_until("03-31 15:02")
    dates = hale.send(Server.proposing.prospect()).dates
    expect hale.send(Server.proposing.open(seen_in_march, dates, "Stale", "From March.")) fails e
      and e.message.starts_with("The seats have changed")
    in_april = propose(hale, "Just after")

    expect seats_on_motion(hale, in_march) == "Ames Bell Diaz Eng"
    expect seats_on_motion(hale, in_april) == "Cruz Ames Fox Gray"
    expect hale.send(Server.motions.list()).map(it => "{it.opened_on} to {it.deadline.day}")
      == ["2027-04-01 to 2027-04-15", "2027-03-31 to 2027-04-14"]
  })
}

test "a motion needs a seat plan, and a lab to propose it" with scenarios {
  play(() => {
    manager = manager_of_eight_labs()
    ames = person_in("Ames")
    seen = Seen.of(Parties { proposer: "Ames", seated: [] })
    dates = dates_at(facility.defaults, Moment.from_ms(checkpoint().at))
    opening = Server.proposing.open(seen, dates, "Too soon", "Nobody is seated.")
    expect ames.send(opening) fails e and e.message.contains("published a seat plan")
    publish_plan(manager, "Ames", 1, "", 0)
    expect manager.send(opening) fails e and e.message.contains("you aren't in one")
  })
}

test "a motion is opened once, even if it's sent again after the server is killed" with scenarios {
  play(() => {
    _ = manager_with_plan()
    ames = person_in("Ames")
    (same_call, opening) =
      (ames.with_header("idempotency-key", "k1"), opening_by(ames, "Once", "Only."))
    expect same_call.send(opening) is :opened(1)
    kill()
    start([])
    expect same_call.send(opening) is :opened(1)
    expect ames.send(Server.motions.list()).size == 1
  })
}

test "only its own lab withdraws a motion, and not once it's decided" with scenarios {
  play_with_motion(() => {
    (ames, hale) = (person_in("Ames"), signed_in("hale"))
    for other in [copy ames, signed_in("admin")] {
      expect not other.send(Server.motions.one(1)).may_withdraw
      expect other.send(Server.proposing.withdraw(1)) fails e
        and e.message == "Only the lab that proposed a motion can withdraw it."
    }

    for voter in [ames, person_in("Bell")] { vote(voter, 1, :no) }
    expect hale.send(Server.proposing.withdraw(1)) fails e
      and e.message == "This motion is no longer open."
  })
}

test "one person can open 20 motions in a day and no more, even by withdrawing them"
    with scenarios {
  play(() => {
    _ = manager_with_plan()
    (hale, hal) = (person_in("Hale"), named_person_in("hal", "Hale"))
    for _ in 0..20 { hale.send(Server.proposing.withdraw(propose(hale, "Again"))) }
    expect propose(hale, "One more") fails e and e.message.contains("20 motions today")
    expect propose(hal, "A colleague's") == 21
    wait(day)
    expect propose(hale, "The next day") == 22
  })
}

// Ames holds the only seat, and Bell is in no group.
fn play_with_one_seat(scene: fn(TestClient, TestClient)) {
  play(() => {
    manager = signed_in("admin")
    for name in ["Ames", "Bell"] { _ = add_lab(manager, name) }
    publish_plan(manager, "Ames", 1, "", 0)
    scene(manager, person_in("Ames"))
  })
}

test "if the first plan is replaced as the first motion opens, only one of them is saved"
    with scenarios {
  play_with_one_seat((manager, ames) => {
    shown = manager.send(Server.plans.planning())
    var both_seated = Allocation { ..shown.allocation, heavy_seats: 2 }
    both_seated.labs[1].usage = :heavy
    publishing = Server.plans.publish(Seen.of(shown.starts), Edit.of(shown.allocation, both_seated))
    opening = opening_by(ames, "First", "Motion.")

    simulate(only: [], () => {
      replies = tasks.map_index(2, at => if at == 0 {
        manager.post_call(publishing)
      } else {
        ames.post_call(opening)
      })

      is_replaced = replies[0].status() == 200
      expect replies[if is_replaced { 1 } else { 0 }].contains("changed_elsewhere")
      expect ames.send(Server.overview.board(none))?.seats == if is_replaced { 2 } else { 1 }
      expect ames.send(Server.motions.list()).size == if is_replaced { 0 } else { 1 }
    })
  })
}

test "if a motion is withdrawn as the deciding vote is cast, only one of them counts"
    with scenarios {
  play_with_one_seat((_, ames) => {
    number = propose(ames, "Quiet hours")
    rivals = [
      ames.new_call(voting_call(ames, number, :yes)),
      ames.new_call(Server.proposing.withdraw(number)),
    ]

    simulate(only: [], () => {
      statuses = tasks.map_index(2, at => rivals[at].send().status())
      summary = ames.send(Server.motions.one(number)).summary
      expect statuses.sorted() == [200, 403]
      expect (summary.outcome, summary.tally.yes)
        == if statuses[0] == 200 { (Outcome.passed, 1) } else { (Outcome.withdrawn, 0) }
    })
  })
}

// ## Through the page

test "a colleague withdraws a motion, which stops a vote, and rewords it"
    with scenarios, test_tabs {
  play_with_motion(() => {
    voter = person_in("Ames").open_tab("/motions/1")
    tab = named_person_in("hal", "Hale").open_tab("/motions/1")
    voter.set_network(:late_request(5s))
    voter.click("Vote yes")
    voter.click("Cast the vote")
    tab.click("Withdraw")
    tab.click("Withdraw it")
    expect tab.is_visible("hal withdrew it for Hale on March 1, 2027.")
    wait(15s)
    expect voter.screen().contains("This motion has been withdrawn.")
    expect voter.texts(css(".roll-call .choice")).all(choice => choice == "Not voted")

    tab.click("Propose again")
    expect (tab.value("Title"), tab.value("Wording")) == ("Quiet hours", "As the title says.")
    tab.type("Title", "Quieter hours")
    tab.click("Open for voting")
    tab.visit("/motions")
    expect tab.texts(css("tbody strong")) == ["Quieter hours", "Quiet hours"]
    expect tab.texts(css("tbody .badge")) == ["Open", "Withdrawn"]
  })
}

// At 03:00 UTC on March 3, it's still March 2 in Chicago.
test "a withdrawal is shown under the name of whoever made it, even once they've left the lab"
    with scenarios, test_tabs {
  play_with_motion(() => {
    (admin, fox) = (signed_in("admin"), person_in("Fox"))
    set_time_zone(admin, "America/Chicago")
    wait_until("03-03 03:00")
    move_person(admin, "admin", to: "Hale")
    admin.send(Server.proposing.withdraw(1))
    move_person(admin, "admin", from: "Hale")

    tab = fox.open_tab("/motions/1")
    expect tab.texts(css(".verdict")) == ["Admin withdrew it for Hale on March 2, 2027."]
    kill()
    start([])
    tab.reload()
    expect tab.texts(css(".verdict")) == ["Admin withdrew it for Hale on March 2, 2027."]
  })
}

test "a withdrawal that was saved with no signature names no person or day"
    with scenarios, test_tabs {
  play_on_store_with_unsigned_withdrawal(() => {
    hale = signed_in("hale")
    expect hale.send(Server.proposing.withdraw(1)) fails e
      and e.message == "This motion is no longer open."
    hale.send(Server.proposing.withdraw(propose(hale, "Quieter hours")))

    tab = hale.open_tab("/motions/1")
    expect tab.texts(css(".verdict")) == ["Hale withdrew it before it was decided."]
    tab.visit("/motions/2")
    expect tab.texts(css(".verdict")) == ["hale withdrew it for Hale on March 3, 2027."]
  })
}

test "a withdrawal with no saved time counts from the start of its motion's opening day"
    with scenarios {
  play_on_store_with_unsigned_withdrawal(() => {
    expect first_motion().ended_at == time.parse("2027-03-01T00:00:00Z")
    set_time_zone(signed_in("admin"), "America/Chicago")
    expect first_motion().ended_at == time.parse("2027-03-01T06:00:00Z")
  })
}

test "a motion from before the discussion period keeps its seats, votes and deadline"
    with scenarios {
  play_on_store_before_discussion(() => {
    bell = signed_in("bell")
    summary = bell.send(Server.motions.one(1)).summary
    expect bell.send(Server.setup.settings()).discussion_days == 0 and summary.timetable is none
    expect seats_on_motion(bell, 1) == "Ames Bell Diaz Eng"
    expect (summary.outcome, summary.tally.yes) == (Outcome.open, 1)
    expect "{summary.deadline.day}" == "2027-03-15" and summary.deadline.time is none
    for name in ["bell", "diaz"] { vote(signed_in(name), 1, :yes) }
    expect bell.send(Server.motions.one(1)).summary.outcome is :passed
  })
}

test "someone proposes a motion, and everyone finds it in the record" with scenarios, test_tabs {
  play(() => {
    office = manager_with_plan().open_tab("/motions")
    expect office.is_visible("No motions have been proposed yet.")
    expect not office.is_visible("Propose a motion")

    tab = person_in("Hale").open_tab("/motions")
    tab.click("Propose a motion")
    expect tab.texts(css("aside li")) == ["Ames", "Bell", "Diaz", "Eng"]
    expect tab.has_text(css("aside"), "a yes from 3 of them by the end of Mar 15")
    tab.type("Title", " ")
    tab.type("Wording", "No scans after ten.")
    tab.click("Open for voting")
    expect tab.is_visible("Enter a title of up to 120 characters.")
    tab.type("Title", "Quiet hours")
    tab.click("Open for voting")

    expect tab.address() == "/motions/1"
    expect tab.is_visible("Motion 1, proposed by Hale (hale) on March 1, 2027")
    expect tab.texts(css(".verdict")) == [
      "It needs a yes from 3 of its 4 seats, and has 0 so far. Voting closes at the end of Mar 15.",
    ]
    expect becomes_true(15s, () => office.texts(css("tbody strong")) == ["Quiet hours"])
    tab.visit("/motions/2")
    expect tab.is_visible("There's no motion with that number.")
  })
}

test "a motion is opened once, whatever the network does" with scenarios, test_tabs {
  play(() => {
    _ = manager_with_plan()
    ames = person_in("Ames")
    tab = ames.open_tab("/propose")
    tab.type("Title", "Quiet hours")
    tab.type("Wording", "No scans after ten.")
    tab.set_network(each(:lost_request(1), :lost_reply(1), :repeat(5s)))
    tab.click("Open for voting")
    wait(45s)
    expect ames.send(Server.motions.list()).size == 1 and tab.address() == "/motions/1"
  })
}

// ## When the dates or the seats change

// There are seven days of discussion, and Fox has filled in the form. Ames would be mailed.
fn play_with_draft(scene: fn(TestClient, BrowserTab)) {
  play(() => {
    manager = manager_with_plan()
    set_discussion_days(manager, 7)
    _ = person_in("Ames")
    tab = person_in("Fox").open_tab("/propose")
    tab.type("Title", "Quiet hours")
    tab.type("Wording", "No scans after ten.")
    expect times_on(tab) == first_times
    scene(manager, tab)
  })
}

const first_times = "at the end of Mar 7, as Mar 9 begins, at the end of Mar 22"

fn says_terms_changed(tab: BrowserTab) -> Bool { tab.screen().contains("The terms have changed") }

test "a motion is sent back if a period changes while it's on its way" with scenarios, test_tabs {
  (discussion_days, voting_days, button, last_day): (DiscussionDays, VotingDays, Str, Str) =
    each((0, 14, "Open for voting", "15"), (7, 2, "Open for discussion", "10"))
  play_with_draft((manager, tab) => {
    since = checkpoint()
    click_too_late(tab, "Open for discussion", () => change_settings(manager, settings => {
      settings.discussion_days = discussion_days
      settings.voting_days = voting_days
    }))

    wait(minute)  // Any mail would have gone by then.
    expect manager.send(Server.motions.list()).is_empty()
    expect since.outgoing_calls("MAIL").is_empty() and says_terms_changed(tab)
    expect (tab.value("Title"), tab.value("Wording")) == ("Quiet hours", "No scans after ten.")
    expect tab.has_text(css("aside"), "by the end of Mar {last_day}.")

    tab.click(button)
    expect tab.address() == "/motions/1" and not says_terms_changed(tab)
    expect manager.send(Server.motions.list()).map(it => "{it.title} {it.deadline.day}")
      == ["Quiet hours 2027-03-{last_day}"]
  })
}

test "a motion is sent back if the period changed while its writer was offline"
    with scenarios, test_tabs {
  play_with_draft((manager, tab) => {
    tab.set_network(:offline)
    set_discussion_days(manager, 0)
    tab.click("Open for discussion")
    wait(5s)
    tab.set_network(:ok)
    expect becomes_true(30s, () => says_terms_changed(tab) and tab.is_visible("Open for voting"))
    expect manager.send(Server.motions.list()).is_empty() and tab.value("Title") == "Quiet hours"
  })
}

test "a motion is saved if the facility is only renamed while it's on its way"
    with scenarios, test_tabs {
  play_with_draft((manager, tab) => {
    click_too_late(tab, "Open for discussion", () => change_settings(manager, settings => {
      settings.name = "Lakeside"
    }))

    expect tab.address() == "/motions/1" and times_on(tab) == first_times
  })
}

test "a motion whose reply is lost isn't said to have failed, though the dates then change"
    with scenarios, test_tabs {
  play_with_draft((manager, tab) => {
    tab.set_network(:lost_reply(1))
    tab.click("Open for discussion")
    expect tab.address() == "/propose"
    set_discussion_days(manager, 0)
    expect consistently(45s, () => not says_terms_changed(tab))
    expect tab.address() == "/motions/1" and times_on(tab) == first_times
    expect manager.send(Server.motions.list()).map(it => it.outcome) == [:in_discussion]
  })
}

// London keeps UTC until March 28, and Berlin's days end an hour sooner.
test "a motion is sent back just when its lock, start or deadline would move" with scenarios {
  change = each("day", "month", "Europe/Berlin", "Europe/London", "start", "minute", "retirement")
  play(() => {
    set_discussion_days(manager_with_plan(), 7)
    opening = opening_by(person_in("Fox"), "Quiet hours", "No scans after ten.")
    _ = propose(person_in("Hale"), "Booking cap")
    match change {
      "day" => wait_until("03-02 00:00")
      "month" => wait_until("04-01 00:00")
      "minute" => wait_until("03-01 23:59")
      "retirement" => retire_lab(signed_in("admin"), "Diaz")
      "start" => change_settings(signed_in("admin"), settings => {
        settings.discussion_days += 1
        settings.voting_days -= 1
      })
      else => set_time_zone(signed_in("admin"), change)
    }

    (fox, is_same) = (signed_in("fox"), change is "Europe/London" | "minute" | "retirement")
    expect fox.send(opening) == if is_same { :opened(2) } else { :dates_changed }
    expect fox.send(Server.motions.list()).size == if is_same { 2 } else { 1 }
  })
}

test "if the period is changed as a motion opens, it has the dates that were shown or isn't saved"
    with scenarios {
  play_with_one_seat((manager, ames) => {
    changing = change_of_settings(manager, settings => { settings.voting_days = 2 })
    rivals = [manager.new_call(changing), ames.new_call(opening_by(ames, "First", "Motion."))]
    simulate(only: [], () => {
      replies = tasks.map_index(2, at => rivals[at].send())
      expect replies.all(reply => reply.status() == 200)
      expect ames.send(Server.motions.list()).map(it => "{it.deadline.day}").join(" ")
        == if replies[1].contains("dates_changed") { "" } else { "2027-03-15" }
    })
  })
}

// The page sends a slow request again after two seconds, and that copy is answered first.
test "a motion that was sent back stays unsaved, if a copy arrives when its dates are right again"
    with scenarios, test_tabs {
  play_with_draft((manager, tab) => {
    tab.set_network(:late_request(20s))
    tab.click("Open for discussion")
    set_discussion_days(manager, 0)
    expect becomes_true(10s, () => says_terms_changed(tab))
    set_discussion_days(manager, 7)
    wait(30s)
    expect manager.send(Server.motions.list()).is_empty()

    tab.click("Open for discussion")
    expect tab.address() == "/motions/1" and times_on(tab) == first_times
  })
}

// Typing is quoted, and not put back, if the page has changed since it was typed.
test "the text of a motion that was sent back isn't lost in a reload" with scenarios, test_tabs {
  play_with_draft((manager, tab) => {
    click_too_late(tab, "Open for discussion", () => set_discussion_days(manager, 0))
    tab.reload()
    expect tab.screen().contains("You had typed: “Quiet hours No scans after ten.”")
  })
}

test "a form that's left open shows new dates, and opens its motion with those"
    with scenarios, test_tabs {
  play_with_draft((manager, tab) => {
    set_discussion_days(manager, 2)
    times = "at the end of Mar 2, as Mar 4 begins, at the end of Mar 17"
    expect becomes_true(10s, () => times_on(tab) == times)
    tab.click("Open for discussion")
    expect tab.address() == "/motions/1" and times_on(tab) == times
  })
}

// Chicago's clocks go forward on March 14.
test "a form whose lock isn't at midnight opens its motion" with scenarios, test_tabs {
  play_with_draft((manager, tab) => {
    set_time_zone(manager, "America/Chicago")
    set_discussion_days(manager, 13)
    times = "at 11:00 PM on Mar 13, as Mar 15 begins, at the end of Mar 28"
    expect becomes_true(10s, () => times_on(tab) == times)
    tab.click("Open for discussion")
    expect tab.address() == "/motions/1" and times_on(tab) == times
  })
}

test "a motion is sent back if a seated lab is renamed while it's on its way"
    with scenarios, test_tabs {
  play_with_people(() => {
    (manager, tab) = (signed_in("admin"), signed_in("fox").open_tab("/propose"))
    tab.type("Title", "Quiet hours")
    tab.type("Wording", "No scans after ten.")
    renaming = Server.labs.update(
      lab_id_of("Diaz"),
      Edit.of(LabDetails { name: "Diaz", research: "" }, LabDetails { name: "Dias", research: "" }),
    )

    click_too_late(tab, "Open for voting", () => _ = manager.send(renaming))
    expect manager.send(Server.motions.list()).is_empty()
    expect tab.screen().contains("The seats have changed since you began")
    expect tab.value("Title") == "Quiet hours"
    expect tab.texts(css("aside li")) == ["Ames", "Bell", "Dias", "Eng"]

    tab.click("Open for voting")
    expect tab.address() == "/motions/1" and first_motion().title == "Quiet hours"
  })
}

test "a form that's left open as a seated lab is retired opens its motion at the first press"
    with scenarios, test_tabs {
  play_with_draft((manager, tab) => {
    _ = propose(signed_in("ames"), "Booking cap")
    retire_lab(manager, "Diaz")
    expect becomes_true(10s, () => tab.has_text(css("aside"), "Retired"))
    tab.click("Open for discussion")
    expect tab.address() == "/motions/2"
  })
}
