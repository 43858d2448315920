import calls { Edit }
import test_tabs { css, role }
import server/scenarios { checkpoint, consistently, day, kill, minute, move_clock, start, wait }
import ./account { signed_in }
import ./comments
import ./helpers {
  describe_credit, four_hours, last_mail_to, named_person_in, propose, revise_to,
  set_discussion_days, set_time_zone, six_hours, vote, wait_until, wording_of,
}
import ./motions
import ./people { id_of }
import ./proposing
import ./scenes { play_on_store_before_discussion, play_with_discussion, play_with_people }
import ./voting

fn refused(why: wording.Refusal) -> Text { "Your revision wasn't saved. {why.message}" }

test "a lab revises its own motion until the lock, and every version is kept" with scenarios {
  play_with_discussion(() => {
    (hale, hal) = (signed_in("hale"), named_person_in("hal", "Hale"))
    wait_until("03-02 12:00")
    signed_in("fox").send(Server.comments.add(1, "Four is too few."))
    wait_until("03-03 12:00")
    revise_to(hal, six_hours)
    hale.send(Server.comments.add(1, "It's six now."))
    expect hale.send(Server.comments.on_motion(1)).map(it => it.version) == [1, 2]
    expect revise_to(hale, six_hours) fails e and e.message == refused(:no_change)
    expect revise_to(signed_in(each("ames", "admin")), "None.") fails e
      and e.message == refused(:not_own)
    for base in [0, 1, 3] {
      stale = Server.versions.revise(1, base, Content { title: "Cap", wording: "None." })
      expect hale.send(stale) fails e and e.message == refused(:superseded)
    }

    wait_until("03-07 23:59")
    revise_to(hale, six_hours, "Daily cap")
    expect hale.send(Server.motions.list()).map(it => it.title) == ["Daily cap"]
    wait_until("03-08 00:00")
    expect revise_to(hale, "None.") fails e and e.message == refused(:locked)

    kill()
    start([])
    expect [1, 2, 3].map(wording_of) == [four_hours, six_hours, six_hours]
    expect wording_of(each(0, 4)) fails e and e.kind is :not_found
    expect hale.send(Server.versions.list(1)).map(row => describe_credit(row.written)) == [
      "hale for Hale on 2027-03-01",
      "hal for Hale on 2027-03-03",
      "hale for Hale on 2027-03-07",
    ]

    since = checkpoint()
    wait_until("03-09 00:01")
    expect last_mail_to("ames", since).header("subject") == "Voting has started: Daily cap"
    expect last_mail_to("ames", since).contains(six_hours)
  })
}

test "a motion has at most 20 versions, and is proposed again from the last" with scenarios {
  play_with_discussion(() => {
    hale = signed_in("hale")
    for hours in 2..=20 { revise_to(hale, "At most {hours} hours.", "Cap of {hours}") }
    expect revise_to(hale, "None.") fails e and e.message == refused(:last_version)
    hale.send(Server.proposing.withdraw(1))
    again = hale.send(Server.proposing.prospect(1))
    expect (again.title, again.wording) == ("Cap of 20", "At most 20 hours.")
  })
}

test "setting the clock back doesn't unlock a motion that's withdrawn or has a vote"
    with scenarios {
  is_withdrawn = each(false, true)
  play_with_discussion(() => {
    wait_until("03-09 12:00")
    if is_withdrawn {
      signed_in("hale").send(Server.proposing.withdraw(1))
    } else {
      vote(signed_in("ames"), 1, :abstain)
    }

    move_clock(day * -5)
    expect revise_to(signed_in("hale"), six_hours) fails e
      and e.message == refused(if is_withdrawn { :withdrawn } else { :locked })
    expect signed_in("bell").send(Server.voting.offer(1)) is :no_vote(_)
  })
}

test "a motion that was saved with no discussion can't be revised, even once there's a period"
    with scenarios {
  play_on_store_before_discussion(() => {
    set_discussion_days(signed_in("admin"), 7)
    hale = signed_in("hale")
    expect revise_to(hale, six_hours) fails e and e.message == refused(:no_discussion)
    expect hale.send(Server.comments.on_motion(1)).map(it => it.version) == [1]
    expect hale.send(Server.versions.one(1, 1)).content.wording == "As the title says."
  })
}

// ## Through the page

test "a revision shows what it removed and added, and an earlier comment says what it was on"
    with scenarios, test_tabs {
  play_with_discussion(() => {
    fox = signed_in("fox")
    fox.send(Server.comments.add(1, "Four is too few."))
    wait_until("03-03 12:00")
    tab = signed_in("hale").open_tab("/motions/1")
    expect tab.count(css(".posted-under")) == 0
    tab.click("Revise")
    expect (tab.value("Title"), tab.value("Wording")) == ("Booking cap", four_hours)
    tab.click("Save the revision")
    expect tab.is_visible(refused(:no_change))
    tab.type("Title", " ")
    tab.click("Save the revision")
    expect tab.is_visible("Enter a title of up to 120 characters.")
    tab.type("Title", "Booking cap")
    tab.type("Wording", six_hours)
    tab.click("Save the revision")
    expect tab.address() == "/motions/1" and tab.texts(css(".wording")) == [six_hours]

    fox.send(Server.comments.add(1, "That's better."))
    reader = fox.open_tab("/motions/1")
    expect reader.texts(css(".current-version")) == ["Version 2"]
      and not reader.is_visible("Revise")
    expect reader.texts(css(".posted-under")) == ["Posted under version 1"]
    reader.click(role(:link, "Version 2"))
    expect reader.texts(css(".credits")) == ["Written by hale for Hale on March 3, 2027."]
    expect reader.texts(css("del")) == ["four"] and reader.texts(css("ins")) == ["six"]
    expect reader.texts(css(".full-text .written")) == ["Booking cap", six_hours]
    reader.click("Motion 1: Booking cap")
    reader.click("Posted under version 1")
    expect reader.texts(css(".full-text .written")) == ["Booking cap", four_hours]
    expect reader.is_visible("Earlier version") and reader.count(css(".changes")) == 0
  })
}

// At 03:00 UTC on March 2, it's still March 1 in Chicago.
test "version 1 keeps its motion's opening day, while a revision and a withdrawal follow the zone"
    with scenarios, test_tabs {
  play_with_people(() => {
    (manager, hale) = (signed_in("admin"), signed_in("hale"))
    set_discussion_days(manager, 7)
    wait_until("03-02 03:00")
    _ = propose(hale, "Booking cap", four_hours)
    revise_to(hale, six_hours)
    hale.send(Server.proposing.withdraw(1))
    set_time_zone(manager, "America/Chicago")
    _ = manager.send(Server.people.rename(id_of(manager, "hale"), Edit.of("hale", "Hal Reyes")))

    tab = hale.open_tab("/motions/1")
    expect tab.texts(css(".versions small")) == [
      "Written by Hal Reyes for Hale on March 2, 2027.",
      "Written by Hal Reyes for Hale on March 1, 2027.",
    ]
    expect tab.texts(css(".verdict")) == ["Hal Reyes withdrew it for Hale on March 1, 2027."]
  })
}

test "someone whose version is overtaken is told why, keeps their text, and can carry on"
    with scenarios, test_tabs {
  play_with_discussion(() => {
    tab = signed_in("hale").open_tab("/motions/1")
    tab.click("Revise")
    tab.type("Wording", six_hours)
    revise_to(named_person_in("hal", "Hale"), four_hours, "Daily cap")
    wait(5s)
    if each(false, true) { tab.reload() }
    tab.click("Save the revision")
    expect tab.is_visible(refused(:superseded))
    expect (tab.value("Title"), tab.value("Wording")) == ("Booking cap", six_hours)
    expect tab.texts(css(".superseded ins")) == ["Daily"]

    tab.click("Carry on from version 2")
    expect (tab.value("Title"), tab.value("Wording")) == ("Daily cap", six_hours)
    expect tab.texts(css(".own-changes del")) == ["four"] and tab.count(css(".superseded")) == 0
    tab.click("Save the revision")
    expect tab.texts(css("h1, .current-version, .wording")) == ["Daily cap", "Version 3", six_hours]
  })
}

test "someone who is still writing at the lock is told why, and keeps their text"
    with scenarios, test_tabs {
  play_with_discussion(() => {
    wait_until("03-07 23:59")
    (tab, watching) =
      (signed_in("hale").open_tab("/motions/1"), signed_in("hale").open_tab("/motions/1"))
    tab.click("Revise")
    tab.type("Wording", six_hours)
    wait(minute + 5s)
    expect tab.is_visible(wording.Refusal.locked.message) and not watching.is_visible("Revise")
    tab.click("Save the revision")
    expect tab.is_visible(refused(:locked)) and tab.value("Wording") == six_hours
  })
}

test "a revision makes one version and isn't said to have failed, whatever the network does"
    with scenarios, test_tabs {
  play_with_discussion(() => {
    hale = signed_in("hale")
    tab = hale.open_tab("/motions/1/revise?base=1")
    tab.type("Wording", six_hours)
    tab.set_network(each(:lost_request(1), :lost_reply(1), :lost_reply(3), :repeat(5s)))
    tab.click("Save the revision")
    expect consistently(45s, () => tab.count(css(".alert, .form-error")) == 0)
    expect hale.send(Server.versions.list(1)).size == 2 and tab.address() == "/motions/1"
    expect tab.texts(css("#notices > *")).is_empty()
  })
}
