import tasks
import test_tabs { css }
import server/scenarios { consistently, day, minute, move_clock, wait }
import ./account { signed_in }
import ./helpers {
  amend_to, answer_as, describe_credit, exemption, four_hours, named_person_in, propose, revise_to,
  set_discussion_days, six_hours, vote, wait_until, wording_of,
}
import ./motions
import ./proposing
import ./scenes { play_on_store_before_discussion, play_with_discussion }
import ./versions

fn standings() -> Text {
  signed_in("admin").send(Server.amendments.list(1)).map(row => Text(row.standing.name)).join(" ")
}

fn not_offered(why: wording.Refusal) -> Text { "Your amendment wasn't offered. {why.message}" }
fn not_answered(why: wording.Refusal) -> Text { "Your answer wasn't saved. {why.message}" }

test "amendments are accepted, declined, overtaken or not taken up, and then voted on"
    with scenarios {
  play_with_discussion(() => {
    wait_until("03-02 12:00")
    gray = signed_in("gray")
    expect amend_to(signed_in("fox"), exemption) == 1
    expect amend_to(gray, "At most five hours a day.") == 2
    for name in ["ames", "fox", "admin"] {
      expect answer_as(name, 1, each(:accept, :decline)) fails e
        and e.message == not_answered(:not_own_to_answer)
    }

    wait_until("03-03 12:00")
    answer_as("hale", 1, :accept)
    second = gray.send(Server.versions.one(1, 2))
    expect second.content.wording == exemption
    expect describe_credit(second.row.written) == "fox for Fox on 2027-03-02"
    expect second.row.accepted.map(describe_credit) == "hale for Hale on 2027-03-03"
    expect answer_as("hale", 1, :decline) fails e and e.message == not_answered(:answered)
    for decision in Decision.all {
      expect answer_as("hale", 2, decision) fails e and e.message == not_answered(:out_of_date)
    }

    stale = Server.amendments.offer(1, 1, Content { title: "Cap", wording: "None." })
    expect gray.send(stale) fails e and e.message == not_offered(:superseded)
    expect amend_to(gray, exemption) fails e and e.message == not_offered(:no_change)
    answer_as("hale", amend_to(gray, six_hours), :decline)
    expect answer_as("hale", 3, :accept) fails e and e.message == not_answered(:answered)
    expect answer_as("hale", 4, :accept) fails e and e.kind is :not_found

    wait_until("03-07 23:59")
    _ = amend_to(signed_in("cruz"), exemption, "Daily cap")
    expect standings() == "accepted out_of_date declined waiting"
    wait_until("03-08 00:00")
    expect standings() == "accepted out_of_date declined not_taken_up"
    expect answer_as("hale", 4, :accept) fails e and e.message == not_answered(:locked)
    expect amend_to(gray, "None.") fails e and e.message == not_offered(:locked)

    wait_until("03-09 00:00")
    for name in ["ames", "bell", "diaz"] { vote(signed_in(name), 1, :yes) }
    passed = gray.send(Server.motions.one(1))
    expect passed.summary.outcome is :passed and (passed.version, passed.wording) == (2, exemption)

    move_clock(day * -5)
    expect answer_as("hale", 4, :accept) fails e and e.message == not_answered(:locked)
  })
}

test "a lab offers five amendments, and none is accepted after version 20" with scenarios {
  play_with_discussion(() => {
    (fox, hale) = (signed_in("fox"), signed_in("hale"))
    for hours in 5..10 { _ = amend_to(fox, "{hours} hours.") }
    for person in [copy fox, named_person_in("fay", "Fox")] {
      expect amend_to(person, "None.") fails e and e.message == not_offered(:last_amendment)
    }

    for person in [copy hale, signed_in("admin")] {
      expect amend_to(person, "None.") fails e and e.message == not_offered(:not_another_lab)
    }

    for hours in 2..=20 { revise_to(hale, "At most {hours} hours.") }
    expect amend_to(fox, "None.") fails e and e.message == not_offered(:last_amendment)
    (left, declined) = (amend_to(signed_in("gray"), "None."), amend_to(signed_in("eng"), "All."))
    expect answer_as("hale", left, :accept) fails e and e.message == not_answered(:last_version)
    answer_as("hale", declined, :decline)

    wait_until("03-04 12:00")
    hale.send(Server.proposing.withdraw(1))
    expect standings() == "out_of_date ".repeat(5) + "not_taken_up declined"
    expect answer_as("hale", left, :decline) fails e and e.message == not_answered(:withdrawn)

    // The limit is for each motion.
    other = propose(hale, "Quiet hours")
    expect fox.send(Server.amendments.offer(other, 1, Content { title: "Cap", wording: "None." }))
      == 1
  })
}

test "a motion that was opened with no discussion can't be amended or revised" with scenarios {
  play_on_store_before_discussion(() => {
    bell = signed_in("bell")
    offering = Server.amendments.offer(propose(signed_in("hale"), "New"), 1, Content {
      title: "Cap",
      wording: "None.",
    })

    set_discussion_days(signed_in("admin"), 7)
    expect bell.send(offering) fails e and e.message == not_offered(:no_discussion)
    expect amend_to(bell, "None.") fails e and e.message == not_offered(:no_discussion)
    revising = Server.versions.revise(3, 1, Content { title: "Cap", wording: "None." })
    expect signed_in("hale").send(revising) fails e
      and e.message.ends_with(wording.Refusal.no_discussion.message)
  })
}

test "if an amendment is accepted as its version is revised, just one of them is saved"
    with scenarios {
  play_with_discussion(() => {
    id = amend_to(signed_in("fox"), exemption)
    revising = Server.versions.revise(1, 1, Content { title: "Booking cap", wording: six_hours })
    rivals = [
      signed_in("hale").new_call(Server.amendments.answer(1, id, :accept)),
      named_person_in("hal", "Hale").new_call(revising),
    ]

    simulate(only: [], () => {
      replies = tasks.map_index(2, at => rivals[at].send())
      expect replies.map(it => it.status()).sorted() == [200, 403]
      expect signed_in("fox").send(Server.versions.list(1)).size == 2
      if replies[0].status() == 200 {
        expect (wording_of(2), standings()) == (exemption, "accepted")
        expect replies[1].contains(wording.Refusal.superseded.message)
      } else {
        expect (wording_of(2), standings()) == (six_hours, "out_of_date")
      }
    })
  })
}

test "when a lab's people all offer amendments at once, it still gets only five" with scenarios {
  play_with_discussion(() => {
    for hours in 5..9 { _ = amend_to(signed_in("fox"), "{hours} hours.") }
    rivals = ["fay", "fern", "finn"].map(name => {
      offering = Server.amendments.offer(1, 1, Content { title: "Cap", wording: "{name}'s." })
      named_person_in(name, "Fox").new_call(offering)
    })

    simulate(only: [], () => {
      expect tasks.map_index(3, at => rivals[at].send().status()).sorted() == [200, 403, 403]
      expect standings() == "waiting waiting waiting waiting waiting"
    })
  })
}

// ## Through the page

test "an amendment is offered, pointed out to the proposing lab, accepted and credited"
    with scenarios, test_tabs {
  play_with_discussion(() => {
    wait_until("03-02 12:00")
    fox = signed_in("fox").open_tab("/motions/1")
    expect fox.is_visible("No amendment has been offered.")
    fox.click("Offer an amendment")
    expect (fox.value("Title"), fox.value("Wording")) == ("Booking cap", four_hours)
    fox.type("Wording", exemption)
    fox.click("Offer the amendment")
    expect fox.address() == "/motions/1" and fox.texts(css("#amendments .badge")) == ["Waiting"]
    _ = amend_to(signed_in("gray"), "At most five hours a day.")

    ames = signed_in("ames").open_tab("/")
    expect ames.count(css(".answer-due")) == 0
    ames.visit("/motions/1/amendments/1")
    expect ames.texts(css("ins")).join("").trim() == "Phantom scans are exempt."
    expect ames.count(css("del")) == 0 and ames.count(css("main button")) == 0

    for tab in [fox, ames] { tab.close() }
    wait_until("03-03 12:00")
    hale = signed_in("hale").open_tab("/")
    expect hale.texts(css(".answer-due small"))
      == ["2 amendments await your lab's answer. The wording locks at the end of Mar 7."]
    hale.click("Answer amendments to Booking cap")
    expect not hale.is_visible("Offer an amendment")
    hale.click("Amendment 1, to version 1")
    hale.click("Accept")
    hale.click("Accept it")
    credits = "Written by fox for Fox on March 2, 2027. Accepted by hale for Hale on March 3, 2027."
    expect hale.texts(css(".credits")) == [credits] and hale.count(css("main button")) == 0

    gray = signed_in("gray").open_tab("/motions/1")
    expect gray.texts(css(".current-version, .wording")) == ["Version 2", exemption]
    expect gray.texts(css(".versions small")).last() == credits
    expect gray.texts(css("#amendments .badge")) == ["Accepted", "Out of date"]

    // Gray's is still compared with the version that it was written against.
    gray.click("Amendment 2, to version 1")
    expect gray.texts(css("del")) == ["four"] and gray.texts(css("ins")) == ["five"]
    hale.visit("/")
    expect hale.count(css(".answer-due")) == 0
  })
}

test "an amendment that's declined or not taken up is no longer pointed out"
    with scenarios, test_tabs {
  play_with_discussion(() => {
    for name in ["gray", "cruz"] { _ = amend_to(signed_in(name), "As {name} likes it.") }
    tab = signed_in("hale").open_tab("/motions/1/amendments/1")
    tab.click("Decline")
    tab.click("Decline it")
    expect tab.texts(css(".credits"))
      == ["Written by gray for Gray on March 1, 2027. Declined by hale for Hale on March 1, 2027."]
    tab.visit("/")
    expect tab.has_text(css(".answer-due"), "1 amendment awaits your lab's answer.")

    // An open tab keeps following changes, and a scene takes days of that for a loop.
    tab.close()
    wait_until("03-07 23:59")
    home = signed_in("hale").open_tab("/")
    expect home.count(css(".answer-due")) == 1
    wait(minute + 5s)
    expect home.count(css(".answer-due")) == 0
    home.visit("/motions/1")
    expect home.texts(css("#amendments .badge")) == ["Declined", "Not taken up"]
  })
}

test "the writer of a revision or an amendment that loses to an acceptance still has their text"
    with scenarios, test_tabs {
  (name, link, button) = each(
    ("hale", "Revise", "Save the revision"),
    ("gray", "Offer an amendment", "Offer the amendment"),
  )

  play_with_discussion(() => {
    id = amend_to(signed_in("fox"), exemption)
    _ = named_person_in("hal", "Hale")
    tab = signed_in(name).open_tab("/motions/1")
    tab.click(link)
    tab.type("Wording", six_hours)
    tab.set_network(:late_request(1s))
    tab.click(button)
    answer_as("hal", id, :accept)
    wait(10s)
    expect tab.has_text(css(".form-error"), wording.Refusal.superseded.message)
    expect tab.value("Wording") == six_hours and tab.is_visible("Carry on from version 2")
    expect standings() == "accepted"
  })
}

test "a lab's last amendment is saved once and isn't said to have failed, if its reply is lost"
    with scenarios, test_tabs {
  play_with_discussion(() => {
    fox = signed_in("fox")
    for hours in 5..9 { _ = amend_to(fox, "{hours} hours.") }
    tab = fox.open_tab("/motions/1/amend?base=1")
    tab.type("Wording", exemption)
    tab.set_network(:lost_reply(2))
    tab.click("Offer the amendment")
    expect consistently(45s, () => tab.count(css(".alert, .form-error")) == 0)
    expect tab.count(css("#amendments li")) == 5 and not tab.is_visible("Offer an amendment")
  })
}
