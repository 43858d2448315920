import test_tabs
import server/scenarios {
  Checkpoint, checkpoint, day, hour, kill, minute, move_clock, set_peer, start, wait,
}
import ./account { joined, signed_in }
import ./helpers {
  amend_to, answer_as, change_settings, exemption, four_hours, lab_id_of, last_mail_to, mail_to,
  move_person, moving_of, named_person_in, person_in, propose, revise_to, six_hours, vote,
  wait_until, who_was_mailed,
}
import ./main { play }
import ./people { invited }
import ./proposing
import ./scenes {
  manager_with_plan, play_on_store_before_discussion, play_on_store_with_mail_due,
  play_with_discussion, play_with_people,
}

const vote_request = "Your lab has a vote on this, until the end of 2027-03-15."

test "a new motion is mailed to everyone else in a lab who wants mail" with scenarios, test_tabs {
  play(() => {
    _ = manager_with_plan()
    _ = (person_in("Ames"), person_in("Fox"), joined("mal"))
    (hale, tab) = (person_in("Hale"), person_in("Bell").open_tab("/account"))
    tab.click("Email me about motions")
    since = checkpoint()

    // A line break in a title mustn't get into the mail's headers.
    _ = propose(hale, "Quiet\r\nBcc: mal@example.com")
    wait(minute)
    expect mail_to("ames", since) == [vote_request]
    expect mail_to("fox", since)
      == ["Voting runs until the end of 2027-03-15, and every lab can comment."]
    for name in ["hale", "bell", "mal", "admin"] { expect mail_to(name, since).is_empty() }
  })
}

test "only a seated lab that hasn't voted is reminded, and only of an open motion" with scenarios {
  play(() => {
    _ = manager_with_plan()
    (ames, hale) = (person_in("Ames"), person_in("Hale"))
    _ = (named_person_in("amy", "Ames"), person_in("Bell"))
    vote(ames, propose(hale, "Quiet hours"), :yes)
    hale.send(Server.proposing.withdraw(propose(hale, "Never mind")))
    wait(minute)

    since = checkpoint()
    wait_until("03-13 09:00")
    expect mail_to("bell", since).is_empty()
    wait_until("03-17 09:00")
    expect mail_to("bell", since) == [vote_request]
    for name in ["ames", "amy", "hale"] { expect mail_to(name, since).is_empty() }
  })
}

// The subject and the text of the last mail that they've been sent.
fn last_letter_to(name: Str, since: Checkpoint) -> (Text, Text) {
  letter = last_mail_to(name, since)
  (letter.header("subject"), letter.body)
}

// The whole text of a mail about motion 1.
fn text_with(request: Str, body: Str = "As the title says.", path: Str = "/motions/1") -> Text {
  "{request}\nhttps://app.example{path}\n\n{body}\n\nTo stop these emails, go to https://app.example/account\n"
}

test "a new motion's mail and its reminder each link to it, and say where to stop them"
    with scenarios {
  play_with_people(() => {
    before_opening = checkpoint()
    _ = propose(signed_in("hale"), "Quiet hours")
    wait(minute)
    expect last_letter_to("ames", before_opening)
      == ("Please vote: Quiet hours", text_with(vote_request))
    expect last_letter_to("fox", before_opening)
      == (
        "New motion: Quiet hours",
        text_with("Voting runs until the end of 2027-03-15, and every lab can comment."),
      )

    since = checkpoint()
    vote(signed_in("ames"), 1, :yes)
    wait_until("03-13 23:59")
    expect since.outgoing_calls("MAIL").is_empty()
    wait_until("03-14 00:01")
    expect since.outgoing_calls("MAIL").size == 3 and who_was_mailed(since) == "bell diaz eng"
    for name in ["bell", "diaz", "eng"] {
      expect last_letter_to(name, since)
        == ("Reminder to vote: Quiet hours", text_with(vote_request))
    }
  })
}

test "mail that was queued before there was a discussion period still goes out" with scenarios {
  play_on_store_before_discussion(() => {
    ever = Checkpoint {}
    request = "Your lab has a vote on this, until the end of 2027-03-03."
    expect mail_to("bell", ever) == [request, request]
    expect mail_to("ames", ever) == [request]
    expect mail_to("hale", ever)
      == ["Voting runs until the end of 2027-03-03, and every lab can comment."]
  })
}

test "someone who is disabled can't be put back in a lab, and is mailed nothing" with scenarios {
  play(() => {
    (manager, ames) = (manager_with_plan(), some(lab_id_of("Ames")))
    (_, ann_id) = invited("ann", lab_id: ames)
    manager.send(Server.people.set_disabled(ann_id, true))
    placing = moving_of(manager, "ann", to: "Ames")
    refusal = manager.post_call(placing)

    since = checkpoint()
    _ = propose(person_in("Hale"), "Quiet hours")
    wait(minute)
    expect mail_to("ann", since).is_empty()
    expect refusal.contains("Enable their account")

    manager.send(Server.people.set_disabled(ann_id, false))
    expect manager.send(placing) == ames
  })
}

// The address may have been mistyped, and whoever has it can't sign in to turn the mail off.
test "someone who hasn't accepted their invitation is mailed nothing about motions" with scenarios {
  play(() => {
    manager = manager_with_plan()
    manager.send(Server.people.invite("Ann", "typo@example.com", lab_id_of("Ames"), :member))
    wait(day * 8)  // The invitation has now expired.

    since = checkpoint()
    _ = person_in("Bell")
    _ = propose(person_in("Hale"), "Quiet hours")
    wait_until("03-23 09:00")
    expect mail_to("typo", since).is_empty()
    expect mail_to("bell", since).count(line => line.starts_with("Your lab has a vote")) == 2
  })
}

// ## After a discussion

const timetable_request = "Every lab can comment, and the wording locks at the end of 2027-03-07. Voting starts as 2027-03-09 begins, and runs until the end of 2027-03-22."

test "the first mail says when voting starts, and the seated labs are asked to vote only then"
    with scenarios {
  play_with_discussion(() => {
    wait(minute)
    expect mail_to(each("ames", "fox"), Checkpoint {}).last() == timetable_request
    expect last_mail_to("ames", Checkpoint {}).header("subject") == "New motion: Booking cap"

    since = checkpoint()
    wait_until("03-08 23:59")
    expect who_was_mailed(since) == ""
    wait_until("03-09 00:01")
    expect who_was_mailed(since) == "ames bell diaz eng"
    request = "Your lab has a vote on this, until the end of 2027-03-22."
    expect mail_to("eng", since) == ["The wording is final. {request}"]
    expect last_mail_to("eng", since).header("subject") == "Voting has started: Booking cap"
    expect last_mail_to("eng", since).contains(four_hours)

    since_start = checkpoint()
    wait_until("03-20 23:59")
    expect who_was_mailed(since_start) == ""
    wait_until("03-21 00:01")
    expect who_was_mailed(since_start) == "ames bell diaz eng"
    expect mail_to("eng", since_start) == [request]
  })
}

test "the mails of a discussion, an amendment and the start of voting read in full as they should"
    with scenarios {
  play_with_discussion(() => {
    ever = Checkpoint {}
    _ = amend_to(signed_in("fox"), exemption, "Daily cap")
    wait(minute)
    expect last_letter_to("ames", ever)
      == ("New motion: Booking cap", text_with(timetable_request, four_hours))
    expect last_letter_to("hale", ever)
      == (
        "Amendment offered: Booking cap",
        text_with(
          "Fox has offered this amendment to your lab's motion. You can answer it until the end of 2027-03-07.",
          "Daily cap\n\n{exemption}",
          "/motions/1/amendments/1",
        ),
      )

    wait_until("03-09 00:01")
    request = "The wording is final. Your lab has a vote on this, until the end of 2027-03-22."
    expect last_letter_to("ames", ever)
      == ("Voting has started: Booking cap", text_with(request, four_hours))
  })
}

test "a mail about the start of voting that's held up goes by how things stand when it's sent"
    with scenarios {
  is_clock_set_back = each(false, true)
  play_with_discussion(() => {
    wait_until("03-08 23:59")
    since = checkpoint()
    set_peer("smtp", :down)
    wait_until("03-09 00:01")
    if is_clock_set_back { move_clock(-5h) } else { vote(signed_in("ames"), 1, :yes) }
    set_peer("smtp", :ok)
    wait(hour)
    (heading, request): (Str, Str) = if is_clock_set_back {
      ("New motion", timetable_request)
    } else {
      (
        "Voting has started",
        "The wording is final. Voting runs until the end of 2027-03-22, and every lab can comment.",
      )
    }

    expect who_was_mailed(since) == "ames bell diaz eng"
    expect last_letter_to("ames", since)
      == ("{heading}: Booking cap", text_with(request, four_hours))
  })
}

test "the start is mailed to the motion's own seats, even after an outage, unless it's withdrawn"
    with scenarios {
  play_with_discussion(() => {
    wait_until("03-30 12:00")
    hale = signed_in("hale")
    _ = propose(hale, "Quiet hours")
    hale.send(Server.proposing.withdraw(propose(hale, "Never mind")))
    signed_in("eng").send(Server.notices.set_wants_mail(false))
    wait(minute)

    since = checkpoint()
    kill()
    wait_until("04-07 12:00")
    start([])
    wait(minute)
    expect who_was_mailed(since) == "ames bell diaz"
  })
}

test "mail that an earlier release queued, or had due later, goes out on time" with scenarios {
  play_on_store_with_mail_due(() => {
    ever = Checkpoint {}
    expect who_was_mailed(ever) == "ames fox hale"
    expect last_mail_to("hale", ever).header("subject") == "Amendment offered: Booking cap"
    for (before, after, heading) in [
      ("03-08 23:59", "03-09 00:01", "Voting has started"),
      ("03-20 23:59", "03-21 00:01", "Reminder to vote"),
    ] {
      since = checkpoint()
      wait_until(before)
      expect who_was_mailed(since) == ""
      wait_until(after)
      expect who_was_mailed(since) == "ames"
      expect last_mail_to("ames", since).header("subject") == "{heading}: Booking cap"
    }
  })
}

test "a reminder goes only if it falls later than the start of voting" with scenarios {
  (voting_days, mails) = each((1, 1), (2, 1), (3, 2))
  play(() => {
    change_settings(manager_with_plan(), settings => {
      settings.discussion_days = 7
      settings.voting_days = voting_days
    })

    _ = propose(person_in("Ames"), "Quiet hours")

    since = checkpoint()
    wait_until("03-13 09:00")
    expect mail_to("ames", since).size == mails
  })
}

test "an amendment is mailed to the people of the proposing lab who want mail" with scenarios {
  play_with_discussion(() => {
    _ = named_person_in("hal", "Hale")
    named_person_in("hank", "Hale").send(Server.notices.set_wants_mail(false))
    wait(minute)
    since = checkpoint()
    _ = amend_to(signed_in("gray"), six_hours)
    wait(minute)
    _ = amend_to(signed_in("fox"), exemption, "Cap, with an exemption")
    wait(minute)

    expect who_was_mailed(since) == "hale hale" and mail_to("hank", since).is_empty()
    expect mail_to("hal", since) == ["Gray", "Fox"].map(lab => {
      "{lab} has offered this amendment to your lab's motion. You can answer it until the end of 2027-03-07."
    })

    letter = last_mail_to("hal", since)
    expect letter.header("subject") == "Amendment offered: Booking cap"
    for part in [
      "https://app.example/motions/1/amendments/2",
      "Cap, with an exemption",
      exemption,
    ] {
      expect letter.contains(part)
    }
  })
}

type Meanwhile = nothing_happens | declined | revised | withdrawn | reader_moved

test "an amendment's mail that's held up goes only if it still waits for the reader's lab"
    with scenarios {
  meanwhile = each(Meanwhile.all)
  play_with_discussion(() => {
    hale = signed_in("hale")
    wait(minute)
    since = checkpoint()
    set_peer("smtp", :down)
    id = amend_to(signed_in("fox"), exemption)
    wait(minute)
    match meanwhile {
      :nothing_happens => {}
      :declined => answer_as("hale", id, :decline)
      :revised => revise_to(hale, six_hours)
      :withdrawn => hale.send(Server.proposing.withdraw(1))
      :reader_moved => move_person(signed_in("admin"), "hale", from: "Hale", to: "Bell")
    }

    set_peer("smtp", :ok)
    wait(minute * 30)
    expect who_was_mailed(since) == if meanwhile is :nothing_happens { "hale" } else { "" }
  })
}
