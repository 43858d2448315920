import tasks
import test_tabs { BrowserTab, css, role }
import server/scenarios { becomes_true, consistently, wait }
import ./account { signed_in }
import ./helpers {
  click_too_late, first_motion, first_vote, lab_id_of, move_person, named_person_in, person_in,
  propose, publish_plan, set_time_zone, vote, voting_call, wait_until,
}
import ./main { play }
import ./motions { Tally }
import ./proposing
import ./scenes { manager_with_plan, play_with_motion }

test "a motion stays with March's labs in April, even under a new plan" with scenarios {
  play(() => {
    manager = manager_with_plan()
    for lab in ["Bell", "Cruz", "Diaz", "Eng"] { _ = person_in(lab) }
    wait_until("03-26 09:00")
    _ = propose(signed_in("cruz"), "Quiet hours")
    publish_plan(manager, "Cruz", 1, "Fox Gray", 1)
    wait_until("04-05 09:00")

    expect signed_in("cruz").send(first_vote("Cruz", :yes)) fails e
      and e.message.starts_with("Your vote wasn't cast. Your lab wasn't seated on the day")
    for name in ["bell", "diaz"] { vote(signed_in(name), 1, :yes) }
    expect first_motion().outcome is :open
    vote(signed_in("eng"), 1, :yes)
    expect first_motion().outcome is :passed
  })
}

test "voting runs to the end of the last day, and then an unopposed motion can lapse"
    with scenarios {
  play_with_motion(() => {
    (ames, bell, diaz) = (person_in("Ames"), person_in("Bell"), person_in("Diaz"))
    vote(ames, 1, :yes)
    wait_until("03-15 23:58")
    vote(bell, 1, :yes)
    wait_until("03-16 00:01")
    expect diaz.send(first_vote("Diaz", :yes)) fails e
      and e.message == "Your vote wasn't cast. Voting on this motion has closed."
    expect first_motion().outcome is :lapsed
  })
}

test "nobody votes for a lab that they aren't in, or for two labs" with scenarios {
  play_with_motion(() => {
    (admin, ames) = (signed_in("admin"), person_in("Ames"))
    expect admin.send(first_vote("Bell", :yes)) fails e and e.kind is :forbidden
    expect ames.send(first_vote("Bell", :yes)) fails e and e.code == "changed_elsewhere"

    vote(ames, 1, :yes)
    move_person(admin, "ames", from: "Ames", to: "Bell")
    expect ames.send(first_vote("Bell", :yes)) fails e and e.message.contains("for another lab")
    expect first_motion().tally == Tally { yes: 1, no: 0, abstain: 0, silent: 3, needed: 3 }
  })
}

test "nobody votes for a second lab once a colleague has replaced their vote for the first"
    with scenarios {
  play_with_motion(() => {
    ames = person_in("Ames")
    vote(ames, 1, :no)
    vote(named_person_in("amy", "Ames"), 1, :yes)
    move_person(signed_in("admin"), "ames", from: "Ames", to: "Bell")
    expect ames.send(first_vote("Bell", :no)) fails e and e.message.contains("for another lab")
  })
}

test "when everyone votes at once, each lab's vote counts once" with scenarios {
  play_with_motion(() => {
    voters = [("al", "Ames"), ("amy", "Ames"), ("abe", "Ames"), ("bo", "Bell"), ("di", "Diaz")].map(
      ((name, lab)) => (
        named_person_in(name, lab),
        first_vote(lab, :yes),
        first_vote(lab, :yes, :passes),
      )
    )
    simulate(only: [], () => {
      receipts = tasks.map_index(voters.size, i => {
        (voter, first_try, second_try) = voters[i]
        {
          receipt = voter.send(first_try)
          some(if receipt is :saved { receipt } else { voter.send(second_try) })
        } catch refusal {
          expect refusal.kind is :forbidden or refusal.code == "changed_elsewhere"
          none
        }
      })

      expect receipts.filter_map(it => it) == [Receipt.saved, :saved, :saved]
      expect first_motion().tally == Tally { yes: 3, no: 0, abstain: 0, silent: 1, needed: 3 }
    })
  })
}

test "a vote is saved once, even if the server crashes or its disk fails" with scenarios {
  play_with_motion(() => {
    (same_call, voting) =
      (person_in("Ames").with_header("idempotency-key", "k1"), first_vote("Ames", :no))
    _ = simulate(() => same_call.post_call(voting))
    expect same_call.send(voting) is :saved
    expect first_motion().tally == Tally { yes: 0, no: 1, abstain: 0, silent: 3, needed: 3 }
  })
}

// ## Through the page

fn vote_in(tab: BrowserTab, button: Str) {
  tab.click(button)
  tab.click("Cast the vote")
}

// Reads the drawing of the votes: a letter for each seat's block, and a bar for the line to cross.
fn tally_bar(tab: BrowserTab) -> Text {
  List
    .filled_by(tab.count(css(".tally > span")), at => {
      classes = tab.attribute(css(".tally > :nth-child({at + 1})"), "class") else ""
      marks = [("line", "|"), ("yes", "y"), ("no", "n"), ("abstain", "a"), ("silent", ".")]
      Text(marks.first_where(mark => classes.words().list().has(mark.0))?.1 else "?")
    })
    .join("")
}

test "labs vote, one changes its mind, and everyone sees the motion pass"
    with scenarios, test_tabs {
  play_with_motion(() => {
    onlooker = signed_in("hale").open_tab("/motions/1")
    expect onlooker.has_text(css(".alert"), "Your lab wasn't seated")
    expect not onlooker.is_visible("Vote yes")

    (ames, eng) =
      (person_in("Ames").open_tab("/motions/1"), person_in("Eng").open_tab("/motions/1"))
    vote(person_in("Bell"), 1, :yes)
    vote_in(ames, "Vote no")
    expect tally_bar(ames) == "y..|n" and ames.attribute("Vote no", "aria-pressed") == "true"
    vote_in(ames, "Vote yes")
    expect tally_bar(ames) == "yy.|."

    vote(person_in("Diaz"), 1, :yes)
    expect becomes_true(15s, () => onlooker.is_visible("Passed") and not ames.is_visible("Vote no"))
    expect ames.is_visible("It needed a yes from 3 of its 4 seats, and got 3.")
    wait(5s)
    vote_in(eng, "Abstain")
    expect eng.texts(css(".roll-call .choice")) == ["Yes", "Yes", "Yes", "Abstained"]
    expect eng.texts(css(".roll-call small"))
      == ["ames, Mar 1", "bell, Mar 1", "diaz, Mar 1", "eng, Mar 1"]
    expect tally_bar(eng) == "yyy|a" and eng.is_visible("Passed")
  })
}

// It's 10 PM on the last day in Chicago, and already March 16 for the browser, which is in UTC.
test "the roll call dates a vote by the facility's day, wherever it's read"
    with scenarios, test_tabs {
  play(() => {
    set_time_zone(manager_with_plan(), "America/Chicago")
    ames = person_in("Ames")
    number = propose(ames, "Quiet hours")
    wait_until("03-16 03:00")
    vote(ames, number, :yes)
    expect ames.open_tab("/motions/1").texts(css(".roll-call small")) == ["ames, Mar 15"]
  })
}

test "a tie is rejected, and then no vote can be changed" with scenarios, test_tabs {
  play_with_motion(() => {
    for lab in ["Ames", "Bell"] { vote(person_in(lab), 1, :yes) }
    for lab in ["Diaz", "Eng"] { vote(person_in(lab), 1, :no) }
    tab = signed_in("eng").open_tab("/motions/1")
    expect tab.is_visible("Rejected")
      and tally_bar(tab) == "yyn|n"
      and not tab.is_visible("Vote yes")

    seen = Seen.of(LabVote { lab_id: lab_id_of("Eng"), lab: "Eng", choice: :no })
    expect signed_in("eng").send(Server.voting.cast(1, seen, :yes, :can_be_changed)) fails e
      and e.message.starts_with("Your vote wasn't cast. This motion has been decided")
  })
}

test "someone whose screen is behind doesn't replace a colleague's vote" with scenarios, test_tabs {
  play_with_motion(() => {
    (al, tab) =
      (named_person_in("al", "Ames"), named_person_in("amy", "Ames").open_tab("/motions/1"))
    tab.set_network(:late_request(2s))
    vote_in(tab, "Vote no")
    vote(al, 1, :yes)
    expect becomes_true(
      10s,
      () => tab.screen().contains("Your lab's vote has changed since you saw it"),
    )
    expect first_motion().tally == Tally { yes: 1, no: 0, abstain: 0, silent: 3, needed: 3 }
  })
}

test "someone who is confirming as a colleague's vote comes in doesn't replace it"
    with scenarios, test_tabs {
  play_with_motion(() => {
    al = named_person_in("al", "Ames")
    tab = named_person_in("amy", "Ames").open_tab("/motions/1")
    tab.click("Vote no")
    vote(al, 1, :yes)
    wait(5s)
    tab.click("Cast the vote")
    expect first_motion().tally == Tally { yes: 1, no: 0, abstain: 0, silent: 3, needed: 3 }
    expect tab.screen().contains("That wasn't saved, because this has changed")
  })
}

fn warning_in(tab: BrowserTab) -> Text { tab.texts(css("dialog p")).join("") }

fn warning_for(tab: BrowserTab, button: Str) -> Text {
  tab.click(button)
  warning = warning_in(tab)
  tab.click("Cancel")
  warning
}

test "a vote that would decide the motion comes with a warning" with scenarios, test_tabs {
  play_with_motion(() => {
    vote(person_in("Ames"), 1, :yes)
    vote(person_in("Bell"), 1, :no)
    diaz = person_in("Diaz").open_tab("/motions/1")
    expect warning_for(diaz, "Vote yes").starts_with("Anyone in your lab can change")
    expect warning_for(diaz, "Abstain").starts_with("This vote rejects")

    vote_in(diaz, "Vote yes")
    expect warning_for(diaz, "Vote no").starts_with("This vote rejects")
    expect warning_for(signed_in("bell").open_tab("/motions/1"), "Abstain").starts_with("Anyone")
    expect warning_for(person_in("Eng").open_tab("/motions/1"), "Vote yes")
      .starts_with("This vote passes")
  })
}

test "a vote that becomes the deciding one while it's being confirmed gets a new warning"
    with scenarios, test_tabs {
  play_with_motion(() => {
    vote(person_in("Ames"), 1, :yes)
    (bell, diaz) = (person_in("Bell"), person_in("Diaz").open_tab("/motions/1"))
    diaz.click("Vote yes")
    vote(bell, 1, :yes)
    wait(5s)
    diaz.click("Cast the vote")
    expect first_motion().outcome is :open
    expect diaz.is_visible("This vote passes the motion, and can't be undone.")
    diaz.click("Cancel")
    expect first_motion().outcome is :open
  })
}

test "whatever other labs do meanwhile, a vote does what its last warning said"
    with scenarios, test_tabs {
  set_time_limit(3m)
  (earlier, meanwhile) = (each(Choice.yes, :no), each(Choice.yes, :no))
  (late_voter, button) = (each("Ames", "Bell"), each("Vote yes", "Vote no"))
  is_heard = each(true, false)
  play_with_motion(() => {
    _ = (person_in("Ames"), person_in("Bell"))
    vote(signed_in("ames"), 1, earlier)
    diaz = person_in("Diaz").open_tab("/motions/1")
    diaz.click(button)
    var warning = warning_in(diaz)
    if not is_heard {
      diaz.set_network(:late_request(1500ms))
      diaz.click("Cast the vote")
    }

    vote(signed_in(late_voter.lower_ascii()), 1, meanwhile)
    was = first_motion().outcome
    wait(5s)
    while diaz.is_visible("Cast the vote") {
      warning = warning_in(diaz)
      diaz.click("Cast the vote")
    }

    expect first_motion().tally.silent == if late_voter == "Ames" { 2 } else { 1 }
    expect warning.starts_with(match (was, first_motion().outcome) {
      (:open, :open) => "Anyone in your lab can change"
      (:open, :passed) => "This vote passes"
      (:open, _) => "This vote rejects"
      else => "This won't change the result"
    })
  })
}

// ## When the page is behind

fn says_not_cast(tab: BrowserTab) -> Bool { tab.screen().contains("Your vote wasn't cast") }

test "a vote isn't cast if one that the page hasn't heard of has made it the decider"
    with scenarios, test_tabs {
  play_with_motion(() => {
    (ames, diaz) = (person_in("Ames"), person_in("Diaz").open_tab("/motions/1"))
    diaz.click("Abstain")
    expect warning_in(diaz).starts_with("Anyone in your lab can change")
    click_too_late(diaz, "Cast the vote", () => vote(ames, 1, :no))
    expect first_motion().outcome is :open
    expect first_motion().tally == Tally { yes: 0, no: 1, abstain: 0, silent: 3, needed: 3 }
    expect diaz.has_text(css("dialog"), "Your vote wasn't cast, because another lab's vote changed")
    expect warning_in(diaz).starts_with("This vote rejects the motion")

    diaz.click("Cast the vote")
    expect first_motion().outcome is :rejected and not says_not_cast(diaz)
  })
}

test "a vote that's confirmed again is saved once, and isn't said to have failed if its reply is lost"
    with scenarios, test_tabs {
  play_with_motion(() => {
    vote(person_in("Ames"), 1, :yes)
    (bell, diaz) = (person_in("Bell"), person_in("Diaz").open_tab("/motions/1"))
    diaz.click("Vote yes")
    expect warning_in(diaz).starts_with("Anyone in your lab can change")
    click_too_late(diaz, "Cast the vote", () => vote(bell, 1, :yes))
    expect first_motion().tally.yes == 2
    expect says_not_cast(diaz) and warning_in(diaz).starts_with("This vote passes the motion")

    diaz.set_network(:lost_reply(1))
    diaz.click("Cast the vote")
    expect consistently(45s, () => not says_not_cast(diaz))
    expect first_motion().tally == Tally { yes: 3, no: 0, abstain: 0, silent: 1, needed: 3 }
    expect diaz.is_visible("Passed") and diaz.count(role(:alert)) == 0
  })
}

// Each tab's request is held, so neither has heard of the other's vote when it confirms.
fn confirm_together(first: BrowserTab, second: BrowserTab) {
  second.set_network(:late_request(1s))
  click_too_late(first, "Cast the vote", () => second.click("Cast the vote"))
}

test "of two votes that would each pass a motion, one does, and the other is asked again"
    with scenarios, test_tabs {
  play_with_motion(() => {
    for lab in ["Ames", "Bell"] { vote(person_in(lab), 1, :yes) }
    tabs = ["Diaz", "Eng"].map(lab => person_in(lab).open_tab("/motions/1"))
    for tab in tabs {
      tab.click("Vote yes")
      expect warning_in(tab).starts_with("This vote passes the motion")
    }

    confirm_together(tabs[0], tabs[1])
    expect first_motion().outcome is :passed and first_motion().tally.yes == 3
    [other] = tabs.filter(says_not_cast) else panic("exactly one should be asked again")
    expect warning_in(other).starts_with("This won't change the result")
    other.click("Cast the vote")
    expect first_motion().tally.yes == 4
  })
}

test "votes that leave each other's warnings true don't get in each other's way"
    with scenarios, test_tabs {
  play_with_motion(() => {
    tabs = ["Ames", "Diaz"].map(lab => person_in(lab).open_tab("/motions/1"))
    for tab in tabs { tab.click("Vote yes") }
    confirm_together(tabs[0], tabs[1])
    expect first_motion().outcome is :open and first_motion().tally.yes == 2
    expect not tabs.any(tab => says_not_cast(tab) or tab.is_visible("Cast the vote"))
  })
}

test "in whatever order votes arrive, just those whose warnings are still true are saved"
    with scenarios {
  (have_voted, saved_count): (List<Text>, Int) = each(([], 2), (["Ames", "Bell"], 1))
  play_with_motion(() => {
    for lab in have_voted { vote(person_in(lab), 1, :yes) }
    voters = ["Diaz", "Eng"].map(lab => person_in(lab))
    votes = voters.map(voter => voting_call(voter, 1, :yes))
    simulate(only: [], () => {
      receipts = tasks.map_index(2, at => voters[at].send(votes[at]))
      expect receipts.count(it => it is :saved) == saved_count
      expect receipts.count(it => it is :not_cast(:only_on_record)) == 2 - saved_count
      expect first_motion().tally.yes == have_voted.size + saved_count
    })
  })
}

// The page sends a slow request again after two seconds, and that copy is answered first.
test "a vote that wasn't cast stays that way, if a copy arrives when its warning is true again"
    with scenarios, test_tabs {
  play_with_motion(() => {
    (ames, diaz) = (person_in("Ames"), person_in("Diaz").open_tab("/motions/1"))
    diaz.click("Abstain")
    diaz.set_network(:late_request(20s))
    diaz.click("Cast the vote")
    vote(ames, 1, :no)
    expect becomes_true(10s, () => says_not_cast(diaz))
    diaz.click("Cancel")
    expect diaz.has_text(css(".ballot [role=status]"), "Your vote wasn't cast.")
    vote(ames, 1, :yes)
    wait(30s)
    expect first_motion().tally == Tally { yes: 1, no: 0, abstain: 0, silent: 3, needed: 3 }

    // The same vote under the same warning is a new request if it's confirmed afresh.
    vote_in(diaz, "Abstain")
    expect first_motion().tally.abstain == 1 and not says_not_cast(diaz)
  })
}

test "someone who is asked again doesn't replace a vote that a colleague has cast since"
    with scenarios, test_tabs {
  play_with_motion(() => {
    (ames, dee) = (person_in("Ames"), named_person_in("dee", "Diaz"))
    diaz = person_in("Diaz").open_tab("/motions/1")
    diaz.click("Abstain")
    vote(ames, 1, :no)
    wait(5s)
    diaz.set_network(:late_reply(1500ms))
    diaz.click("Cast the vote")
    wait(each(0s, 5s))
    vote(dee, 1, :yes)
    wait(5s)
    diaz.click("Cast the vote")
    expect first_motion().tally == Tally { yes: 1, no: 1, abstain: 0, silent: 2, needed: 3 }
  })
}

test "a voter is told that their vote wasn't cast if it's no longer allowed at all"
    with scenarios, test_tabs {
  is_withdrawn = each(false, true)
  play_with_motion(() => {
    vote(person_in("Ames"), 1, :yes)
    vote(person_in("Diaz"), 1, :no)
    (hale, bell, diaz) =
      (signed_in("hale"), person_in("Bell"), signed_in("diaz").open_tab("/motions/1"))
    diaz.click("Vote yes")
    click_too_late(diaz, "Cast the vote", () => if is_withdrawn {
      hale.send(Server.proposing.withdraw(1))
    } else {
      vote(bell, 1, :no)
    })

    reason = if is_withdrawn {
      "This motion has been withdrawn."
    } else {
      "This motion has been decided"
    }

    expect diaz.screen().contains("Your vote wasn't cast. {reason}")
    expect first_motion().tally.yes == 1
  })
}
