import test_tabs { BrowserTab, css }
import server/scenarios { becomes_true, day, hour, kill, start, wait }
import ./account { joined, signed_in }
import ./helpers {
  add_lab, lab_id_of, person_in, propose, publish_plan, set_discussion_days, set_time_zone, vote,
  wait_until,
}
import ./main { play }
import ./motion { Choice }
import ./people { accept_invitation, id_of, send_invitation }
import ./proposing
import ./scenes { manager_with_plan, play_with_discussion, play_with_motion }

test "the drawing and the list show each month's seats" with scenarios, test_tabs {
  play(() => {
    _ = manager_with_plan()
    tab = person_in("Hale").open_tab("/")
    expect tab.is_visible("4 seats, so a motion needs 3 to vote yes")
    expect tab.texts(css(".magnet .segment")).join(" ") == "Ames Bell Cruz Diaz Eng Fox Gray Hale"
    expect tab.texts(css(".magnet .own")) == ["Hale"] and not tab.is_visible("Previous month")

    for (month, seated) in [
      ("March", "Ames Bell Diaz Eng"),
      ("April", "Ames Cruz Fox Gray"),
      ("May", "Bell Cruz Diaz Hale"),
    ] {
      expect tab.is_visible("Seated in {month} 2027")
      expect tab.texts(css(".magnet .seated")).join(" ") == seated
      expect tab.texts(css(".board li")).join(" ") == seated
      expect tab.is_visible("Hale is next seated in May 2027.")
      tab.click("Next month")
    }

    tab.click("Today")
    expect tab.is_visible("Seated in March 2027")
  })
}

test "a lab is told when it sits again, or that it won't" with scenarios, test_tabs {
  play(() => {
    _ = add_lab(manager_with_plan(), "Ito")
    expect person_in("Eng").open_tab("/").is_visible("Eng is seated now, and again in June 2027.")
    expect person_in("Ito").open_tab("/").has_text(css(".own-lab"), "Ito has no seat planned.")
  })
}

test "a seated lab is shown just the open motions that it hasn't voted on"
    with scenarios, test_tabs {
  play_with_motion(() => {
    (ames, bell, diaz) = (person_in("Ames"), person_in("Bell"), person_in("Diaz"))
    wait(day)
    vote(ames, propose(bell, "Already voted"), :abstain)
    decided = propose(bell, "Already decided")
    for voter in [copy bell, diaz] { vote(voter, decided, :no) }
    _ = propose(bell, "Closes later")

    tab = ames.open_tab("/")
    expect tab.texts(css(".vote-due strong")) == ["Quiet hours", "Closes later"]
    expect tab.texts(css(".open-motions li a")) == ["Quiet hours", "Already voted", "Closes later"]
    expect tab.texts(css(".open-motions li small"))
      == ["Hale · closes Mar 15", "Bell · closes Mar 16", "Bell · closes Mar 16"]
    expect tab.texts(css(".results li small")) == ["Bell · 0 yes, 2 no, 2 not voted"]
    expect signed_in("hale").open_tab("/").count(css(".vote-due")) == 0
  })
}

test "a manager is led through setting up" with scenarios, test_tabs {
  play(() => {
    manager = signed_in("admin")
    expect manager.open_tab("/").texts(css(".tasks a"))
      == ["Open settings", "Add labs", "Plan seats"]

    for name in ["Ames", "Bell", "Cruz", "Diaz"] { _ = add_lab(manager, name) }
    publish_plan(manager, "Ames Bell Cruz", 1, "", 0)
    _ = (person_in("Ames"), joined("bo"))
    expect manager.open_tab("/").texts(css(".tasks span")) == [
      "There's nobody to vote for 2 labs in the rotation.",
      "1 person is waiting to be put in a lab.",
    ]
  })
}

fn tasks_on(tab: BrowserTab) -> List<Text> { tab.texts(css(".tasks span")) }

test "a manager is told of a lab whose people haven't accepted, until one does"
    with scenarios, test_tabs {
  play(() => {
    _ = add_lab(manager_with_plan(), "Ito")
    for lab in "Bell Cruz Diaz Eng Fox Gray Hale".words() { _ = person_in(lab) }
    admin = signed_in("admin")
    first_code = send_invitation(admin, "ann", lab_id: lab_id_of("Ames"))
    _ = (
      send_invitation(admin, "bo", lab_id: lab_id_of("Bell")),
      send_invitation(admin, "ivy", lab_id: lab_id_of("Ito")),
    )
    warning = "Nobody can vote for this lab until someone in it accepts their invitation: Ames. A link lasts a week, and inviting them again sends a new one."
    tab = signed_in("admin").open_tab("/")
    expect tasks_on(tab) == [warning]
    tab.close()

    wait(day * 8)  // The invitation has now expired.
    expect accept_invitation(first_code) fails _
    later = signed_in("admin").open_tab("/")
    expect tasks_on(later) == [warning] and tasks_on(signed_in("bell").open_tab("/")).is_empty()
    accept_invitation(send_invitation(admin, "ann", lab_id: lab_id_of("Ames")))
    expect becomes_true(10s, () => tasks_on(later).is_empty())
  })
}

type Account = invited | accepted | disabled | uninvited
type Accounts = List<Account> where it.size <= 2

// Ames is seated, Cruz is waiting for its turn, and Ito is in no group. The rest have nobody.
test "each lab in the rotation that nobody can sign in for is named or counted, and no other" (
  in_ames: Accounts,
  in_cruz: Accounts,
  in_ito: Accounts,
) with scenarios, test_tabs {
  play(() => {
    manager = manager_with_plan()
    _ = add_lab(manager, "Ito")
    var named = List<Text>(), counted = 6
    for (lab, accounts) in [("Ames", in_ames), ("Cruz", in_cruz), ("Ito", in_ito)] {
      for at, account in accounts {
        name = "{lab.lower_ascii()}{at}"
        code = send_invitation(manager, name, lab_id: lab_id_of(lab))
        if account is :accepted | :disabled { accept_invitation(code) }
        if account is :disabled {
          manager.send(Server.people.set_disabled(id_of(manager, name), true))
        }

        if account is :uninvited { manager.send(Server.people.withdraw(id_of(manager, name))) }
      }

      if lab == "Ito" or accounts.has(:accepted) { continue }
      if accounts.has(:invited) { named.push(lab) } else { counted += 1 }
    }

    said = tasks_on(manager.open_tab("/")).join(" ")
    expect said.contains("There's nobody to vote for {counted} labs in the rotation.")
    for lab in "Ames Bell Cruz Ito".words() { expect said.contains(lab) == named.has(lab) }
  })
}

test "a screen that's left open moves on at midnight" with scenarios, test_tabs {
  play(() => {
    _ = manager_with_plan()
    wait_until("03-31 23:57")
    tab = signed_in("admin").open_tab("/")
    expect tab.is_visible("Seated in March 2027")
    wait_until("04-01 00:01")
    expect tab.is_visible("Seated in April 2027")
  })
}

test "the motions in discussion are listed by when voting starts, in any zone"
    with scenarios, test_tabs {
  play_with_discussion(() => {
    (manager, hale) = (signed_in("admin"), signed_in("hale"))
    set_discussion_days(manager, 2)
    for title in ["Second", "Third"] { _ = propose(hale, title) }
    for (time_zone, sooner, later) in [
      ("UTC", "as Mar 4 begins", "as Mar 9 begins"),
      ("Europe/Berlin", "at 1:00 AM on Mar 4", "at 1:00 AM on Mar 9"),
    ] {
      set_time_zone(manager, time_zone)
      tab = hale.open_tab("/")
      expect tab.texts(css(".discussed-motions a")) == ["Second", "Third", "Booking cap"]
      expect tab.texts(css(".discussed-motions small"))
        == [sooner, sooner, later].map(start => "Hale · voting starts {start}")
    }
  })
}

// ## Recent results

fn recent_results() -> Text {
  tab = signed_in("admin").open_tab("/")
  titles = tab.texts(css(".results li a")).join(" ")
  tab.close()
  titles
}

test "the recent results are the five motions that ended last" with scenarios, test_tabs {
  play(() => {
    _ = manager_with_plan()
    for lab in "Ames Bell Diaz Eng Hale".words() { _ = person_in(lab) }
    for number in 1..=8 { _ = propose(signed_in("hale"), "{number}") }
    for number in [6, 5, 4, 3, 2, 1] {
      if number == 1 { wait_until("03-11 12:00") } else { wait(hour) }
      for name in ["ames", "bell", "diaz"] { vote(signed_in(name), number, :yes) }
    }

    expect recent_results() == "1 2 3 4 5"
    wait_until("03-12 12:00")
    vote(signed_in("eng"), 6, each(:yes, :no))
    expect recent_results() == "1 2 3 4 5"
    wait_until("03-13 12:00")
    signed_in("hale").send(Server.proposing.withdraw(8))
    expect recent_results() == "8 1 2 3 4"
    wait_until("03-16 12:00")
    expect recent_results() == "7 8 1 2 3"
    kill()
    start([])
    expect recent_results() == "7 8 1 2 3"
    expect signed_in("admin").open_tab("/motions").texts(css("tbody strong")).join(" ")
      == "8 7 6 5 4 3 2 1"
  })
}

test "a rejection ends at its deciding vote, and the higher number is first on a tie"
    with scenarios, test_tabs {
  play(() => {
    _ = manager_with_plan()
    (ames, bell, diaz) = (person_in("Ames"), person_in("Bell"), person_in("Diaz"))
    for number in 1..=5 { _ = propose(ames, "{number}") }
    for (voter, number, choice) in [
      (bell, 2, Choice.yes),
      (ames, 2, Choice.no),
      (ames, 1, Choice.no),
      (bell, 1, Choice.abstain),
      (bell, 2, Choice.no),
      (diaz, 1, Choice.no),
    ] {
      wait(hour)
      vote(voter, number, choice)
    }

    expect recent_results() == "2 1"
    wait_until("03-16 12:00")
    expect recent_results() == "5 4 3 2 1"
  })
}
