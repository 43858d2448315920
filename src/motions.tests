import test_tabs { css, role }
import server/scenarios { becomes_true }
import ./account { signed_in }
import ./helpers {
  first_motion, first_vote, person_in, propose, set_discussion_days, set_time_zone, times_on, vote,
  wait_until,
}
import ./scenes { play_with_discussion, play_with_motion }
import ./voting

// It's April 1. Motion 1 has lapsed with one yes. Bell opened motion 2 on March 29.
fn play_in_april(scene: fn()) {
  play_with_motion(() => {
    vote(person_in("Ames"), 1, :yes)
    _ = person_in("Bell")
    wait_until("03-29 09:00")
    vote(signed_in("ames"), propose(signed_in("bell"), "Longer slots"), :abstain)
    wait_until("04-01 09:00")
    scene()
  })
}

test "the record lists each motion's lab, day, votes and result, and can be searched"
    with scenarios, test_tabs {
  play_in_april(() => {
    tab = signed_in("hale").open_tab("/motions")
    expect tab.texts(css("tbody strong")) == ["Longer slots", "Quiet hours"]
    expect tab.texts(css("tbody tr > :nth-child(2)")) == ["Bell", "Hale"]
    expect tab.texts(css("tbody tr > :nth-child(3)")) == ["Mar 29, 2027", "Mar 1, 2027"]
    expect tab.is_visible(role(:img, "0 yes, 0 no, 1 abstained, 3 not voted"))
    expect tab.texts(css("tbody .badge")) == ["Open", "Lapsed"]

    tab.visit("/motions?filter=outcome:lapsed")
    expect tab.texts(css("tbody strong")) == ["Quiet hours"]
    tab.visit("/motions?search=slots")
    expect tab.texts(css("tbody strong")) == ["Longer slots"]
  })
}

test "a motion from last month shows last month's seats, and they still vote"
    with scenarios, test_tabs {
  play_in_april(() => {
    tab = signed_in("bell").open_tab("/motions/2")
    expect tab.texts(css(".roll-call li > div > span")) == ["Ames", "Bell", "Diaz", "Eng"]
    expect tab.texts(css(".roll-call .mine")) == ["Bell"] and tab.is_visible("How does Bell vote?")
    expect tab.is_visible("These labs were seated in March 2027, when the motion opened.")
    expect not tab.is_visible("Propose again")
  })
}

test "a lapsed motion says why, and any lab may propose it again" with scenarios, test_tabs {
  play_in_april(() => {
    tab = signed_in("bell").open_tab("/motions/1")
    expect tab.is_visible("It needed a yes from 3 of its 4 seats, and had 1 when time ran out.")
    expect tab.is_visible("Propose again") and not tab.is_visible("Vote yes")
    expect not signed_in("admin").open_tab("/motions/1").is_visible("Propose again")
  })
}

// ## Discussion

test "nobody votes in a discussion, and a page that's left open offers the vote when it ends"
    with scenarios, test_tabs {
  play_with_discussion(() => {
    wait_until("03-08 23:59")
    ames = signed_in("ames")
    (tab, home) = (ames.open_tab("/motions/1"), ames.open_tab("/"))
    expect tab.texts(css(".standing .badge")) == ["In discussion"]
    expect times_on(tab) == "at the end of Mar 7, as Mar 9 begins, at the end of Mar 22"
    expect tab.texts(css(".verdict")) == ["It will need a yes from 3 of its 4 seats."]
    expect not tab.is_visible("Vote yes") and tab.count(css(".roll-call .choice")) == 0
    expect home.count(css(".vote-due")) == 0 and home.count(css(".open-motions li")) == 0
    expect home.texts(css(".discussed-motions small")) == ["Hale · voting starts as Mar 9 begins"]
    expect home.count(css(".results li")) == 0
    expect ames.send(first_vote("Ames", :yes)) fails e
      and e.message
        == "Your vote wasn't cast. This motion is still in discussion, so voting hasn't started."

    wait_until("03-09 00:00")
    expect becomes_true(3s, () => tab.is_visible("Vote yes") and home.count(css(".vote-due")) == 1)
    expect home.texts(css(".open-motions a")) == ["Booking cap"]
    expect home.count(css(".discussed-motions")) == 0
    home.close()
    tab.close()

    wait_until("03-22 23:59")
    expect first_motion().outcome is :open
    wait_until("03-23 00:00")
    expect first_motion().outcome is :lapsed
  })
}

test "the form gives a motion's times, and the record can be filtered to those in discussion"
    with scenarios, test_tabs {
  play_with_discussion(() => {
    wait_until("03-09 12:00")
    tab = signed_in("fox").open_tab("/propose")
    times = "at the end of Mar 15, as Mar 17 begins, at the end of Mar 30"
    expect times_on(tab) == times
    tab.type("Title", "Quiet hours")
    tab.type("Wording", "No scans after ten.")
    tab.click("Open for discussion")
    expect tab.address() == "/motions/2" and times_on(tab) == times

    tab.visit("/motions")
    expect tab.texts(css("tbody .badge")) == ["In discussion", "Open"]
    tab.click("Filter by Result")
    tab.click(css("label", showing: "In discussion"))
    expect tab.texts(css("tbody strong")) == ["Quiet hours"]
  })
}

test "a motion keeps the seats of the day it opened, though voting starts in the next month"
    with scenarios {
  play_with_discussion(() => {
    wait_until("03-30 12:00")
    hale = signed_in("hale")
    number = propose(hale, "Quiet hours")
    summary = hale.send(Server.motions.one(number)).summary
    expect summary.timetable is some(it) and "{it.start.day}" == "2027-04-07"
    expect "{summary.deadline.day}" == "2027-04-20"

    wait_until("04-07 00:00")
    for name in ["cruz", "fox"] {
      expect signed_in(name).send(Server.voting.offer(number)) is :no_vote(reason)
        and reason.starts_with("Your lab wasn't seated")
    }

    for name in ["bell", "diaz", "eng"] { vote(signed_in(name), number, :yes) }
    expect signed_in("hale").send(Server.motions.one(number)).summary.outcome is :passed
  })
}

// Chicago's clocks go forward on March 14.
test "a change of settings moves none of a motion's times" with scenarios, test_tabs {
  play_with_discussion(() => {
    admin = signed_in("admin")
    set_time_zone(admin, "America/Chicago")
    wait_until("03-07 18:00")
    hale = signed_in("hale")
    _ = propose(hale, "Quiet hours")
    in_chicago = hale.open_tab("/motions/2")
    expect times_on(in_chicago) == "at 11:00 PM on Mar 13, as Mar 15 begins, at the end of Mar 28"
    in_chicago.close()

    wait_until("03-08 12:00")
    set_time_zone(admin, "UTC")
    set_discussion_days(admin, 0)
    tab = hale.open_tab("/motions/2")
    expect tab.texts(css(".standing .badge")) == ["In discussion"]
    expect times_on(tab) == "at 5:00 AM on Mar 14, at 5:00 AM on Mar 15, at 5:00 AM on Mar 29"

    vote(signed_in("ames"), propose(hale, "Longer slots"), :yes)
    tab.visit("/motions/3")
    expect times_on(tab) == ""
    expect tab.has_text(css(".verdict"), "has 1 so far. Voting closes at the end of Mar 22.")
  })
}

test "a lab can withdraw its motion during the discussion" with scenarios, test_tabs {
  play_with_discussion(() => {
    tab = signed_in("hale").open_tab("/motions/1")
    tab.click("Withdraw")
    expect tab.has_text(css("dialog"), "It won't be voted on.")
    tab.click("Withdraw it")
    expect tab.texts(css(".verdict")) == ["hale withdrew it for Hale on March 1, 2027."]
    expect times_on(tab) == "" and tab.is_visible("Propose again")
  })
}
