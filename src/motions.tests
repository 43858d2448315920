import test_tabs { css, role }
import server/scenarios { day, wait }
import ./account { signed_in }
import ./labs { person_in }
import ./proposing { propose }
import ./voting { play_with_motion, vote }

// It's April 1. Motion 1 has lapsed with one yes. Bell opened motion 2 on March 29.
fn play_in_april(scene: fn()) {
  play_with_motion(() => {
    vote(person_in("Ames"), 1, :yes)
    _ = person_in("Bell")
    wait(day * 28)
    vote(signed_in("ames"), propose(signed_in("bell"), "Longer slots"), :abstain)
    wait(day * 3)
    scene()
  })
}

test "the record lists each motion's lab, day, votes and result, and can be searched"
    with scenarios, test_tabs {
  play_in_april(() => {
    tab = signed_in("hale").open_tab("/motions")
    expect tab.texts(css("tbody strong")) == ["Longer slots", "Quiet hours"]
    expect tab.texts(css("tbody tr > :nth-child(2)")) == ["Bell", "Hale"]
    expect tab.texts(css("tbody tr > :nth-child(3)")) == ["Mar 29, 2027", "Mar 1, 2027"]
    expect tab.is_visible(role(:img, "0 yes, 0 no, 1 abstained, 3 not voted"))
    expect tab.texts(css("tbody .badge")) == ["Open", "Lapsed"]

    tab.visit("/motions?filter=outcome:lapsed")
    expect tab.texts(css("tbody strong")) == ["Quiet hours"]
    tab.visit("/motions?search=slots")
    expect tab.texts(css("tbody strong")) == ["Longer slots"]
  })
}

test "a motion from last month shows last month's seats, and they still vote"
    with scenarios, test_tabs {
  play_in_april(() => {
    tab = signed_in("bell").open_tab("/motions/2")
    expect tab.texts(css(".roll-call li > div > span")) == ["Ames", "Bell", "Diaz", "Eng"]
    expect tab.texts(css(".roll-call .mine")) == ["Bell"] and tab.is_visible("How does Bell vote?")
    expect tab.is_visible("These labs were seated in March 2027, when the motion opened.")
    expect not tab.is_visible("Propose again")
  })
}

test "a lapsed motion says why, and any lab may propose it again" with scenarios, test_tabs {
  play_in_april(() => {
    tab = signed_in("bell").open_tab("/motions/1")
    expect tab.is_visible("It needed a yes from 3 of its 4 seats, and had 1 when time ran out.")
    expect tab.is_visible("Propose again") and not tab.is_visible("Vote yes")
    expect not signed_in("admin").open_tab("/motions/1").is_visible("Propose again")
  })
}
