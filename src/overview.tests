import test_tabs { css }
import server/scenarios
import ./labs { add_lab, person_in }
import ./main { play }
import ./plans { manager_with_plan }

test "the drawing and the list show each month's seats" with scenarios, test_tabs {
  play(() => {
    _ = manager_with_plan()
    tab = person_in("Hale").open_tab("/")
    expect tab.is_visible("4 seats, so a motion needs 3 to vote yes")
    expect tab.texts(css(".magnet .segment")).join(" ") == "Ames Bell Cruz Diaz Eng Fox Gray Hale"
    expect tab.texts(css(".magnet .own")) == ["Hale"] and not tab.is_visible("Previous month")

    for (month, seated) in [
      ("March", "Ames Bell Diaz Eng"),
      ("April", "Ames Cruz Fox Gray"),
      ("May", "Bell Cruz Diaz Hale"),
    ] {
      expect tab.is_visible("Seated in {month} 2027")
      expect tab.texts(css(".magnet .seated")).join(" ") == seated
      expect tab.texts(css(".board li")).join(" ") == seated
      expect tab.is_visible("Hale is next seated in May 2027.")
      tab.click("Next month")
    }

    tab.click("Today")
    expect tab.is_visible("Seated in March 2027")
  })
}

test "a lab is told when it sits again, or that it won't" with scenarios, test_tabs {
  play(() => {
    _ = add_lab(manager_with_plan(), "Ito")
    expect person_in("Eng").open_tab("/").is_visible("Eng is seated now, and again in June 2027.")
    expect person_in("Ito").open_tab("/").has_text(css(".own-lab"), "Ito has no seat planned.")
  })
}
