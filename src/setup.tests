import test_tabs
import server/scenarios { TestClient, day, wait }
import ./account { signed_in }
import ./main { play }

pub fn set_time_zone(manager: TestClient, time_zone: Str) {
  saved = manager.send(Server.setup.settings())
  _ = manager.send(Server.setup.save(Edit.of(saved, Settings { ..saved, time_zone })))
}

test "a manager changes the settings, and mistakes are explained" with scenarios, test_tabs {
  play(() => {
    admin = signed_in("admin")
    tab = admin.open_tab("/settings")
    tab.type("Days to vote", "0")
    tab.click("Save")
    expect tab.is_visible("Choose from 1 to 90 days.")

    tab.type("Days to vote", "7")
    tab.type("Facility name", "Lakeside Imaging")
    tab.type("Time zone", "berlin")
    tab.click("Europe/Berlin")
    tab.click("Save")
    expect admin.send(Server.setup.settings())
      == Settings { name: "Lakeside Imaging", time_zone: "Europe/Berlin", voting_days: 7 }
    expect set_time_zone(admin, "Mars/Olympus") fails e
      and e.message == "Choose a time zone from the list."
  })
}

// A scene starts at 09:00 UTC on March 1, when it's still February in Honolulu.
test "a change of time zone can't change the month" with scenarios {
  play(() => {
    admin = signed_in("admin")
    expect set_time_zone(admin, "Pacific/Honolulu") fails e
      and e.message.contains("a different month")
    wait(day)
    set_time_zone(admin, "Pacific/Honolulu")
  })
}
