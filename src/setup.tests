import test_tabs { css }
import time
import server/scenarios { checkpoint, day, wait }
import ./account { signed_in }
import ./helpers {
  amend_to, change_of_settings, change_settings, exemption, mail_to, person_in, propose,
  set_time_zone, vote, wait_until,
}
import ./main { play }
import ./motions
import ./scenes { manager_with_plan, play_with_discussion, play_with_motion }

test "a manager changes the settings, and mistakes are explained" with scenarios, test_tabs {
  play(() => {
    admin = signed_in("admin")
    tab = admin.open_tab("/settings")
    tab.type("Days to vote", "0")
    tab.click("Save")
    expect tab.is_visible("Choose from 1 to 90 days.")

    tab.type("Days to vote", "7")
    expect tab.value("Days to discuss") == "0"
    for days in ["31", "-1"] {
      tab.type("Days to discuss", days)
      tab.click("Save")
      expect tab.is_visible("Choose from 0 to 30 days.")
    }

    tab.type("Days to discuss", "30")
    tab.type("Facility name", "Lakeside Imaging")
    tab.type("Time zone", "berlin")
    tab.click("Europe/Berlin")
    tab.click("Save")
    expect admin.send(Server.setup.settings()) == Settings {
      name: "Lakeside Imaging",
      time_zone: "Europe/Berlin",
      discussion_days: 30,
      voting_days: 7,
    }

    expect set_time_zone(admin, "Mars/Olympus") fails e
      and e.message == "Choose a time zone from the list."
  })
}

test "a direct call can't set a discussion period of 31 or -1" with scenarios {
  play(() => {
    admin = signed_in("admin")
    call = admin.new_call(change_of_settings(admin, settings => { settings.discussion_days = 7 }))
    for (days, status) in [(31, 400), (-1, 400), (30, 200)] {
      body = call.body.replace(`"discussion_days":7`, `"discussion_days":` + "{days}")
      expect admin.post(call.path, body).status() == status
    }
  })
}

// A scene starts at 09:00 UTC on March 1, when it's still February in Honolulu.
test "a change of time zone can't change the month" with scenarios {
  play(() => {
    admin = signed_in("admin")
    expect set_time_zone(admin, "Pacific/Honolulu") fails e
      and e.message.contains("a different month")
    wait(day)
    set_time_zone(admin, "Pacific/Honolulu")
  })
}

// The last day is March 15. Chicago's clocks go forward on the 14th, so it ends at 05:00 UTC.
test "voting closes at the facility's midnight, and a new period is only for new motions"
    with scenarios {
  play(() => {
    manager = manager_with_plan()
    set_time_zone(manager, "America/Chicago")
    ames = person_in("Ames")
    _ = propose(ames, "Two weeks")
    change_settings(manager, settings => { settings.voting_days = 3 })
    _ = propose(ames, "Three days")
    expect ames.send(Server.motions.list()).map(it => "{it.deadline.day}")
      == ["2027-03-04", "2027-03-15"]

    wait_until("03-16 04:58")
    expect ames.send(Server.motions.one(1)).summary.outcome is :open
    wait_until("03-16 05:01")
    expect ames.send(Server.motions.one(1)).summary.outcome is :lapsed
  })
}

// The motion was opened in UTC, so it closes at 00:00 UTC on March 16.
test "after a change of time zone, labs are told when voting really closes"
    with scenarios, test_tabs {
  (time_zone, on_page, in_mail) = each(
    ("America/Chicago", "7:00 PM on Mar 15", "19:00 on 2027-03-15"),
    ("Asia/Tokyo", "9:00 AM on Mar 16", "09:00 on 2027-03-16"),
    ("Europe/London", "the end of Mar 15", "the end of 2027-03-15"),
  )

  play_with_motion(() => {
    ames = person_in("Ames")
    set_time_zone(signed_in("admin"), time_zone)
    since = checkpoint()
    wait_until("03-14 09:00")
    expect mail_to("ames", since).last() == "Your lab has a vote on this, until {in_mail}."

    tab = ames.open_tab("/")
    expect tab.has_text(css(".vote-due"), "Voting closes at {on_page}.")
    tab.click("Vote on Quiet hours")
    expect tab.has_text(css(".verdict"), "Voting closes at {on_page}.")
  })
}

test "the open motions give the time of a deadline that isn't at the end of the day"
    with scenarios, test_tabs {
  play_with_motion(() => {
    vote(person_in("Ames"), 1, :no)
    set_time_zone(signed_in("admin"), "Europe/Berlin")
    wait_until("03-02 11:00")
    _ = propose(signed_in("ames"), "Longer slots")
    expect signed_in(each("ames", "hale", "admin")).open_tab("/").texts(css(".open-motions small"))
      == ["Hale · closes at 1:00 AM on Mar 16", "Ames · closes Mar 16"]
  })
}

test "of two motions that close on one day, the earlier is listed first" with scenarios, test_tabs {
  play(() => {
    manager = manager_with_plan()
    ames = person_in("Ames")
    for time_zone in ["America/Chicago", "UTC", "Europe/Berlin"] {
      set_time_zone(manager, time_zone)
      _ = propose(ames, time_zone)
    }

    set_time_zone(manager, "America/Chicago")
    tab = ames.open_tab("/")
    expect tab.texts(css(each(".open-motions a", ".vote-due strong")))
      == ["Europe/Berlin", "UTC", "America/Chicago"]
  })
}

// It's opened in UTC, so it locks as March 8 begins there, and closes as March 23 does.
test "no screen gives the day of a lock or a deadline without the time that it has"
    with scenarios, test_tabs {
  set_time_limit(3m)
  time_zone = each(
    "Pacific/Pago_Pago",
    "America/St_Johns",
    "Europe/London",
    "Europe/Berlin",
    "Asia/Kathmandu",
    "Pacific/Tarawa",
    "Pacific/Kiritimati",
  )

  clocks = tzdata.load(time_zone) else panic("that's a zone")
  play_with_discussion(() => {
    wait_until("03-03 12:00")
    set_time_zone(signed_in("admin"), time_zone)
    _ = amend_to(signed_in("fox"), exemption)
    var shown = ""
    for day_and_time in ["03-04 12:00", "03-12 12:00"] {
      wait_until(day_and_time)
      for reader in ["ames", "hale"] {
        tab = signed_in(reader).open_tab("/")
        for path in "/ /motions /motions/1 /motions/1/amendments/1 /motions/1/revise?base=1".words() {
          tab.visit(path)
          shown += tab.texts(css("main")).join(" ")
        }

        tab.close()
      }
    }

    for utc_day in ["08", "23"] {
      local = clocks.to_local(time.parse("2027-03-{utc_day}T00:00:00Z") else panic("that's a time"))
      (hours, minutes) = (local.time.hour, local.time.minute)
      if (hours, minutes) == (0, 0) {
        expect not shown.contains("AM on")
        continue
      }

      on_clock =
        "{(hours + 11) % 12 + 1}:{minutes.zero_pad(2)} {if hours < 12 { "AM" } else { "PM" }}"
      (date, in_full) = ("Mar {local.date.day}", "{on_clock} on Mar {local.date.day}")
      expect shown.contains(in_full) and not shown.replace(in_full, "").contains(date)
    }
  })
}
