import tasks
import test_tabs { css }
import server/scenarios
import server/scenarios { move_clock }
import ./account { signed_in }
import ./calendar
import ./helpers { person_in, propose, publish_plan, rows_of, wait_until }
import ./main { play }
import ./people { invited }
import ./scenes { manager_of_eight_labs, manager_with_plan }
import ./schedule { month }

test "a plan that can't work is refused, with the reason" with scenarios {
  play(() => {
    manager = manager_of_eight_labs()
    expect publish_plan(manager, "Ames", 2, "Diaz Eng", 1) fails e
      and e.message == "The heavy users have 2 seats, but 1 lab to fill them."
    expect publish_plan(manager, "Ames", 1, "Diaz Eng", 0) fails e
      and e.message == "Give the light users at least one seat."
    expect publish_plan(manager, "Ames Bell", 1, "Diaz Eng Fox Gray", 2) fails e
      and e.message.starts_with("Heavy users have to be seated more often")
    publish_plan(manager, "Ames Bell", 1, "", 0)
    expect publish_plan(manager, "", 0, "", 0) fails e
      and e.message == "Put at least one lab in a group."
  })
}

test "after the first month a change waits, and can be canceled until it starts" with scenarios {
  play(() => {
    expect manager_with_plan().send(Server.plans.planning()).starts_at_once
    wait_until("04-01 09:00")
    manager = signed_in("admin")
    publish_plan(manager, "Ames", 1, "Diaz Eng", 1)
    waiting = manager.send(Server.plans.planning())
    expect waiting.starts == month("2027-05") and waiting.has_change_waiting
    manager.send(Server.plans.cancel_change(Seen.of(waiting.allocation)))
    expect manager.send(Server.plans.planning()).allocation.heavy_seats == 2

    publish_plan(manager, "Ames", 1, "Diaz Eng", 1)
    wait_until("05-01 09:00")
    expect signed_in("admin").send(Server.plans.cancel_change(Seen.of(waiting.allocation))) fails e
      and e.message.contains("already started")
  })
}

test "if the clock is set back into last month, a change is shown as waiting but can't be canceled"
    with scenarios {
  play(() => {
    _ = manager_with_plan()
    wait_until("04-01 09:00")
    publish_plan(signed_in("admin"), "Ames", 1, "Diaz Eng", 1)
    _ = propose(person_in("Hale"), "Quiet hours")
    move_clock(-12h)
    manager = signed_in("admin")
    shown = manager.send(Server.plans.planning())
    expect shown.starts == month("2027-04") and shown.has_change_waiting
    expect manager.send(Server.plans.cancel_change(Seen.of(shown.allocation))) fails e
      and e.message.starts_with("There's no change to cancel")
  })
}

test "a plan isn't published for a later month than the manager was shown" with scenarios {
  play(() => {
    shown = manager_with_plan().send(Server.plans.planning())
    wait_until("04-01 09:00")
    change = Edit.of(shown.allocation, Allocation { ..shown.allocation, light_seats: 1 })
    expect signed_in("admin").send(Server.plans.publish(Seen.of(shown.starts), change)) fails e
      and e.message.contains("a later month")
  })
}

test "a caller can't choose the labs' order, or seat one that doesn't exist" with scenarios {
  play(() => {
    manager = manager_with_plan()
    shown = manager.send(Server.plans.planning())
    var forged = copy shown.allocation
    forged.labs.reverse()
    forged.labs.push(Placement { lab_id: "no such lab", usage: :heavy })
    change = Edit.of(shown.allocation, forged)
    expect manager.send(Server.plans.publish(Seen.of(shown.starts), change)) == shown.allocation
  })
}

test "of two managers who publish at once, one is told to look again" with scenarios {
  play(() => {
    managers = [manager_with_plan(), invited("mo", :manager).0]
    shown = managers[0].send(Server.plans.planning())
    choices = [
      Allocation { ..shown.allocation, light_seats: 1 },
      Allocation { ..shown.allocation, heavy_seats: 3 },
    ]

    simulate(only: [], () => {
      replies = tasks.map_index(2, at => {
        change = Edit.of(shown.allocation, choices[at])
        managers[at].post_call(Server.plans.publish(Seen.of(shown.starts), change))
      })

      winner = replies.find_where(reply => reply.status() == 200) else panic("neither was saved")
      expect replies[1 - winner].contains("changed_elsewhere")
      expect managers[0].send(Server.plans.planning()).allocation == choices[winner]
    })
  })
}

// ## Through the page

test "a manager tries out a plan, sees what's wrong with it, and publishes"
    with scenarios, test_tabs {
  play(() => {
    manager = manager_of_eight_labs()
    tab = manager.open_tab("/plan")
    for lab in ["Ames", "Bell", "Cruz"] { tab.click("{lab}: Heavy") }
    for lab in ["Diaz", "Eng"] { tab.click("{lab}: Light") }
    tab.type("Seats for heavy users", "1")
    tab.type("Seats for light users", "1")
    expect tab.has_text(css(".seats [role=status]"), "Heavy users have to be seated more often")

    tab.type("Seats for heavy users", "2")
    expect tab.texts(css(".group p"))
      == ["3 labs, each seated 67% of the time", "2 labs, each seated 50% of the time"]
    expect tab.is_visible("With 3 seats in all, a motion needs 2 to vote yes.")
    expect rows_of(tab, "light") == ["Diaz #.#.#.#.#.#. 6", "Eng .#.#.#.#.#.# 6"]
    expect manager.send(Server.calendar.year(none)) is none

    tab.click("Publish now")
    expect tab.is_disabled("Publish now")
    tab.visit("/calendar")
    expect rows_of(tab, "light") == ["Diaz #.#.#.#.#.#. 6", "Eng .#.#.#.#.#.# 6"]
  })
}

test "a manager publishes a change for next month, and cancels it" with scenarios, test_tabs {
  play(() => {
    _ = manager_with_plan()
    wait_until("04-01 09:00")
    tab = signed_in("admin").open_tab("/plan")
    tab.click("Hale: No seat")
    tab.click("Undo my changes")
    expect tab.is_checked("Hale: Light")

    tab.click("Hale: No seat")
    expect tab.is_visible("With 4 seats in all, a motion needs 3 to vote yes.")
    tab.click("Publish for May")
    expect tab.is_visible("The plan below has been published, and starts on May 1.")
    tab.click("Cancel the change")
    tab.click("Cancel it")
    expect tab.is_checked("Hale: Light") and not tab.is_visible("Cancel the change")
  })
}
