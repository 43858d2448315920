import calls { Edit, ExportCall }
import tasks
import server/scenarios { TestClient, checkpoint, kill, minute, start, wait }
import ./account { signed_in }
import ./calendar
import ./labs { add_lab, lab_id_of }
import ./main { play }
import ./motions
import ./motions { play_with_discussion, wait_until }
import ./plans { manager_of_eight_labs, manager_with_plan, publish_plan }
import ./proposing { propose }
import ./schedule { month }

pub fn retire_lab(manager: TestClient, name: Str) { manager.send(retiring_of(name)) }

// The call that a manager would send, having read the confirmation now.
fn retiring_of(name: Str) -> ExportCall<()> {
  shown = signed_in("admin").send(Server.retiring.prospect(lab_id_of(name)))
  Server.retiring.retire(Seen.of(shown))
}

// Gives a group's seats from March to June as the calendar has them, with each month's labs by
// name.
fn seats_of(group: Str) -> Text {
  year = signed_in("admin").send(Server.calendar.year(month("2027-03"))) else return ""
  rows = year.groups.filter(it => it.group.name == group).flat_map(it => it.labs)
  List
    .filled_by(
      4,
      at => rows.filter(it => it.places[at] is :seated).map(it => it.name).sorted().join(" "),
    )
    .join(", ")
}

const usual_heavy = "Ames Bell, Ames Cruz, Bell Cruz, Ames Bell"
const usual_light = "Diaz Eng, Fox Gray, Diaz Hale, Eng Fox"
const light_without_fox = "Diaz Eng, Gray Hale, Diaz Eng, Gray Hale"

fn row_of(name: Str) -> labs.LabRow {
  rows = signed_in("admin").send(Server.labs.list())
  copy rows.first_where(it => it.details.name == name) else panic("no such lab")
}

fn seats_on(number: Int) -> Text {
  signed_in("admin").send(Server.motions.one(number)).seats.map(seat => seat.lab).join(" ")
}

fn cancel_change(manager: TestClient) {
  manager.send(
    Server.plans.cancel_change(Seen.of(manager.send(Server.plans.planning()).allocation))
  )
}

fn has_change_waiting() -> Bool {
  signed_in("admin").send(Server.plans.planning()).has_change_waiting
}

// ## Seats

test "the labs behind a retired one move up, and that lasts through a restart" with scenarios {
  play_with_discussion(() => {
    expect (seats_of("heavy"), seats_of("light")) == (usual_heavy, usual_light)
    wait_until("03-10 12:00")
    retire_lab(signed_in("admin"), "Fox")
    for is_restarted in [false, true] {
      if is_restarted {
        kill()
        start([])
      }

      expect (seats_of("heavy"), seats_of("light")) == (usual_heavy, light_without_fox)
      expect row_of("Fox").retired_on.map(day => "{day}") == "2027-03-10"
      expect row_of("Fox").next_turn is none
    }

    wait_until("04-01 00:00")
    expect seats_on(propose(signed_in("ames"), "Quiet hours")) == "Cruz Ames Gray Hale"
  })
}

test "a waiting change goes ahead without a retired lab, and canceling it doesn't bring that back"
    with scenarios {
  play_with_discussion(() => {
    manager = signed_in("admin")
    _ = add_lab(manager, "Ito")
    publish_plan(manager, "Ames Bell Cruz", 2, "Diaz Eng Fox Gray Hale Ito", 2)
    retire_lab(manager, "Fox")
    expect seats_of("light") == "Diaz Eng, Gray Hale, Diaz Eng, Gray Ito" and has_change_waiting()

    cancel_change(manager)
    expect seats_of("light") == light_without_fox and not has_change_waiting()
    expect row_of("Ito").next_turn is none and row_of("Fox").next_turn is none
  })
}

test "canceling a change that left a lab out doesn't seat it, if it has since been retired"
    with scenarios {
  play_with_discussion(() => {
    manager = signed_in("admin")
    publish_plan(manager, "Ames Bell Cruz", 2, "Diaz Eng Gray Hale", 1)
    retire_lab(manager, "Fox")
    cancel_change(manager)
    expect seats_of("light") == light_without_fox
  })
}

test "a retirement isn't a change to the plan that can be canceled" with scenarios {
  play_with_discussion(() => {
    retire_lab(signed_in("admin"), "Fox")
    expect not has_change_waiting()
    expect cancel_change(signed_in("admin")) fails e and e.message.starts_with("There's no change")
    expect seats_of("light") == light_without_fox
  })
}

test "a group may be left with a lab for each seat, and a lab in no group changes no seats"
    with scenarios {
  play_with_discussion(() => {
    manager = signed_in("admin")
    retire_lab(manager, "Cruz")
    heavy = "Ames Bell, Ames Bell, Ames Bell, Ames Bell"
    expect (seats_of("heavy"), seats_of("light")) == (heavy, usual_light)

    year = manager.send(Server.calendar.year(none))
    _ = add_lab(manager, "Ito")
    retire_lab(manager, "Ito")
    expect row_of("Ito").retired_on is not none
    expect manager.send(Server.calendar.year(none)) == year
  })
}

test "a seated lab that's retired keeps this month's seat, and no later one" with scenarios {
  play_with_discussion(() => {
    manager = signed_in("admin")
    expect manager.send(Server.retiring.prospect(lab_id_of("Fox"))).keeps_seat_in is none
    expect manager.send(Server.retiring.prospect(lab_id_of("Diaz"))).keeps_seat_in
      == month("2027-03")
    retire_lab(manager, "Diaz")
    expect seats_of("light") == "Diaz Eng, Fox Gray, Eng Hale, Fox Gray"
    expect seats_on(propose(signed_in("ames"), "Quiet hours")) == "Ames Bell Diaz Eng"
  })
}

test "while the facility is being set up, a retired lab loses its seat at once" with scenarios {
  play(() => {
    manager = manager_with_plan()
    expect manager.send(Server.retiring.prospect(lab_id_of("Diaz"))).keeps_seat_in is none
    retire_lab(manager, "Diaz")
    expect seats_of("light") == "Eng Fox, Gray Hale, Eng Fox, Gray Hale"
  })
}

test "a lab that's retired before there's a plan is left out of the first" with scenarios {
  play(() => {
    manager = manager_of_eight_labs()
    retire_lab(manager, "Fox")
    expect manager.send(Server.calendar.year(none)) is none
    publish_plan(manager, "Ames Bell Cruz", 2, "Diaz Eng Fox Gray Hale", 2)
    expect seats_of("light") == light_without_fox
  })
}

test "a lab isn't retired until the plan can do without it" with scenarios {
  (first, second, reason) = each(
    ("Cruz", "Bell", "The heavy users have 2 seats, but 1 lab to fill them."),
    ("Fox", "Gray", "Heavy users have to be seated more often than light users."),
  )

  play_with_discussion(() => {
    (manager, retiring) = (signed_in("admin"), retiring_of(second))
    retire_lab(manager, first)
    (rows, year) = (manager.send(Server.labs.list()), manager.send(Server.calendar.year(none)))
    expect retiring_of(second) fails e and e.message.contains(reason)
    expect manager.send(retiring) fails e
      and e.message.starts_with(
        "{second} can't be retired until the seat plan can do without it. {reason}"
      )
    expect manager.send(Server.labs.list()) == rows
    expect manager.send(Server.calendar.year(none)) == year

    publish_plan(manager, "Ames", 1, "Diaz Eng Hale", 1)
    manager.send(retiring)
    expect cancel_change(manager) fails e and e.message.contains(reason)
    expect seats_of("light") == "Diaz Eng, Hale, Diaz, Eng" and has_change_waiting()
  })
}

test "a lab isn't retired while the change that's waiting needs it" with scenarios {
  play_with_discussion(() => {
    manager = signed_in("admin")
    publish_plan(manager, "Ames Bell Cruz", 3, "Diaz Eng Fox Gray Hale", 2)
    expect retire_lab(manager, "Cruz") fails e and e.message.contains("3 seats, but 2 labs")
    cancel_change(manager)
    retire_lab(manager, "Cruz")
  })
}
