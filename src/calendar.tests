import test_tabs { css }
import server/scenarios
import ./account { signed_in }
import ./helpers { add_lab, person_in, publish_plan, rows_of, wait_until }
import ./main { play }
import ./scenes { manager_of_eight_labs, manager_with_plan }

test "the calendar shows a year of seats, and how each group shares them"
    with scenarios, test_tabs {
  play(() => {
    tab = manager_with_plan().open_tab("/calendar")
    expect tab.is_visible("Who holds the seats from March 2027 to February 2028")
    expect tab.texts(css(".heavy-users thead th")).join(" ")
      == "Lab Mar Apr May Jun Jul Aug Sep Oct Nov Dec Jan ’28 Feb Turns"
    expect tab.texts(css(".seat-table hgroup p")) == [
      "3 labs share 2 seats, so each sits 2 months in every 3.",
      "5 labs share 2 seats, so each sits 2 months in every 5.",
    ]
    expect rows_of(tab, "heavy")
      == ["Ames ##.##.##.##. 8", "Bell #.##.##.##.# 8", "Cruz .##.##.##.## 8"]
    expect rows_of(tab, "light") == [
      "Diaz #.#..#.#..#. 5",
      "Eng #..#.#..#.#. 5",
      "Fox .#.#..#.#..# 5",
      "Gray .#..#.#..#.# 5",
      "Hale ..#.#..#.#.. 4",
    ]
    expect not tab.is_visible("Earlier")
  })
}

test "a new plan leaves the months so far alone, and carries on each queue"
    with scenarios, test_tabs {
  play(() => {
    _ = manager_with_plan()
    wait_until("04-01 09:00")
    manager = signed_in("admin")
    publish_plan(manager, "Ames Bell Cruz Diaz", 3, "Eng Fox Gray Hale", 1)
    tab = manager.open_tab("/calendar")
    tab.click("Earlier")
    expect rows_of(tab, "heavy") == [
      "Ames ###.###.###. 9",
      "Bell #.###.###.## 9",
      "Cruz .###.###.### 9",
      "Diaz --.###.###.# 7",
    ]
    expect rows_of(tab, "light") == [
      "Diaz #.---------- 1",
      "Eng #..#...#...# 4",
      "Fox .#..#...#... 3",
      "Gray .#...#...#.. 3",
      "Hale ..#...#...#. 3",
    ]
    expect tab.is_visible("From May 2027: 4 labs share 1 seat, so each sits 1 month in every 4.")
  })
}

test "the calendar copes with no plan, and with months long past or far off"
    with scenarios, test_tabs {
  play(() => {
    manager = manager_of_eight_labs()
    tab = manager.open_tab("/calendar")
    expect tab.is_visible("There's no seat plan yet")
    publish_plan(manager, "Ames Bell", 1, "", 0)
    tab.visit("/calendar?from=1999-01")
    expect rows_of(tab, "heavy") == ["Ames #.#.#.#.#.#. 6", "Bell .#.#.#.#.#.# 6"]
    tab.visit("/calendar?from=9999-11")
    expect tab.texts(css("thead th")) == ["Lab", "Nov", "Dec", "Turns"]
  })
}

test "a member finds their own lab, and pages through the years" with scenarios, test_tabs {
  play(() => {
    _ = manager_with_plan()
    tab = person_in("Gray").open_tab("/calendar")
    expect tab.texts(css("tbody .mine")) == ["Gray"] and tab.count(css("td.this-month")) == 8
    tab.click("Later")
    expect tab.is_visible("Who holds the seats from March 2028 to February 2029")
    expect rows_of(tab, "light")[0] == "Hale #.#..#.#..#. 5"
      and tab.count(css("td.this-month")) == 0
    tab.click("This month")
    expect tab.is_visible("Who holds the seats from March 2027 to February 2028")
  })
}

test "a large group is shown whole" with scenarios, test_tabs {
  play(() => {
    (manager, names) = (signed_in("admin"), List.filled_by(60, number => "Lab{number}"))
    for name in names { _ = add_lab(manager, name) }
    publish_plan(manager, "", 0, names.join(" "), 7)
    expect manager.open_tab("/calendar").texts(css("tbody tr > :first-child")) == names
  })
}
