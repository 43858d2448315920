import test_tabs { css }
import server/scenarios { anonymous }
import ./account { joined, signed_in }
import ./helpers { add_lab, named_person_in, person_in }
import ./main { play }
import ./scenes { manager_with_plan }

test "a manager adds labs one after another, and renames one" with scenarios, test_tabs {
  play(() => {
    tab = signed_in("admin").open_tab("/labs")
    expect tab.is_visible("No labs have been added yet.")
    tab.click("Add labs")
    for name in ["Zhou", " Ames "] {
      tab.type("Name", name)
      tab.click("Add lab")
    }

    tab.type("Name", "AMES")
    tab.click("Add lab")
    expect tab.is_visible("There's already a lab called AMES.")
    tab.click("Done")
    expect tab.texts(css("tbody strong")) == ["Ames", "Zhou"]

    tab.click("Edit Ames")
    tab.type("Name", "Zubiri")
    tab.click("Save")
    expect tab.texts(css("tbody strong")) == ["Zhou", "Zubiri"]
  })
}

test "a stranger can't see or add a lab" with scenarios {
  play(() => {
    _ = add_lab(signed_in("admin"), "Ames")
    stranger = joined("mal")
    expect anonymous().send(Server.labs.list()) fails e and e.kind is :signed_out
    expect stranger.send(Server.labs.list()) fails e and e.kind is :forbidden
    expect add_lab(stranger, "Mal's") fails e and e.kind is :forbidden
  })
}

test "a member sees each lab's group, next seat and people, and can't edit"
    with scenarios, test_tabs {
  play(() => {
    _ = add_lab(manager_with_plan(), "Ito")
    _ = named_person_in("zed", "Cruz")
    tab = person_in("Cruz").open_tab("/labs")
    expect tab.texts(css("tbody tr > :nth-child(3)")).join(", ")
      == "Seated now, Seated now, April 2027, Seated now, Seated now, April 2027, April 2027, May 2027, None planned"
    expect tab.texts(css("tbody tr > :nth-child(2)")).map(text => text.first_bytes(1)).join("")
      == "HHHLLLLLN"
    expect tab.texts(css("tbody .mine")) == ["Cruz"] and tab.is_visible("cruz, zed")
    expect not tab.is_visible("Add labs") and not tab.is_visible("Edit Cruz")
  })
}
