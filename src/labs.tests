import test_tabs { css }
import server/scenarios { TestClient, anonymous }
import ./account { joined, signed_in }
import ./main { play }
import ./people { invited }
import ./scenes { manager_with_plan }

// Returns the new lab's id.
pub fn add_lab(manager: TestClient, name: Str, research: Str = "") -> Text {
  manager.send(Server.labs.add(LabDetails { name, research }))
}

// Invites someone to the lab with this name. They're named after it, so Ames has "ames".
pub fn person_in(lab_name: Str) -> TestClient { named_person_in(lab_name.lower_ascii(), lab_name) }

pub fn named_person_in(name: Str, lab_name: Str) -> TestClient {
  invited(name, lab_id: lab_id_of(lab_name)).0
}

pub fn lab_id_of(name: Str) -> Text {
  all_labs = signed_in("admin").send(Server.labs.list())
  copy (all_labs.first_where(lab => lab.details.name == name) else panic("no such lab")).id
}

test "a manager adds labs one after another, and renames one" with scenarios, test_tabs {
  play(() => {
    tab = signed_in("admin").open_tab("/labs")
    expect tab.is_visible("No labs have been added yet.")
    tab.click("Add labs")
    for name in ["Zhou", " Ames "] {
      tab.type("Name", name)
      tab.click("Add lab")
    }

    tab.type("Name", "AMES")
    tab.click("Add lab")
    expect tab.is_visible("There's already a lab called AMES.")
    tab.click("Done")
    expect tab.texts(css("tbody strong")) == ["Ames", "Zhou"]

    tab.click("Edit Ames")
    tab.type("Name", "Zubiri")
    tab.click("Save")
    expect tab.texts(css("tbody strong")) == ["Zhou", "Zubiri"]
  })
}

test "a stranger can't see or add a lab" with scenarios {
  play(() => {
    _ = add_lab(signed_in("admin"), "Ames")
    stranger = joined("mal")
    expect anonymous().send(Server.labs.list()) fails e and e.kind is :signed_out
    expect stranger.send(Server.labs.list()) fails e and e.kind is :forbidden
    expect add_lab(stranger, "Mal's") fails e and e.kind is :forbidden
  })
}

test "a member sees each lab's group, next seat and people, and can't edit"
    with scenarios, test_tabs {
  play(() => {
    _ = add_lab(manager_with_plan(), "Ito")
    _ = named_person_in("zed", "Cruz")
    tab = person_in("Cruz").open_tab("/labs")
    expect tab.texts(css("tbody tr > :nth-child(3)")).join(", ")
      == "Seated now, Seated now, April 2027, Seated now, Seated now, April 2027, April 2027, May 2027, None planned"
    expect tab.texts(css("tbody tr > :nth-child(2)")).map(text => text.first_bytes(1)).join("")
      == "HHHLLLLLN"
    expect tab.texts(css("tbody .mine")) == ["Cruz"] and tab.is_visible("cruz, zed")
    expect not tab.is_visible("Add labs") and not tab.is_visible("Edit Cruz")
  })
}
