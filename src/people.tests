import test_tabs { css }
import server/scenarios { TestClient, anonymous, becomes_true, checkpoint }
import ./account { joined, mailed_code, signed_in }
import ./comments
import ./labs { add_lab, lab_id_of, named_person_in }
import ./main { play }
import ./people
import ./reset
import ./roles { Role }
import ./voting { play_with_motion, vote }

// Returns someone whom the admin has invited, and their account's id.
pub fn invited(name: Str, role: Role = :member, lab_id: Text? = none) -> (TestClient, Text) {
  (admin, since) = (signed_in("admin"), checkpoint())
  login = name.lower_ascii()
  admin.send(Server.people.invite(name, "{login}@example.com", lab_id, role))
  anonymous().send(Server.reset.set_password(mailed_code(name, since), "a-password"))
  (signed_in(login), id_of(admin, login))
}

pub fn id_of(staff: TestClient, name: Str) -> Text {
  everyone = staff.send(Server.people.list())
  copy (everyone.first_where(it => it.email == "{name}@example.com") else panic("not listed")).id
}

test "an admin invites someone as a manager, demotes them, and disables them"
    with scenarios, test_tabs {
  play(() => {
    (office, since) = (signed_in("admin").open_tab("/"), checkpoint())
    office.click("People")
    office.click("Invite someone")
    office.type("Their name", "ann")
    office.type("Their email", "ann@example.com")
    office.type("Their role", "manager")
    office.click("Send invitation")
    anonymous().send(Server.reset.set_password(mailed_code("ann", since), "a-password"))

    ann = signed_in("ann")
    expect ann.send(Server.people.list()).size == 2
    office.click("More for ann@example.com")
    office.click("Make member")
    expect ann.send(Server.people.list()) fails e and e.kind is :forbidden
    office.click("More for ann@example.com")
    office.click("Disable account")
    expect ann.send(Server.people.list()) fails e and e.kind is :signed_out
  })
}

test "a manager can't give a role, or change their equals or an admin" with scenarios {
  play(() => {
    ((ann, _), _) = (invited("ann", :manager), invited("bo", :manager))
    inviting = Server.people.invite("cy", "cy@example.com", none, :manager)
    expect ann.send(inviting) fails e and e.kind is :forbidden
    for person in ann.send(Server.people.list()) {
      expect ann.send(Server.people.set_disabled(person.id, true)) fails e and e.kind is :forbidden
    }
  })
}

test "an admin can disable another, even the first, but not themselves" with scenarios {
  play(() => {
    ((ann, ann_id), first) = (invited("ann", :admin), signed_in("admin"))
    ann.send(Server.people.set_disabled(id_of(ann, "admin"), true))
    expect first.send(Server.people.list()) fails e and e.kind is :signed_out
    expect ann.send(Server.people.set_disabled(ann_id, true)) fails e and e.kind is :forbidden
  })
}

test "a newcomer waits until the manager puts them in a lab" with scenarios, test_tabs {
  play(() => {
    admin = signed_in("admin")
    _ = add_lab(admin, "Zhou")
    ames = add_lab(admin, "Ames")
    newcomer = joined("bo").open_tab("/")
    expect newcomer.is_visible("You're nearly in") and not newcomer.screen().contains("Ames")

    office = admin.open_tab("/people")
    expect office.texts(css("tbody .status")) == ["Needs a lab", "Active"]
    office.click("Choose a lab for bo@example.com")
    office.type("Their lab", ames)
    office.click("Save")
    expect office.texts(css("tbody .status")) == ["Active", "Active"]
    expect becomes_true(15s, () => newcomer.texts(css(".me small")) == ["Ames"])
  })
}

test "nobody puts themselves in a lab, and someone who is taken out sees nothing" with scenarios {
  play(() => {
    admin = signed_in("admin")
    (ames, zhou) = (add_lab(admin, "Ames"), add_lab(admin, "Zhou"))
    (ann, ann_id) = invited("ann", lab_id: ames)
    expect ann.send(Server.labs.list()).map(lab => (lab.people, lab.is_mine))
      == [("ann", true), ("", false)]
    expect ann.send(Server.people.set_lab(ann_id, Edit.of(some(ames), some(zhou)))) fails e
      and e.kind is :forbidden

    _ = admin.send(Server.people.set_lab(ann_id, Edit.of(some(ames), none)))
    expect ann.send(Server.labs.list()) fails e and e.kind is :forbidden
  })
}

test "someone who is disabled is no longer listed in their lab" with scenarios {
  play(() => {
    admin = signed_in("admin")
    (_, ann_id) = invited("ann", lab_id: add_lab(admin, "Ames"))
    admin.send(Server.people.set_disabled(ann_id, true))
    expect admin.send(Server.labs.list())[0].people == ""
  })
}

// ## Names

// Ann is in Ames, and has voted no on motion 1 and commented. The scene is given her and her id.
fn play_with_ann(scene: fn(TestClient, Text)) {
  play_with_motion(() => {
    (ann, ann_id) = invited("Ann", lab_id: lab_id_of("Ames"))
    vote(ann, 1, :no)
    ann.send(Server.comments.add(1, "I'm against it."))
    scene(ann, ann_id)
  })
}

// Reads the names beside her vote and her comment.
fn anns_signatures() -> List<Text> {
  tab = signed_in("hale").open_tab("/motions/1")
  tab.texts(css(".roll-call small")) + tab.texts(css(".byline strong"))
}

test "a member can't put her vote and her comment under a colleague's name"
    with scenarios, test_tabs {
  play_with_ann((ann, _) => {
    _ = named_person_in("Bob", "Ames")
    _ = ann.post("/_calls/account/rename", `{"name":{"was":"Ann","now":"Bob"}}`)
    expect anns_signatures() == ["Ann, Mar 1", "Ann"]
  })
}
