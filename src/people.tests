import json
import tasks
import test_tabs { css }
import server/scenarios { TestClient, anonymous, becomes_true, checkpoint, hour, wait }
import ./account { joined, mailed_code, signed_in }
import ./comments
import ./helpers { add_lab, lab_id_of, move_person, moving_of, named_person_in, propose, vote }
import ./labs
import ./main { play }
import ./motions
import ./reset
import ./roles { Role }
import ./scenes { play_with_motion, play_with_people }

// Returns someone who has accepted an invitation, and their account's id.
pub fn invited(name: Str, role: Role = :member, lab_id: Text? = none) -> (TestClient, Text) {
  (admin, login) = (signed_in("admin"), name.lower_ascii())
  accept_invitation(send_invitation(admin, name, role, lab_id))
  (signed_in(login), id_of(admin, login))
}

// Returns the code in their mail.
pub fn send_invitation(
  admin: TestClient,
  name: Str,
  role: Role = :member,
  lab_id: Text? = none,
) -> Text {
  since = checkpoint()
  admin.send(Server.people.invite(name, "{name.lower_ascii()}@example.com", lab_id, role))
  mailed_code(name, since)
}

pub fn accept_invitation(code: Str) {
  anonymous().send(Server.reset.set_password(code, "a-password"))
}

pub fn id_of(staff: TestClient, name: Str) -> Text {
  everyone = staff.send(Server.people.list())
  copy (everyone.first_where(it => it.email == "{name}@example.com") else panic("not listed")).id
}

test "an admin invites someone as a manager, demotes them, and disables them"
    with scenarios, test_tabs {
  play(() => {
    (office, since) = (signed_in("admin").open_tab("/"), checkpoint())
    office.click("People")
    office.click("Invite someone")
    office.type("Their name", "ann")
    office.type("Their email", "ann@example.com")
    office.type("Their role", "manager")
    office.click("Send invitation")
    accept_invitation(mailed_code("ann", since))

    ann = signed_in("ann")
    expect ann.send(Server.people.list()).size == 2
    office.click("More for ann@example.com")
    office.click("Make member")
    expect ann.send(Server.people.list()) fails e and e.kind is :forbidden
    office.click("More for ann@example.com")
    office.click("Disable account")
    expect ann.send(Server.people.list()) fails e and e.kind is :signed_out
  })
}

test "a manager can't give a role, or change their equals or an admin" with scenarios {
  play(() => {
    ((ann, _), _) = (invited("ann", :manager), invited("bo", :manager))
    inviting = Server.people.invite("cy", "cy@example.com", none, :manager)
    expect ann.send(inviting) fails e and e.kind is :forbidden
    for person in ann.send(Server.people.list()) {
      expect ann.send(Server.people.set_disabled(person.id, true)) fails e and e.kind is :forbidden
    }
  })
}

test "an admin can disable another, even the first, but not themselves" with scenarios {
  play(() => {
    ((ann, ann_id), first) = (invited("ann", :admin), signed_in("admin"))
    ann.send(Server.people.set_disabled(id_of(ann, "admin"), true))
    expect first.send(Server.people.list()) fails e and e.kind is :signed_out
    expect ann.send(Server.people.set_disabled(ann_id, true)) fails e and e.kind is :forbidden
  })
}

test "a newcomer waits until the manager puts them in a lab" with scenarios, test_tabs {
  play(() => {
    admin = signed_in("admin")
    _ = add_lab(admin, "Zhou")
    ames = add_lab(admin, "Ames")
    newcomer = joined("bo").open_tab("/")
    expect newcomer.is_visible("You're nearly in") and not newcomer.screen().contains("Ames")

    office = admin.open_tab("/people")
    expect office.texts(css("tbody .status")) == ["Needs a lab", "Active"]
    office.click("Choose a lab for bo@example.com")
    office.type("Their lab", ames)
    office.click("Save")
    expect office.texts(css("tbody .status")) == ["Active", "Active"]
    expect becomes_true(15s, () => newcomer.texts(css(".me small")) == ["Ames"])
  })
}

test "nobody puts themselves in a lab, and someone who is taken out sees nothing" with scenarios {
  play(() => {
    admin = signed_in("admin")
    for lab in ["Ames", "Zhou"] { _ = add_lab(admin, lab) }
    ann = named_person_in("ann", "Ames")
    expect ann.send(Server.labs.list()).map(lab => (lab.people, lab.is_mine))
      == [("ann", true), ("", false)]
    expect ann.send(moving_of(admin, "ann", from: "Ames", to: "Zhou")) fails e
      and e.kind is :forbidden

    move_person(admin, "ann", from: "Ames")
    expect ann.send(Server.labs.list()) fails e and e.kind is :forbidden
  })
}

test "someone who is disabled is no longer listed in their lab" with scenarios {
  play(() => {
    admin = signed_in("admin")
    (_, ann_id) = invited("ann", lab_id: add_lab(admin, "Ames"))
    admin.send(Server.people.set_disabled(ann_id, true))
    expect admin.send(Server.labs.list())[0].people == ""
  })
}

test "a second invitation replaces the first's details, and withdrawing it ends both links"
    with scenarios, test_tabs {
  play_with_people(() => {
    admin = signed_in("admin")
    first_code = send_invitation(admin, "Ivy", lab_id: lab_id_of("Ames"))
    wait(hour)
    since = checkpoint()
    admin.send(Server.people.invite("Ivy Ito", "ivy@example.com", lab_id_of("Bell"), :manager))
    second_code = mailed_code("ivy", since)

    tab = admin.open_tab("/people")
    ivys_row = `tbody tr:has([aria-label="More for ivy@example.com"])`
    expect tab.texts(css("{ivys_row} :is(strong, .link), {ivys_row} > :nth-child(3)"))
      == ["Ivy Ito", "Bell", "Manager"]
    tab.click("More for ivy@example.com")
    tab.click("Withdraw invitation")
    expect not tab.screen().contains("ivy@example.com")
    expect admin.send(Server.labs.list()).map(lab => lab.people).join(" ")
      == "ames bell cruz diaz eng fox gray hale"
    for code in [first_code, second_code] {
      expect accept_invitation(code) fails e and e.kind is :invalid
    }
  })
}

// ## Names

// Ann is in Ames, and has voted no on motion 1 and commented. The scene is given her and her id.
fn play_with_ann(scene: fn(TestClient, Text)) {
  play_with_motion(() => {
    (ann, ann_id) = invited("Ann", lab_id: lab_id_of("Ames"))
    vote(ann, 1, :no)
    ann.send(Server.comments.add(1, "I'm against it."))
    scene(ann, ann_id)
  })
}

// Reads the names beside her vote and her comment.
fn anns_signatures() -> List<Text> {
  tab = signed_in("hale").open_tab("/motions/1")
  tab.texts(css(".roll-call small")) + tab.texts(css(".byline strong"))
}

test "a member can't put her vote and her comment under a colleague's name"
    with scenarios, test_tabs {
  is_in_a_lab = each(true, false)
  play_with_ann((ann, ann_id) => {
    _ = named_person_in("Bob", "Ames")
    if not is_in_a_lab { move_person(signed_in("admin"), "ann", from: "Ames") }

    tab = ann.open_tab("/account")
    expect tab.texts(css("main strong")) == ["Ann"]
      and tab.has_text(css("main"), "A manager can change it.")
    expect tab.count(css("input:not([type=password]):not([type=checkbox])")) == 0

    old_call = ann.post("/_calls/account/rename", `{"name":{"was":"Ann","now":"Bob"}}`)
    expect old_call.status() == 400 and old_call.text_at("kind") == "out_of_date"
    expect ann.send(Server.people.rename(ann_id, Edit.of("Ann", "Bob"))) fails e
      and e.kind is :forbidden
    expect anns_signatures() == ["Ann, Mar 1", "Ann"]
  })
}

test "a manager renames someone, which shows on all that they've done" with scenarios, test_tabs {
  play_with_ann((ann, _) => {
    _ = propose(ann, "Longer slots")
    office = invited("mo", :manager).0.open_tab("/people")
    expect not office.is_visible("More for admin@example.com")
    office.click("More for ann@example.com")
    office.click("Rename")
    for unfit in [" ", "a".repeat(101)] {
      office.type("Name", unfit)
      office.click("Save")
      expect office.is_visible("Enter a name of up to 100 characters.")
    }

    office.type("Name", "Ann Reyes")
    office.click("Save")
    expect anns_signatures() == ["Ann Reyes, Mar 1", "Ann Reyes"]
    expect ann.send(Server.motions.one(2)).author == "Ann Reyes"
  })
}

test "a name may be a colleague's, or 100 characters, but not blank or longer" with scenarios {
  (name, is_fit) = each(
    ("hale", true),
    ("é".repeat(100), true),
    ("", false),
    (" ", false),
    ("é".repeat(101), false),
  )
  play_with_ann((ann, ann_id) => {
    body = json.fill(`{"id": ?, "name": {"was": "Ann", "now": ?}}`, ann_id, name)
    expect signed_in("admin").post("/_calls/people/rename", body).status()
      == if is_fit { 200 } else { 400 }
    expect ann.send(Server.account.me()).name == if is_fit { name } else { "Ann" }
  })
}

test "a manager or an admin renames themselves and those that they may disable, and nobody else"
    with scenarios {
  (own_role, other_role) = (each(Role.manager, :admin), each(Role.member, :manager, :admin))
  play(() => {
    ((mo, mo_id), (_, ann_id)) = (invited("mo", own_role), invited("ann", other_role))
    expect mo.send(Server.people.rename(mo_id, Edit.of("mo", "Mo Reyes"))) == "Mo Reyes"

    renaming = mo.post_call(Server.people.rename(ann_id, Edit.of("ann", "Ann Reyes")))
    disabling = mo.post_call(Server.people.set_disabled(ann_id, true))
    is_allowed = own_role is :admin or other_role is :member
    expect renaming.status() == disabling.status() == if is_allowed { 200 } else { 403 }
    listed = mo.send(Server.people.list())
      .first_where(it => it.id == ann_id)
      .map(it => (it.name, it.may_rename))
    expect listed == some((if is_allowed { "Ann Reyes" } else { "ann" }, is_allowed))
  })
}

test "if two managers rename someone at once, one of them is told of the other" with scenarios {
  play(() => {
    (ann, ann_id) = invited("ann")
    (managers, names) = ([signed_in("admin"), invited("mo", :manager).0], ["Ann Reyes", "Ann Ito"])
    simulate(only: [], () => {
      replies = tasks.map_index(
        2,
        at => managers[at].post_call(Server.people.rename(ann_id, Edit.of("ann", names[at]))),
      )
      winner = if replies[0].status() == 200 { 0 } else { 1 }
      expect replies[1 - winner].contains("changed_elsewhere")
      expect ann.send(Server.account.me()).name == names[winner]
    })
  })
}
