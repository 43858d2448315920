// What's left for a manager to do, which on a new server is how to set it up.
import icons { Icon }
import ../../src/labs { LabRow }
import ../../src/people { Person }

pub view ManagerTasks(time_zone: Str, has_plan: Bool) {
  live all_labs = Server.labs.list()
  live everyone = Server.people.list()

  labs = (@all_labs else return).filter(lab => lab.retired_on is none)
  waiting = @everyone?.count(person => person.standing is :waiting) else 0
  rotating = labs.filter(lab => lab.next_turn is not none)
  unstaffed = rotating.count(lab => lab.people.is_empty())
  only_invited = names_of_only_invited(rotating, @everyone else [])

  <ul class="tasks" aria-label="For the manager">
    if not has_plan and time_zone == "UTC" {
      <Task href="/settings" label="Open settings">
        "Name the facility, and set its time zone."
      </Task>
    }
    if labs.is_empty() {
      <Task href="/labs" label="Add labs">"Add the labs that share the scanner."</Task>
    }
    if not has_plan {
      <Task href="/plan" label="Plan seats">
        "Put the labs in groups, and give each group its seats."
      </Task>
    }
    if unstaffed > 0 {
      <Task href="/people" label="Invite people">
        "There's nobody to vote for {unstaffed.with_noun("lab", "labs")} in the rotation."
      </Task>
    }
    if not only_invited.is_empty() {
      which = if only_invited.size == 1 { "this lab" } else { "any of these labs" }
      <Task href="/people" label="Invite again">
        "Nobody can vote for {which} until someone in it accepts their invitation: {only_invited.join(", ")}. A link lasts a week, and inviting them again sends a new one."
      </Task>
    }
    if waiting > 0 {
      <Task href="/people" label="Choose labs">
        "{waiting.with_noun("person is", "people are")} waiting to be put in a lab."
      </Task>
    }
  </ul>
}

// Names the labs that have people, none of whom has accepted their invitation.
fn names_of_only_invited(labs: [LabRow], everyone: [Person]) -> List<Text> {
  invited = Set.of(everyone.filter(it => it.is_invited).filter_map(it => it.lab_id))
  accepted = Set.of(everyone.filter(it => not it.is_invited).filter_map(it => it.lab_id))
  labs.filter(lab => invited.has(lab.id) and not accepted.has(lab.id)).map(lab => lab.details.name)
}

view Task(href: Href, label: Str, children: view()) {
  <li>
    <Icon name={icons.circle_dashed}/>
    <span>children()</span>
    <a href={href}>{label}</a>
  </li>
}
