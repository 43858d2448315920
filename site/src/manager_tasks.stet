// What's left for a manager to do, which on a new server is how to set it up.
import icons { Icon }
import ../../src/labs
import ../../src/people

pub view ManagerTasks(time_zone: Str, has_plan: Bool) {
  live all_labs = Server.labs.list()
  live everyone = Server.people.list()

  labs = (@all_labs else return).filter(lab => lab.retired_on is none)
  waiting = @everyone?.count(person => person.standing is :waiting) else 0
  unstaffed = labs.count(lab => lab.people.is_empty() and lab.next_turn is not none)

  <ul class="tasks" aria-label="For the manager">
    if not has_plan and time_zone == "UTC" {
      <Task href="/settings" label="Open settings">
        "Name the facility, and set its time zone."
      </Task>
    }
    if labs.is_empty() {
      <Task href="/labs" label="Add labs">"Add the labs that share the scanner."</Task>
    }
    if not has_plan {
      <Task href="/plan" label="Plan seats">
        "Put the labs in groups, and give each group its seats."
      </Task>
    }
    if unstaffed > 0 {
      <Task href="/people" label="Invite people">
        "There's nobody to vote for {unstaffed.with_noun("lab", "labs")} in the rotation."
      </Task>
    }
    if waiting > 0 {
      <Task href="/people" label="Choose labs">
        "{waiting.with_noun("person is", "people are")} waiting to be put in a lab."
      </Task>
    }
  </ul>
}

view Task(href: Href, label: Str, children: view()) {
  <li>
    <Icon name={icons.circle_dashed}/>
    <span>children()</span>
    <a href={href}>{label}</a>
  </li>
}
