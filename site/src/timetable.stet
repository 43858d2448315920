// The three moments of a motion that has a discussion.
import ../../src/facility { Deadline, Timetable }
import ./words

pub view TimetableList(timetable: Timetable, deadline: Deadline) {
  <dl class="timetable">
    <div><dt>"Wording locks"</dt><dd>{words.describe_deadline(timetable.lock)}</dd></div>
    <div><dt>"Voting starts"</dt><dd>{words.describe_start(timetable.start)}</dd></div>
    <div><dt>"Voting closes"</dt><dd>{words.describe_deadline(deadline)}</dd></div>
  </dl>
}
