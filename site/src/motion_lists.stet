// The overview's lists of motions.
import icons { Icon }
import ../../src/motions { Summary }
import ./motion_parts
import ./motion_parts { OutcomeBadge, TallyBar }
import ./words

const results_shown = 5

// The motions that are waiting for the reader's lab, with the first to close at the top.
pub view VotesDue(motions: [Summary]) {
  for motion in by_deadline(motions) if motion.awaits_my_lab {
    <div class="card vote-due">
      <Icon name={icons.vote}/>
      <div class="two-lines">
        <strong>{motion.title}</strong>
        <small>"Your lab hasn't voted yet. {motion_parts.deadline_of(motion)}."</small>
      </div>
      <a class="button end" href="/motions/{motion.number}" aria-label="Vote on {motion.title}">
        "Read and vote"
      </a>
    </div>
  }
}

// The reader's lab's own motions that have amendments for it to answer, with the oldest at the top.
pub view AnswersDue(motions: [Summary]) {
  for motion in motions.reversed() if motion.amendments_to_answer > 0 {
    timetable = motion.timetable else continue
    waiting = motion.amendments_to_answer.with_noun("amendment awaits", "amendments await")
    <div class="card answer-due">
      <Icon name={icons.file_pen_line}/>
      <div class="two-lines">
        <strong>{motion.title}</strong>
        <small>
          "{waiting} your lab's answer. The wording locks {words.describe_deadline(timetable.lock)}."
        </small>
      </div>
      <a
        class="button end"
        href="/motions/{motion.number}#amendments"
        aria-label="Answer amendments to {motion.title}"
      >
        "Read and answer"
      </a>
    </div>
  }
}

pub view MotionLists(motions: [Summary]) {
  live open = by_deadline(motions).filter(motion => motion.outcome is :open)
  live closed = motions.filter(motion => motion.outcome.is_result())
  live discussed = motions
    .filter(motion => motion.outcome is :in_discussion)
    .sorted_by(motion => (motion.timetable?.start.day else motion.opened_on, motion.number))

  <div class="columns">
    if not @discussed.is_empty() {
      <section class="discussed-motions">
        <h2>"In discussion"</h2>
        <ul class="list whole">
          for motion in @discussed {
            timetable = motion.timetable else continue
            <MotionItem
              motion={motion}
              detail="voting starts {words.describe_start(timetable.start)}"
            />
          }
        </ul>
      </section>
    }
    <section class="open-motions">
      <h2>"Open motions"</h2>
      if @open.is_empty() { <p class="muted">"Nothing is being voted on right now."</p> }
      <ul class="list whole">
        for motion in @open {
          <MotionItem motion={motion} detail="closes {words.brief_deadline(motion.deadline)}">
            <TallyBar tally={motion.tally}/>
          </MotionItem>
        }
      </ul>
    </section>
    <section class="results">
      <h2>"Recent results"</h2>
      if @closed.is_empty() { <p class="muted">"No motion has been decided yet."</p> }
      <ul class="list whole">
        for motion in recent_results(@closed) {
          <MotionItem motion={motion} detail={motion_parts.describe_tally(motion.tally)}>
            <OutcomeBadge outcome={motion.outcome}/>
          </MotionItem>
        }
      </ul>
      if @closed.size > results_shown { <a href="/motions">"See all motions"</a> }
    </section>
  </div>
}

// Gives the five of these that ended last, with the latest first.
fn recent_results(closed: [Summary]) -> List<Summary> {
  claim result.size == min(5, closed.size)
  claim every shown in result { closed.any(it => identical(it, shown)) }
  claim if every i, a in closed {
    every b in closed[..i] { a.number != b.number }
  } {
    every at in 1..result.size { is_more_recent(result[at - 1], result[at]) }
  }

  // No motion that's left out ended later than one that's shown.
  claim every other in closed {
    result.any(it => identical(it, other)) or result.all(it => not is_more_recent(other, it))
  }

  closed
    .sorted_by(motion => (motion.ended_at else panic("it has a result"), motion.number))
    .reversed()
    .first_items(results_shown)
    .list()
}

// On a tie, it's the one with the higher number.
spec fn is_more_recent(one: Summary, other: Summary) -> Bool {
  (some(end), some(other_end)) = (one.ended_at, other.ended_at) else return false
  end > other_end or (end == other_end and one.number > other.number)
}

// A deadline with no time is at the end of its day, so it comes after any other on that day.
const minutes_to_end_of_day = 24 * 60

// Gives the first to close first.
fn by_deadline(motions: [Summary]) -> List<Summary> {
  motions.sorted_by(motion => {
    minute_of_day =
      motion.deadline.time.map(it => it.hour * 60 + it.minute) else minutes_to_end_of_day
    (motion.deadline.day, minute_of_day, motion.number)
  })
}

view MotionItem(motion: Summary, detail: Str, children: view() = view() {}) {
  <li>
    <div>
      <a class="title" href="/motions/{motion.number}">{motion.title}</a>
      <small>"{motion.lab} · {detail}"</small>
    </div>
    children()
  </li>
}
