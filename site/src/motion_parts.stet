// How a motion's standing is drawn, wherever it's shown.
import locale
import ../../share/outcome { Outcome }
import ../../src/motions { Summary, Tally, Withdrawn }
import ./words

pub view OutcomeBadge(outcome: Outcome) {
  match outcome {
    :in_discussion => <span class="badge hue-1">"In discussion"</span>
    :open => <span class="badge primary">"Open"</span>
    :passed => <span class="badge success">"Passed"</span>
    :rejected => <span class="badge danger">"Rejected"</span>
    :lapsed => <span class="badge warning">"Lapsed"</span>
    :withdrawn => <span class="badge">"Withdrawn"</span>
  }
}

// Leads back to a motion from one of its other screens.
pub view MotionLink(motion: Summary) {
  <p><a href="/motions/{motion.number}">"Motion {motion.number}: {motion.title}"</a></p>
}

// A block for every seat, with the yes votes first. A motion passes when they cross the line.
pub view TallyBar(tally: Tally, is_large: Bool = false) {
  live blocks = blocks_of(tally)

  <div class="tally" class.large={is_large} role="img" aria-label={describe_tally(tally)}>
    for at, kind in @blocks key at {
      <span class="block {kind}"></span>
      if at + 1 == tally.needed { <span class="line"></span> }
    }
  </div>
}

fn blocks_of(tally: Tally) -> List<Literal> {
  counts: [(Literal, Int)] = [
    ("yes", tally.yes),
    ("silent", tally.silent),
    ("abstain", tally.abstain),
    ("no", tally.no),
  ]
  counts.flat_map(((kind, count)) => List.filled(count, kind))
}

pub fn seat_count(tally: Tally) -> Int { tally.yes + tally.no + tally.abstain + tally.silent }

// Gives "2 yes, 1 no, 2 not voted".
pub fn describe_tally(tally: Tally) -> Text {
  var parts: List<Text> = ["{tally.yes} yes", "{tally.no} no"]
  if tally.abstain > 0 { parts.push("{tally.abstain} abstained") }
  if tally.silent > 0 { parts.push("{tally.silent} not voted") }
  parts.join(", ")
}

// Says where a motion stands, and why.
pub fn verdict(motion: Summary, withdrawn: Withdrawn?) -> Text {
  tally = motion.tally
  majority = "{tally.needed} of its {seat_count(tally).with_noun("seat", "seats")}"
  match motion.outcome {
    :in_discussion => "It will need a yes from {majority}."
    :open => "It needs a yes from {majority}, and has {tally.yes} so far."
    :passed => "It needed a yes from {majority}, and got {tally.yes}."
    :rejected => "It needed a yes from {majority}, and too few were left to give it that."
    :lapsed => "It needed a yes from {majority}, and had {tally.yes} when time ran out."
    :withdrawn => match withdrawn {
      some(record) =>
        "{record.by} withdrew it for {motion.lab} on {locale.date(record.day, :long)}."
      none => "{motion.lab} withdrew it before it was decided."
    }
  }
}

pub fn deadline_of(motion: Summary) -> Text {
  "Voting closes {words.describe_deadline(motion.deadline)}"
}
