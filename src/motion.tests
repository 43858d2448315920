fn start() -> Moment { Moment.epoch() }
fn deadline() -> Moment { start() + 24h }

// Each letter is a seat's vote: y, n, a for abstain, or a dot for none yet. The labs are numbered
// from 0, and each has one person, who has the same number.
pub fn motion_with(votes: Str) -> Motion {
  proposal = Proposal {
    title: "Quiet hours",
    wording: "No scans after ten.",
    lab_id: "0",
    author_id: "0",
    opened_on: time.date(start()),
    last_day: time.date(start()),
    closes_at: deadline(),
  }

  seats = List.filled_by(votes.size, at => Seat {
    lab_id: "{at}",
    ballot: choice_for(votes[at])
      .map(choice => Ballot { choice, voter_id: "{at}", cast_at: start() }),
  })

  Motion { proposal, seats }
}

table choice_for(letter: u8) -> Choice? {
  'y'  => :yes
  'n'  => :no
  'a'  => :abstain
  else => none
}

expect motion_with(each("y", "yy.", "yyyn", "yyynn")).outcome(each(start(), deadline())) is :passed
expect motion_with(each(".", "yy..", "yyn.", "yynn.")).outcome(start()) is :open

// A tie fails, and an abstention is a seat that didn't vote yes.
expect motion_with(each("yynn", "nn..", "yaa", "yyan")).outcome(start()) is :rejected

// A majority of those who voted isn't enough.
expect motion_with(each("yy...", "yyn..", "...")).outcome(deadline()) is :lapsed

test "a lab can change its vote until there's a result" {
  var motion = motion_with("yn.")
  motion.cast("1", Ballot { choice: :yes, voter_id: "1", cast_at: start() })
  expect motion == motion_with("yy.")
  expect motion.vote_refusal("1", "1", start()) == some(:decided)
  expect motion.vote_refusal("2", "2", start()) is none
}

expect motion_with("...").vote_refusal("3", "3", start()) == some(:not_seated)
expect motion_with("...").vote_refusal("0", "0", deadline() - 1ms) is none
expect motion_with("...").vote_refusal("0", "0", deadline()) == some(:too_late)
expect motion_with("y..").vote_refusal("1", "0", start()) == some(:voted_elsewhere)

// Each pair is a seat's vote, and the hour at which it was cast.
fn deciding_hour(votes: Str) -> Int {
  cast = votes.words().list()
  var motion = motion_with(cast.map(it => Text(it.first_bytes(1))).join(""))
  for at, vote in cast {
    if edit motion.seats[at].ballot is some(ballot) {
      ballot.cast_at = start() + 1h * Int(vote[1] - '0')
    }
  }

  (motion.decided_at() - start()).ms() / 1h.ms()
}

test deciding_hour {
  "y4"             => 4
  "a4"             => 4
  "y5 y1 y3 .."    => 5
  "y5 y1 y3 y9"    => 5
  "y5 y1 y3 n9"    => 5
  "y5 y5 y5 y5"    => 5
  "y1 a7 n2 y8"    => 7
  "n9 a7 n2 .."    => 7
  "n1 n2 y3 y4 a6" => 6
  "n1 n2 y3 y4 y6" => 6
}
