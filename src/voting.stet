// Casting a lab's vote.
import calls { Seen }
import server/backend { Now, Tx, User }
import ./motion { Ballot, Choice, Effect, Motion }
import ./state { State, Viewer }

// The vote that a person's lab has on a motion, which may not have been cast yet.
pub data LabVote { lab_id: Text, lab: Text, choice: Choice? }

pub data Option { key choice: Choice, effect: Effect }

// What someone is offered on a motion. `no_vote` has the reason.
pub type Offer = may_vote(vote: LabVote, options: List<Option>) | no_vote(Text)

export query offer(user: User, db: State, now: Now, number: Int) -> Offer {
  viewer = db.viewer(user)
  saved = db.motion(viewer, number)
  viewer.check_may_vote(saved, now) catch refusal { return :no_vote(refusal.message) }
  vote = lab_vote(db, viewer, saved)
  options =
    Choice.all.map(choice => Option { choice, effect: saved.effect_of(vote.lab_id, choice, now) })
  :may_vote(vote, options)
}

// `not_cast` has what the vote would really do. It's a result and not a failure, because a call
// that fails is run again if it's repeated. A copy that the network had held up could then be
// saved, after the voter had been told that it wasn't.
pub type Receipt = saved | not_cast(Effect)

// `seen` keeps someone from replacing a colleague's vote unawares, or from voting for a lab that
// they've only just been moved to. `told` is the warning that they confirmed.
export mutation cast(
  user: User,
  edit db: State,
  edit tx: Tx,
  number: Int,
  seen: Seen<LabVote>,
  choice: Choice,
  told: Effect,
) -> Receipt {
  // What's saved is the choice that was sent, for the caller's lab, on the motion that they named.
  claim if succeeds and result is :saved {
    db.saved_motion(number) is some(voted_on) and voted_on.seats.any(seat => {
      seat.lab_id == db.saved_lab_id(user.id) and seat.ballot?.choice == choice
    })
  }

  // It did what its voter was told that it would do.
  claim if succeeds and result is :saved {
    (old db).saved_motion(number) is some(was)
      and db.saved_motion(number) is some(voted_on)
      and told.is_true_of(was.outcome(tx.now), voted_on.outcome(tx.now))
  }

  // A vote is sent back only if its warning is false, and then nothing is saved.
  claim if succeeds and result is :not_cast(effect) {
    identical(db, old db)
      and effect != told
      and db.saved_motion(number) is some(untouched)
      and db.saved_lab_id(user.id) is some(own_lab)
      and effect == untouched.effect_of(own_lab, choice, tx.now)
  }

  claim every other: Int {
    other == number or identical(db.saved_motion(other), (old db).saved_motion(other))
  }

  viewer = db.viewer(user)
  var saved = db.motion(viewer, number)
  viewer.check_may_vote(saved, tx.now) catch refusal {
    fail calls.forbidden("Your vote wasn't cast. {refusal.message}")
  }

  seen.check_unchanged(
    lab_vote(db, viewer, saved),
    message: "Your lab's vote has changed since you saw it. Check it, and vote again if you need to.",
  )

  effect = saved.effect_of(viewer.lab_to_act_for(), choice, tx.now)
  if effect != told { return :not_cast(effect) }

  saved.cast(viewer.lab_to_act_for(), Ballot {
    choice,
    voter_id: viewer.id,
    cast_at: tx.now,
  }) catch _ {
    panic("that has just been checked")
  }

  db.put_motion(number, saved)
  :saved
}

fn lab_vote(db: State, viewer: Viewer, saved: Motion) -> LabVote {
  lab_id = viewer.lab_to_act_for()
  LabVote {
    lab_id,
    lab: db.lab(viewer, lab_id).name,
    choice: saved.seat_of(lab_id)?.ballot?.choice,
  }
}
