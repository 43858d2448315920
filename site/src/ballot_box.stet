// Where someone casts their lab's vote, or reads why they can't.
import calls
import icons { Icon }
import widgets/dialog
import ../../src/motion { Choice, Effect }
import ../../src/motions { Summary }
import ../../src/voting { LabVote, Offer }

pub view BallotBox(motion: Summary, offer: Offer) {
  match offer {
    :may_vote(vote) => <Choices key={motion.number} motion={motion} vote={vote}/>
    :no_vote(reason) => if motion.outcome is :open { <p class="alert">{reason}</p> }
  }
}

view Choices(motion: Summary, vote: LabVote) {
  live decision = calls.deciding_on(vote)

  // A handler keeps the parameters that it began with, so it needs a var to see later votes.
  var latest = motion
  task follow_the_votes {
    restart on motion

    @latest = motion
  }

  // Other labs may vote while the question is open, so it's asked again if the warning has changed.
  fn confirm_and_cast(choice: Choice) {
    loop {
      told = effect_of(@latest, vote, choice)
      question = "{verb_for(choice)} on behalf of {vote.lab}?"
      if not await dialog.confirm(question, detail: warning_of(told), accept: "Cast the vote") {
        return
      }

      if told == effect_of(@latest, vote, choice) {
        return await Server.voting.cast(motion.number, @decision.seen, choice, told)
      }
    }
  }

  <div class="card stack ballot" class.due={vote.choice is none and motion.outcome is :open}>
    <hgroup>
      <h2>
        if vote.choice is none { "How does {vote.lab} vote?" } else { "{vote.lab} has voted" }
      </h2>
      <p>"{terms_of_voting(motion)}"</p>
    </hgroup>
    <div class="choices">
      for choice in Choice.all key choice {
        <button
          class={choice.name}
          aria-pressed={vote.choice == choice}
          on.click={if vote.choice != choice { await confirm_and_cast(choice) }}
        >
          <ChoiceIcon choice={choice}/>"{verb_for(choice)}"
        </button>
      }
    </div>
  </div>
}

fn terms_of_voting(motion: Summary) -> Text {
  if motion.outcome is :open {
    warning_of(:can_be_changed)
  } else {
    "The motion is decided, but you can still put your lab's vote on the record."
  }
}

table warning_of(effect: Effect) -> Str {
  :can_be_changed => "Anyone in your lab can change its vote, until the motion is decided."
  :passes         => "This vote passes the motion, and can't be undone."
  :rejects        => "This vote rejects the motion, and can't be undone."
  :only_on_record => "This won't change the result, and can't be undone."
}

fn effect_of(motion: Summary, vote: LabVote, choice: Choice) -> Effect {
  if motion.outcome is not :open { return :only_on_record }

  // These leave out the reader's own lab.
  yes = motion.tally.yes - if vote.choice == some(:yes) { 1 } else { 0 }
  silent = motion.tally.silent - if vote.choice is none { 1 } else { 0 }
  if choice is :yes and yes + 1 >= motion.tally.needed {
    :passes
  } else if choice is not :yes and yes + silent < motion.tally.needed {
    :rejects
  } else {
    :can_be_changed
  }
}

table verb_for(choice: Choice) -> Str {
  :yes     => "Vote yes"
  :no      => "Vote no"
  :abstain => "Abstain"
}

view ChoiceIcon(choice: Choice) {
  match choice {
    :yes => <Icon name={icons.check}/>
    :no => <Icon name={icons.x}/>
    :abstain => <Icon name={icons.minus}/>
  }
}
