// Where someone casts their lab's vote, or reads why they can't.
import calls
import icons { Icon }
import widgets/dialog
import ../../src/motion { Choice, Effect }
import ../../src/motions { Summary }
import ../../src/voting { LabVote, Offer, Option }

pub view BallotBox(motion: Summary, offer: Offer) {
  match offer {
    :may_vote(vote, options) => <Choices
      key={motion.number}
      motion={motion}
      vote={vote}
      options={options}
    />
    :no_vote(reason) => if motion.outcome is :open { <p class="alert">{reason}</p> }
  }
}

view Choices(motion: Summary, vote: LabVote, options: [Option]) {
  live decision = calls.deciding_on(vote)
  var was_sent_back = false

  // The page may be behind, so the server has the last word on whether a warning is true.
  fn confirm_and_cast(option: Option) {
    asking = "{verb_for(option.choice)} on behalf of {vote.lab}?"
    seen = @decision.seen  // This mustn't take in a colleague's vote that comes with a receipt.
    var question = copy asking, told = option.effect
    while await dialog.confirm(question, detail: warning_of(told), accept: "Cast the vote") {
      @was_sent_back = false
      receipt = await Server.voting.cast(motion.number, seen, option.choice, told)
      :not_cast(effect) = receipt else return
      @was_sent_back = true
      told = effect
      question =
        "Your vote wasn't cast, because another lab's vote changed what it would do. {asking}"
    }
  }

  <div class="card stack ballot" class.due={vote.choice is none and motion.outcome is :open}>
    <hgroup>
      <h2>
        if vote.choice is none { "How does {vote.lab} vote?" } else { "{vote.lab} has voted" }
      </h2>
      <p>"{hint_for(motion)}"</p>
    </hgroup>
    <div class="choices">
      for option in options {
        choice = option.choice
        <button
          class={choice.name}
          aria-pressed={vote.choice == choice}
          on.click={if vote.choice != choice { await confirm_and_cast(option) }}
        >
          <ChoiceIcon choice={choice}/>"{verb_for(choice)}"
        </button>
      }
    </div>

    // Without this, a screen reader would be told "Done" for any receipt.
    <p class="sr-only" role="status">
      if @was_sent_back { "Your vote wasn't cast." }
    </p>
  </div>
}

fn hint_for(motion: Summary) -> Text {
  if motion.outcome is :open {
    warning_of(:can_be_changed)
  } else {
    "The motion is decided, but you can still put your lab's vote on the record."
  }
}

table warning_of(effect: Effect) -> Str {
  :can_be_changed => "Anyone in your lab can change its vote, until the motion is decided."
  :passes         => "This vote passes the motion, and can't be undone."
  :rejects        => "This vote rejects the motion, and can't be undone."
  :only_on_record => "This won't change the result, and can't be undone."
}

table verb_for(choice: Choice) -> Str {
  :yes     => "Vote yes"
  :no      => "Vote no"
  :abstain => "Abstain"
}

view ChoiceIcon(choice: Choice) {
  match choice {
    :yes => <Icon name={icons.check}/>
    :no => <Icon name={icons.x}/>
    :abstain => <Icon name={icons.minus}/>
  }
}
