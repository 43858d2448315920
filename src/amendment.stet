// A new title and wording that another lab offers for a motion. Only its answer is saved, and the
// rest of its standing is worked out from the motion and the time.
import ./motion { Motion }
import ./wording
import ./wording { Content }

pub const most_from_a_lab = 5

pub type Decision = accept | decline

// `person_id` gave it, for the lab that proposed the motion.
pub data Answer { decision: Decision, person_id: Text, made_at: Moment }

// `base` is the version that `content` was edited from.
pub data Amendment {
  content: Content,
  base: Int,
  lab_id: Text,
  author_id: Text,
  offered_at: Moment,
  answer: Answer? = none,
}

pub type Standing = waiting | accepted | declined | out_of_date | not_taken_up

pub fn Amendment.standing(self, amended: Motion, now: Moment) -> Standing {
  // An answer stands, whatever becomes of the motion.
  claim (result is :accepted) == (@answer?.decision == some(:accept))
  claim (result is :declined) == (@answer?.decision == some(:decline))

  // It waits for just as long as it could become the next wording, and no longer.
  claim (result is :out_of_date) == (@answer is none and @base != amended.version)
  claim (result is :waiting)
    == (@answer is none and @base == amended.version and wording.why_settled(amended, now) is none)

  if @answer is some(answer) {
    return if answer.decision is :accept { :accepted } else { :declined }
  }

  if @base != amended.version { return :out_of_date }
  if wording.why_settled(amended, now) is none { :waiting } else { :not_taken_up }
}

// Returns why someone in that lab can't answer it in this way now, or none if they can.
pub fn Amendment.answer_refusal(
  self,
  amended: Motion,
  lab_id: Text?,
  decision: Decision,
  now: Moment,
) -> wording.Refusal? {
  claim (result is none)
    == (lab_id == amended.proposal.lab_id
      and @standing(amended, now) is :waiting
      and (decision is :decline or amended.version < 20))

  if lab_id != amended.proposal.lab_id { return :not_own_to_answer }
  match @standing(amended, now) {
    :accepted | :declined => :answered
    :out_of_date => :out_of_date
    :not_taken_up => wording.why_settled(amended, now)
    :waiting => if decision is :accept {
      wording.revision_refusal(amended, lab_id, now)
    } else {
      none
    }
  }
}

// Returns why someone in that lab, which has offered `so_far` on this motion, can't offer another
// now, or none if they can.
pub fn offer_refusal(amended: Motion, lab_id: Text?, so_far: Int, now: Moment) -> wording.Refusal? {
  claim (result is none)
    == (lab_id is some(id)
      and id != amended.proposal.lab_id
      and wording.why_settled(amended, now) is none
      and so_far < 5)

  if lab_id is none or lab_id == amended.proposal.lab_id { return :not_another_lab }
  if wording.why_settled(amended, now) is some(refusal) { return refusal }
  if so_far >= most_from_a_lab { :last_amendment } else { none }
}
