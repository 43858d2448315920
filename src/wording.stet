// How a motion's title and wording change during its discussion. Version 1 is in its proposal, and
// each later one is a Revision.
import ./motion
import ./motion { Motion, Title, Wording }

pub data Content { title: Title, wording: Wording }

// `person_id` made it, for the lab that proposed the motion, by writing it or by accepting the
// amendment that has `amendment_id`.
pub data Revision { content: Content, person_id: Text, made_at: Moment, amendment_id: Int? = none }

pub table Refusal   | message: Str {
  no_discussion     | "This motion opened without a discussion, so its wording can't be changed."
  withdrawn         | "This motion has been withdrawn."
  locked            | "This motion's wording is locked for the vote."
  not_own           | "Only the lab that proposed a motion can change its wording."
  last_version      | "This motion has had 20 versions, which is the limit."
  superseded        | "It was written against a version that's no longer current."
  no_change         | "It doesn't change the title or the wording."
  not_another_lab   | "Only someone in another lab can offer an amendment."
  last_amendment    | "Your lab has offered five amendments to this motion, which is the limit."
  not_own_to_answer | "Only the lab that proposed a motion can answer an amendment to it."
  answered          | "This amendment has already been answered."
  out_of_date       | "This amendment is out of date, because another version has been made."
}

// Returns why nobody can change the wording now, or none if it isn't settled yet.
pub fn why_settled(saved: Motion, now: Moment) -> Refusal? {
  claim (result is none)
    == (saved.proposal.starts_at is some(start)
      and now < start - 24h
      and not saved.is_withdrawn
      and every seat in saved.seats { seat.ballot is none })

  starts_at = saved.proposal.starts_at else return :no_discussion
  if saved.is_withdrawn { return :withdrawn }

  // A vote locks it too, in case the clock is set back.
  has_vote = saved.seats.any(seat => seat.ballot is not none)
  if has_vote or now >= starts_at - motion.lock_lead { :locked } else { none }
}

// Returns why someone in that lab can't make the next version now, or none if they can.
pub fn revision_refusal(saved: Motion, lab_id: Text?, now: Moment) -> Refusal? {
  claim (result is none)
    == (lab_id == saved.proposal.lab_id and why_settled(saved, now) is none and saved.version < 20)

  if lab_id != saved.proposal.lab_id { return :not_own }
  if why_settled(saved, now) is some(refusal) { return refusal }
  if saved.version == motion.most_versions { :last_version } else { none }
}

// Returns why this text, which was edited from version `base`, can't follow the current one.
pub fn edit_refusal(saved: Motion, current: Content, base: Int, edited: Content) -> Refusal? {
  if base != saved.version { return :superseded }
  if edited == current { :no_change } else { none }
}
