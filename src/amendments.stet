// Offering, reading and answering amendments. They're numbered from 1 within their motion, and that
// number is called an id here, to tell it from the motion's.
import calls
import server/backend { Now, Tx, User }
import ./amendment { Amendment, Answer, Decision, Standing }
import ./motion { Motion }
import ./notices
import ./state { State, Viewer }
import ./versions
import ./versions { Credit }
import ./wording
import ./wording { Content, Revision }

pub data AmendmentRow {
  key id: Int,
  base: Int,
  standing: Standing,
  written: Credit,
  answered: Credit?,
}

// `before` is the version that it was edited from. `refusal` is why the reader can't accept it now.
pub data AmendmentDetails {
  row: AmendmentRow,
  content: Content,
  before: Content,
  may_decline: Bool,
  refusal: Text?,
}

// Gives the oldest first.
export query list(user: User, db: State, now: Now, number: Int) -> List<AmendmentRow> {
  viewer = db.viewer(user)
  saved = db.motion(viewer, number)
  List.filled_by(db.amendment_count(viewer, number), at => {
    row_of(db, viewer, saved, at + 1, db.amendment(viewer, number, at + 1), now)
  })
}

export query one(user: User, db: State, now: Now, number: Int, id: Int) -> AmendmentDetails {
  // Whoever answers it has read the very text that was offered, beside the one that it replaces.
  claim if succeeds {
    db.saved_amendment(number, id) is some(offer)
      and result.content == offer.content
      and db.saved_content(number, offer.base) == result.before
      and db.saved_motion(number) is some(amended)
      and result.row.standing == offer.standing(amended, now)
  }

  viewer = db.viewer(user)
  (saved, offered) = (db.motion(viewer, number), db.amendment(viewer, number, id))
  AmendmentDetails {
    row: row_of(db, viewer, saved, id, offered, now),
    content: offered.content,
    before: db.content(viewer, number, saved, offered.base),
    may_decline: viewer.answer_refusal(saved, offered, :decline, now) is none,
    refusal: viewer.answer_refusal(saved, offered, :accept, now).map(it => Text(it.message)),
  }
}

// `base` is the version that `content` was edited from.
export mutation offer(
  user: User,
  edit db: State,
  edit tx: Tx,
  number: Int,
  base: Int,
  content: Content,
) -> Int {
  claim if succeeds { db.saved_current_content(number) != content }

  // What's saved is what was written, and the motion stays as it was.
  claim if succeeds {
    db.saved_amendment(number, result) is some(it) and (it.base, it.content) == (base, content)
  }

  claim every other: Int {
    identical(db.saved_motion(other), (old db).saved_motion(other))
  }

  viewer = db.viewer(user)
  saved = db.motion(viewer, number)
  current = db.current_content(viewer, number, saved)
  refusal = db.amendment_refusal(viewer, number, saved, tx.now)
    else wording.edit_refusal(saved, current, base, content)
  if refusal is some(reason) {
    fail calls.forbidden("Your amendment wasn't offered. {reason.message}")
  }

  id = db.add_amendment(number, Amendment {
    content,
    base,
    lab_id: viewer.lab_to_act_for(),
    author_id: viewer.id,
    offered_at: tx.now,
  })

  notices.announce_amendment(edit tx, db.people_in(viewer, saved.proposal.lab_id), number, id)
  id
}

// An amendment is never edited, and can't be answered once its version has been replaced. So its id
// says exactly what's being decided.
export mutation answer(
  user: User,
  edit db: State,
  edit tx: Tx,
  number: Int,
  id: Int,
  decision: Decision,
) {
  claim if succeeds {
    db.saved_amendment(number, id) is some(it)
      and it.answer?.decision == decision
      and db.saved_current_content(number)
        == if decision is :accept {
          some(it.content)
        } else {
          (old db).saved_current_content(number)
        }
  }

  claim every other: Int {
    other == number or identical(db.saved_motion(other), (old db).saved_motion(other))
  }

  viewer = db.viewer(user)
  (saved, offered) = (db.motion(viewer, number), db.amendment(viewer, number, id))
  if viewer.answer_refusal(saved, offered, decision, tx.now) is some(reason) {
    fail calls.forbidden("Your answer wasn't saved. {reason.message}")
  }

  (person_id, made_at) = (viewer.id, tx.now)
  db.put_amendment(number, id, Amendment {
    ..offered,
    answer: Answer { decision, person_id, made_at },
  })

  if decision is :accept {
    revision = Revision { content: offered.content, person_id, made_at, amendment_id: id }
    db.add_revision(number, saved, revision)
  }
}

fn row_of(
  db: State,
  viewer: Viewer,
  saved: Motion,
  id: Int,
  offered: Amendment,
  now: Moment,
) -> AmendmentRow {
  AmendmentRow {
    id,
    base: offered.base,
    standing: offered.standing(saved, now),
    written: versions.credit(db, viewer, offered.author_id, offered.lab_id, offered.offered_at),
    answered: offered.answer.map(it => {
      versions.credit(db, viewer, it.person_id, saved.proposal.lab_id, it.made_at)
    }),
  }
}
