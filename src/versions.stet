// Reading each version of a motion, and making the next.
import calls
import time
import server/backend { Tx, User }
import ./motion { Motion }
import ./state { State, Viewer }
import ./wording
import ./wording { Content, Revision }

// Who did something, for which lab, and on which of the facility's days.
pub data Credit { person: Text, lab: Text, day: time.Date }

// `accepted` is for a version that came from an amendment, whose writer is in another lab.
pub data VersionRow { key version: Int, written: Credit, accepted: Credit? = none }

// `previous` is none for version 1.
pub data Version { row: VersionRow, content: Content, previous: Content? }

// Gives the oldest first.
export query list(user: User, db: State, number: Int) -> List<VersionRow> {
  viewer = db.viewer(user)
  saved = db.motion(viewer, number)
  List.filled_by(saved.version, at => row_of(db, viewer, number, saved, at + 1))
}

export query one(user: User, db: State, number: Int, version: Int) -> Version {
  claim if succeeds {
    db.saved_content(number, version) == result.content
      and (version == 1 or db.saved_content(number, version - 1) == result.previous)
  }

  viewer = db.viewer(user)
  saved = db.motion(viewer, number)
  if not (1 <= version <= saved.version) {
    fail calls.not_found("This motion has no version with that number.")
  }

  Version {
    row: row_of(db, viewer, number, saved, version),
    content: db.content(viewer, number, saved, version),
    previous: if version > 1 { db.content(viewer, number, saved, version - 1) } else { none },
  }
}

// `base` is the version that `content` was edited from.
export mutation revise(
  user: User,
  edit db: State,
  edit tx: Tx,
  number: Int,
  base: Int,
  content: Content,
) {
  // What was written becomes the current version, straight after the one that its writer saw.
  claim if succeeds {
    (old db).saved_motion(number)?.version == base
      and db.saved_motion(number) is some(revised)
      and revised.version == base + 1
      and db.saved_content(number, revised.version) == content
  }

  claim if succeeds { (old db).saved_current_content(number) != content }
  claim every other: Int {
    other == number or identical(db.saved_motion(other), (old db).saved_motion(other))
  }

  viewer = db.viewer(user)
  saved = db.motion(viewer, number)
  current = db.current_content(viewer, number, saved)
  refusal =
    viewer.revision_refusal(saved, tx.now) else wording.edit_refusal(saved, current, base, content)
  if refusal is some(reason) {
    fail calls.forbidden("Your revision wasn't saved. {reason.message}")
  }

  db.add_revision(number, saved, Revision { content, person_id: viewer.id, made_at: tx.now })
}

fn row_of(db: State, viewer: Viewer, number: Int, saved: Motion, version: Int) -> VersionRow {
  proposal = saved.proposal
  if version == 1 {
    written = Credit {
      person: db.name_of(viewer, proposal.author_id),
      lab: db.lab(viewer, proposal.lab_id).name,
      day: proposal.opened_on,
    }

    return VersionRow { version, written }
  }

  revision = db.revision(viewer, number, version)
  made = credit(db, viewer, revision.person_id, proposal.lab_id, revision.made_at)
  id = revision.amendment_id else return VersionRow { version, written: made }
  offered = db.amendment(viewer, number, id)
  VersionRow {
    version,
    written: credit(db, viewer, offered.author_id, offered.lab_id, offered.offered_at),
    accepted: made,
  }
}

pub fn credit(db: State, viewer: Viewer, person_id: Str, lab_id: Str, at: Moment) -> Credit {
  Credit {
    person: db.name_of(viewer, person_id),
    lab: db.lab(viewer, lab_id).name,
    day: db.settings(viewer).today(at),
  }
}
