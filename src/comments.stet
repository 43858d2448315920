// The comments on a motion. Everyone at the facility may write one, seated or not.
import server/backend { Tx, User }
import ./records { Comment, CommentText }
import ./state { State }

// `lab` is the one that its author was in when they wrote it, and `version` is the motion's then.
pub data Remark {
  key id: Text,
  text: Text,
  author: Text,
  lab: Text?,
  written_at: Moment,
  version: Int,
  may_delete: Bool,
}

// Gives the newest comments, up to `most`, with the oldest of those first. The ballot is on the
// same screen, so it mustn't have to wait for all of them.
export query on_motion(user: User, db: State, number: Int, most: Size = 100) -> List<Remark> {
  viewer = db.viewer(user)
  db.comments_on(viewer, number, most).map(((id, comment)) => Remark {
    id,
    text: comment.text,
    author: db.name_of(viewer, comment.author_id),
    lab: comment.lab_id.map(lab_id => db.lab(viewer, lab_id).name),
    written_at: comment.written_at,
    version: comment.version,
    may_delete: viewer.may_delete(comment),
  })
}

export mutation add(user: User, edit db: State, edit tx: Tx, number: Int, text: CommentText) {
  viewer = db.viewer(user)
  version = db.motion(viewer, number).version
  comment = Comment {
    text,
    author_id: viewer.id,
    lab_id: viewer.lab_id,
    written_at: tx.now,
    version,
  }

  db.add_comment(number, tx.new_id(), comment)
}

// A comment is never edited, so its id says exactly what's being deleted.
export mutation delete(user: User, edit db: State, number: Int, id: Text) {
  db.check_may_delete_comment(db.viewer(user), number, id)
  db.remove_comment(number, id)
}
