// The proof that someone outside the facility can read nothing of it. No code calls this.
import calls { CallError }
import time { YearMonth }
import server/backend { Now, User }
import ./amendments
import ./calendar
import ./comments
import ./labs
import ./motions
import ./overview
import ./proposing
import ./roles { Role }
import ./setup
import ./state { State }
import ./versions
import ./voting

// Every query about the facility that isn't just for managers. Add a case for each new one.
pub type Query =
  | calendar(from: YearMonth?)
  | overview(month: YearMonth?)
  | labs
  | motions
  | motion(number: Int)
  | versions(number: Int)
  | version(number: Int, version: Int)
  | amendments(number: Int)
  | amendment(number: Int, id: Int)
  | comments(number: Int, most: Size)
  | offer(number: Int)
  | prospect(again: Int?)
  | settings

// Returns none if the query is answered, or fails for some reason other than a refusal.
fn refusal_of(query: Query, user: User, db: State, now: Now) -> CallError? {
  {
    match query {
      :calendar(from) => _ = calendar.year(user, db, now, from)
      :overview(month) => _ = overview.board(user, db, now, month)
      :labs => _ = labs.list(user, db, now)
      :motions => _ = motions.list(user, db, now)
      :motion(number) => _ = motions.one(user, db, now, number)
      :versions(number) => _ = versions.list(user, db, number)
      :version(number, version) => _ = versions.one(user, db, number, version)
      :amendments(number) => _ = amendments.list(user, db, now, number)
      :amendment(number, id) => _ = amendments.one(user, db, now, number, id)
      :comments(number, most) => _ = comments.on_motion(user, db, number, most)
      :offer(number) => _ = voting.offer(user, db, now, number)
      :prospect(again) => _ = proposing.prospect(user, db, now, again)
      :settings => _ = setup.settings(user, db)
    }
  } catch failure {
    return match failure {
      CallError(refusal) => refusal
      else => none
    }
  }

  none
}

// Someone who is neither in a lab nor a manager is refused, in words that don't depend on anything
// that's saved. `db` and `other_db` may differ in every row.
pub fn outsiders_learn_nothing(
  query: Query,
  user: User,
  db: State,
  other_db: State,
  now: Now,
) -> ProofOnly<Bool> fails nothing {
  claim result

  refusal = refusal_of(query, user, db, now)
  other_refusal = refusal_of(query, user, other_db, now)
  proof_only(
    user.role >= Role.manager.rank()
      or db.saved_lab_id(user.id) is not none
      or other_db.saved_lab_id(user.id) is not none
      or (refusal is not none and identical(refusal, other_refusal))
  )
}
