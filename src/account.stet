// Joining, signing in, and a user's own account.
import calls
import server/backend { Now, Password, Session, User }
import ../share/joining { anyone_may_join }
import ./account_mail
import ./records
import ./roles
import ./state { database, State }

pub type UserName = records.UserName

// The person who is signed in. `day_ends_at` is the facility's next midnight.
pub data Me { name: UserName, lab: Text?, is_manager: Bool, is_admin: Bool, day_ends_at: Moment }

export query me(user: User, db: State, now: Now) -> Me {
  Me {
    name: db.own_name(user),
    lab: db.own_lab(user)?.name,
    is_manager: roles.is_manager(user.role),
    is_admin: roles.with_rank(user.role) is :admin,
    day_ends_at: db.end_of_today(now),
  }
}

// The page calls this twice: the first call mails a code, and the second brings it. Without that, a
// stranger could take someone's address, and be given their records by a manager who goes by it.
// The function that's passed last runs in the transaction that adds the user. It can refuse them or
// save rows.
export mutation join(
  edit session: Session,
  name: UserName,
  email: Text,
  password: Password,
  code: Text?,
) by anyone {
  safe to repeat

  if not anyone_may_join { fail calls.forbidden("You need an invitation to join.") }
  account_mail.check_can_send()
  backend.sign_up_with_code(edit session, email, password, code, database, (draft, user) => {
    draft.state.add_name(user.id, name)
  })
}

export mutation sign_in(edit session: Session, email: Text, password: Password) by anyone {
  safe to repeat

  backend.sign_in(edit session, email, password, database)
}

export mutation change_password(
  edit session: Session,
  user: User,
  old_password: Password,
  new_password: Password,
) {
  backend.change_password(edit session, user, old_password, new_password, database, (_, _) => {})
}
