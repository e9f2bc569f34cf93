// Signing in, and a user's own account.
import calls { Edit }
import server/backend { Password, Session, Tx, User }
import ../share/history { Signature }
import ./access
import ./names
import ./state { database, Stamp, State }

pub type UserName = state.UserName

pub fn name_of(db: State, user_id: Str) -> Text { db.names.get(user_id) else "" }

pub fn signature(db: State, stamp: Stamp) -> Signature {
  Signature { name: name_of(db, stamp.user_id), at: stamp.at }
}

pub data Me { id: Text, name: UserName, is_head: Bool }

export query me(user: User, db: State) -> Me {
  Me { id: user.id, name: own_name(db, user), is_head: access.is_head(user) }
}

fn own_name(db: State, user: User) -> UserName {
  db.names.get(user.id) else panic("an account is given a name when it's made")
}

export mutation rename(
  user: User,
  edit db: State,
  edit tx: Tx,
  change: Edit<UserName>,
) -> UserName {
  name = change.over(own_name(db, user))
  names.set(edit db, tx, user.id, name)
  name
}

export mutation sign_in(edit session: Session, email: Text, password: Password) by anyone {
  safe to repeat

  backend.sign_in(edit session, email, password, database)
}

export mutation change_password(
  edit session: Session,
  user: User,
  old_password: Password,
  new_password: Password,
) {
  backend.change_password(edit session, user, old_password, new_password, database, (_, _) => {})
}
