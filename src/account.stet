// Signing in, and a user's own account. Nobody joins by themselves: see people.stet.
import calls { Edit }
import unicode
import server/backend { Password, Session, User }
import ./state { database, State }

pub type UserName = state.UserName

pub fn name_of(db: State, user_id: Str) -> UserName { db.names.get(user_id) else "Someone" }

pub data Me { name: UserName, is_manager: Bool }

export query me(user: User, db: State) -> Me {
  Me { name: name_of(db, user.id), is_manager: state.is_manager(user.role) }
}

export mutation rename(user: User, edit db: State, name: Edit<UserName>) -> UserName {
  new_name = name.over(name_of(db, user.id))
  if is_anothers_name(db, user.id, new_name) {
    fail calls.invalid("A colleague already goes by that name.")
  }

  db.names.put(user.id, new_name)
  new_name
}

// Votes and comments are shown by name, so nobody may take a colleague's.
fn is_anothers_name(db: State, user_id: Str, name: Str) -> Bool {
  wanted = unicode.name_key(name)
  db.names.all().to_map().any((id, taken) => id != user_id and unicode.name_key(taken) == wanted)
}

export mutation sign_in(edit session: Session, email: Text, password: Password) by anyone {
  safe to repeat

  backend.sign_in(edit session, email, password, database)
}

export mutation change_password(
  edit session: Session,
  user: User,
  old_password: Password,
  new_password: Password,
) {
  backend.change_password(edit session, user, old_password, new_password, database, (_, _) => {})
}
