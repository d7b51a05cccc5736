// Signing in, and a user's own account. People join only by invitation: people.stet sends one, and
// reset.stet takes the password that they choose by its link.
import calls { Edit }
import json
import server/backend { Password, Session, Tx, User }
import ./roles { Role }
import ./state { database, name_key, State }

pub type UserName = state.UserName

pub fn name_of(db: State, user_id: Str) -> Text { db.names.get(user_id) else "" }

// Whether this user may be given this name. They can respell their own, if it has something to see.
pub fn may_have_name(db: State, user_id: Str, name: Str) -> Bool {
  // The rules would hold if every name were refused, so this says just when one is allowed.
  claim result
    == (name_key(name) != ""
      and (goes_by(db, user_id, name) or every id: Text { not goes_by(db, id, name) }))

  wanted = name_key(name)
  if wanted == "" { return false }
  spec holders = db.names.rows_with(it => it.name_key, wanted)
  prove holders.size() == 0 or goes_by(db, holders.keys()[0], name)
  (db.names.get(user_id) is some(own) and name_key(own) == wanted)
    or db.names.count_by(it => it.name_key, wanted) == 0
}

const name_is_taken = "Someone already has that name."
const name_is_needed = message_for_a_blank_name()

// A `where` can't take its message from a constant, so this asks `UserName` what it says.
fn message_for_a_blank_name() -> Text {
  _ = json.decode<UserName>(`""`) catch e { return "{e.reason}" }
  panic("a name can't be blank")
}

pub fn set_name(edit db: State, user_id: Str, name: UserName) {
  if name_key(name) == "" { fail calls.invalid(name_is_needed) }
  if not may_have_name(db, user_id, name) { fail calls.invalid(name_is_taken) }
  db.names.put(user_id, name)
}

spec fn goes_by(db: State, user_id: Str, name: Str) -> Bool {
  db.names.row(user_id) is some(saved) and name_key(saved) == name_key(name)
}

export query my_name(user: User, db: State) -> Text { name_of(db, user.id) }

export query is_technician(user: User) -> Bool { user.role >= Role.technician.rank() }
export query is_admin(user: User) -> Bool { user.role >= Role.admin.rank() }

// The page doesn't call this. It's here to tell anyone who asks to join what they need instead.
export mutation join(
  edit _: Session,
  name: UserName,
  email: Text,
  password: Password,
  code: Text?,
) by anyone {
  safe to repeat

  // Without these parameters, a request would be refused for its unknown fields instead.
  _ = (name, email, password, code)
  fail calls.forbidden("You need an invitation to join.")
}

export mutation sign_in(edit session: Session, email: Text, password: Password) by anyone {
  safe to repeat

  backend.sign_in(edit session, email, password, database)
}

export mutation rename(_: User, edit db: State, edit tx: Tx, change: Edit<Text>) -> Text {
  name = UserName.of(change.over(name_of(db, tx.user_id))) else fail calls.invalid(name_is_needed)

  set_name(edit db, tx.user_id, name)
  name
}

export mutation change_password(
  edit session: Session,
  user: User,
  old_password: Password,
  new_password: Password,
) {
  backend.change_password(edit session, user, old_password, new_password, database, (_, _) => {})
}
