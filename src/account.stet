// Joining, signing in, and a user's own account.
import calls { Edit }
import server/backend { Password, Session, User }
import ./access
import ./account_mail
import ./records { Names, Terms }
import ./roles { Role }
import ./state { database, State }

pub type UserName = records.UserName

pub fn name_of(db: State, user_id: Str) -> Text { db.names.get(user_id) else "" }

// What a pair's sellers and an agent are called now.
pub fn names_for(db: State, terms: Terms, agent_id: Str) -> Names {
  // The rules and the code both call this, so only this claim would notice a slip in it.
  claim result.heavy == (db.names.row(terms.heavy.seller_id) else "")
    and result.bulky == (db.names.row(terms.bulky.seller_id) else "")
    and result.agent == (db.names.row(agent_id) else "")

  Names {
    heavy: name_of(db, terms.heavy.seller_id),
    bulky: name_of(db, terms.bulky.seller_id),
    agent: name_of(db, agent_id),
  }
}

export query my_name(user: User, db: State) -> UserName {
  db.names.get(user.id) else panic("every account has a name")
}

export mutation rename(user: User, edit db: State, change: Edit<UserName>) -> UserName {
  name = change.over(my_name(user, db))
  db.names.put(user.id, name)
  name
}

export query is_agent(user: User) -> Bool { access.is_agent(user) }
export query is_admin(user: User) -> Bool { user.role >= Role.admin.rank() }

// The page calls this twice: the first call mails a code, and the second brings it. Without that, a
// stranger could take someone's address, and be given their records by agents who go by it. Their
// name is saved in the transaction that adds the user.
export mutation join(
  edit session: Session,
  name: UserName,
  email: Text,
  password: Password,
  code: Text?,
) by anyone {
  safe to repeat

  account_mail.check_can_send()
  backend.sign_up_with_code(edit session, email, password, code, database, (draft, user) => {
    draft.state.names.insert(user.id, name)
  })
}

export mutation sign_in(edit session: Session, email: Text, password: Password) by anyone {
  safe to repeat

  backend.sign_in(edit session, email, password, database)
}

export mutation change_password(
  edit session: Session,
  user: User,
  old_password: Password,
  new_password: Password,
) {
  backend.change_password(edit session, user, old_password, new_password, database, (_, _) => {})
}
