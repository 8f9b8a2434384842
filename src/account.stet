// Joining, signing in, and a user's own account.
import email { Email }
import server/backend { Password, Session, User }
import ../share/plain_text { check_plain }
import ./account_mail
import ./mediation { Person }
import ./state { database, State }

pub type Name = mediation.Name

export query me(user: User, db: State) -> Person { db.person(user) }

export query my_name(user: User?, db: State) -> Text? by anyone { db.person(try user).name }

// The page calls this twice: the first call mails a code, and the second brings it. Without that, a
// stranger could take someone's address, and with it their side of a case.
export mutation join(
  edit session: Session,
  name: Name,
  email: Email,
  password: Password,
  code: Text?,
) by anyone {
  safe to repeat

  check_plain("A name", name)
  account_mail.check_can_send()
  backend.sign_up_with_code(edit session, "{email}", password, code, database, (draft, user) => {
    draft.state.add_person(user.id, Person { name, email })
  })
}

export mutation sign_in(edit session: Session, email: Text, password: Password) by anyone {
  safe to repeat

  backend.sign_in(edit session, email, password, database)
}

export mutation change_password(
  edit session: Session,
  user: User,
  old_password: Password,
  new_password: Password,
) {
  backend.change_password(edit session, user, old_password, new_password, database, (_, _) => {})
}
