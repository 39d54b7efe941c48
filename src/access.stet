// Who may see and do what. Queries and mutations get their rows from these functions, and don't
// test the user themselves.
import calls
import server/backend { User }
import ../share/codes { waiting_code }
import ./roles
import ./state { State, Term }

fn check_let_in(user: User) {
  claim succeeds == roles.is_let_in(user.role)

  if not roles.is_let_in(user.role) {
    fail calls.forbidden("A tutor hasn't let you into the studio yet.").with_code(waiting_code)
  }
}

// The terms are in alphabetical order.
pub fn word_list(db: State, user: User) -> List<Term> {
  check_let_in(user)
  db.word_list.all().values()
}
