// How far each student has got in a crit, for its tutors. It says who has chosen, and never what.
import server/backend { User }
import ./access
import ./account
import ./roles
import ./state { Roll, State, Title }

pub data Painting {
  key id: Text,
  title: Title,
  painter_id: Text,
  painter: Text,
  is_silent: Bool,
  chooser_ids: List<Text>,
}

// `paintings` is in hanging order. `taken_down` has the ids of the painters who can't hang another.
pub data Progress { roll: Roll, paintings: List<Painting>, taken_down: List<Text> }

export query of_crit(user: User, db: State, crit_id: Text) -> Progress {
  crit = access.crit(db, user, crit_id, :see_progress)
  Progress {
    roll: crit.roll,
    paintings: paintings(db, user, access.paintings(db, user, crit_id)),
    taken_down: crit.taken_down,
  }
}

pub fn paintings(db: State, user: User, ids: [Text]) -> List<Painting> {
  claim succeeds == every id in ids { roles.is_let_in(user.role) and db.threads.has(id) }
  claim if succeeds { result.size == ids.size }
  claim if succeeds {
    every i, id in ids {
      painting(db, user, id) returns it and identical(it, result[i])
    }
  }

  ids.map(id => painting(db, user, id))
}

pub fn painting(db: State, user: User, id: Text) -> Painting {
  claim succeeds == (roles.is_let_in(user.role) and db.threads.has(id))
  claim if succeeds { result.id == id }
  claim if succeeds {
    every student_id: Text {
      result.chooser_ids.has(student_id) == db.impressions.has((id, student_id))
    }
  }

  thread = access.thread(db, user, id, :read)
  Painting {
    id,
    title: thread.label.title,
    painter_id: thread.painter_id,
    painter: account.name_of(db, thread.painter_id),
    is_silent: thread.is_silent(),
    chooser_ids: access.choosers(db, user, id),
  }
}
