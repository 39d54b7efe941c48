// How far each student has got in a crit, for its tutors. It says who has chosen, and never what.
import server/backend { User }
import ./access
import ./account
import ./state { Roll, State, Title }

pub data Painting {
  key id: Text,
  title: Title,
  painter_id: Text,
  painter: Text,
  is_silent: Bool,
  chooser_ids: List<Text>,
}

// `paintings` is in hanging order. `taken_down` has the ids of the painters who can't hang another.
pub data Progress { roll: Roll, paintings: List<Painting>, taken_down: List<Text> }

export query of_crit(user: User, db: State, crit_id: Text) -> Progress {
  crit = access.crit(db, user, crit_id, :see_progress)
  Progress {
    roll: crit.roll,
    paintings: access.paintings(db, user, crit_id).map(id => painting(db, user, id)),
    taken_down: crit.taken_down,
  }
}

pub fn painting(db: State, user: User, id: Text) -> Painting {
  thread = access.thread(db, user, id, :read)
  Painting {
    id,
    title: thread.label.title,
    painter_id: thread.painter_id,
    painter: account.name_of(db, thread.painter_id),
    is_silent: thread.is_silent(),
    chooser_ids: access.choosers(db, user, id),
  }
}
