// Moving a thread that was opened outside a crit into it.
import server/backend { Tx, User }
import server/members { Members }
import ./access
import ./roles
import ./state { database, State, Thread }
import ./wall
import ./wall { ListedCrit }

// A crit in which a thread's painter could hang. `misfit` says why this thread can't move there.
pub data Destination { crit: ListedCrit, misfit: Text? }

// The newest comes first. This needs the painter's role, which a query that takes `db` can't read.
export query destinations(user: User, thread_id: Text) -> List<Destination> {
  destinations_in(database.state(), database.members(), user, thread_id)
}

pub fn destinations_in(db: State, accounts: Members, user: User, id: Text) -> List<Destination> {
  saved = access.thread(db, user, id, :move)
  access.crits_for_painter(db, accounts, user, saved).map(((crit_id, crit)) => Destination {
    crit: wall.listed_crit(crit_id, crit),
    misfit: access.misfit(db, id, saved, crit),
  })
}

export mutation move_in(user: User, edit db: State, edit tx: Tx, thread_id: Text, crit_id: Text) {
  claim succeeds == may_move(old db, (old tx).members, user, thread_id, crit_id)
  claim if fails { identical(db, old db) }

  // The thread is then in the crit that was named, and nothing else in the studio has changed.
  claim if succeeds {
    db.threads.row(thread_id)?.crit_id == crit_id
      and db.threads.differs_only_at(old db.threads, thread_id)
      and identical(db, State { ..old db, threads: db.threads })
  }

  saved = access.thread_to_move(db, tx.members, user, thread_id, crit_id)
  db.threads.put(thread_id, Thread { ..saved, crit_id, move_id: tx.new_id() })
}

// NOTES.md's conditions. They don't mention the seal, so whether a move is accepted says nothing of
// that.
spec fn may_move(db: State, accounts: Members, user: User, id: Text, crit_id: Text) -> Bool {
  (some(thread), some(crit)) = (db.threads.row(id), db.crits.row(crit_id)) else return false
  is_entitled = if user.id == thread.painter_id {
    roles.is_student(user.role)
  } else {
    roles.is_tutor(user.role)
      and accounts.get(thread.painter_id) is some(it)
      and roles.is_student(it.role)
  }

  could_hang = crit.stage is not :closed
    and crit.roll.has(thread.painter_id)
    and db.threads.count_by(it => it.crit_painter, (crit_id, thread.painter_id)) == 0
    and not crit.taken_down.has(thread.painter_id)
  fits = thread.terms == crit.terms
    and (crit.stage is :looking
      or db.impressions.count_under(id) + db.comments.count_under(id) == 0)
    and every key in db.impressions.keys_in(:under(id)) { crit.roll.has(key.1) }
  is_entitled and thread.is_silent() and thread.crit_id is none and could_hang and fits
}
