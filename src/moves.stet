// Moving a thread that was opened outside a crit into it.
import server/backend { Tx, User }
import server/members { Members }
import ./access
import ./state { database, State, Thread }
import ./wall
import ./wall { ListedCrit }

// A crit in which a thread's painter could hang. `misfit` says why this thread can't move there.
pub data Destination { crit: ListedCrit, misfit: Text? }

// The newest comes first. This needs the painter's role, which a query that takes `db` can't read.
export query destinations(user: User, thread_id: Text) -> List<Destination> {
  destinations_in(database.state(), database.members(), user, thread_id)
}

pub fn destinations_in(db: State, accounts: Members, user: User, id: Text) -> List<Destination> {
  saved = access.thread(db, user, id, :move)
  access.crits_for_painter(db, accounts, user, saved).map(crit_id => Destination {
    crit: wall.listed_crit(db, user, crit_id),
    misfit: access.misfit(db, id, saved, access.crit(db, user, crit_id, :read)),
  })
}

export mutation move_in(user: User, edit db: State, edit tx: Tx, thread_id: Text, crit_id: Text) {
  saved = access.thread_to_move(db, tx.members, user, thread_id, crit_id)
  db.threads.put(thread_id, Thread { ..saved, crit_id, move_id: tx.new_id() })
}
