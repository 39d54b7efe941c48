// Moving a thread that was opened outside a crit into it.
import server/backend { Tx, User }
import ./access
import ./state { State, Thread }

export mutation move_in(user: User, edit db: State, edit tx: Tx, thread_id: Text, crit_id: Text) {
  saved = access.thread_to_move(db, tx.members, user, thread_id, crit_id)
  db.threads.put(thread_id, Thread { ..saved, crit_id, move_id: tx.new_id() })
}
