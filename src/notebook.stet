// The notes that a painter keeps while they can't answer. They're never shown to anyone else.
import calls { Edit }
import server/backend { User }
import server/private_rows { Private }
import ./access
import ./state { State }

pub type Notes = state.Notes

export query notes(user: User, db: State, thread_id: Text) -> Notes {
  _ = access.thread(db, user, thread_id, :keep_notes)
  access.notes(db, user, thread_id) else ""
}

export mutation save(user: User, edit db: State, thread_id: Text, change: Edit<Notes>) -> Notes {
  text = change.over(notes(user, db, thread_id))
  db.notebooks.put(thread_id, Private(user.id, state.Notebook { text }))
  text
}
