// What a thread's reveal showed.
import server/backend { User }
import ./access
import ./comparison { Comparison }
import ./state { State }

// Returns none during the silence, even to the painter.
export query of_thread(user: User, db: State, thread_id: Text) -> Comparison? {
  thread = access.thread(db, user, thread_id, :read)
  if thread.is_silent() { return none }

  seal = access.seal(db, user, thread_id) else panic("a revealed thread's seal is open to all")
  chosen = access.choosers(db, user, thread_id).map(id => {
    as_texts(access.impression(db, user, thread_id, id) else panic("so are its classmates' words"))
  })

  comparison.compare(thread.terms.map(term => Text(term.word)), as_texts(seal.words), chosen)
}

fn as_texts(words: state.ThreeWords) -> List<Text> { words.map(word => Text(word)) }
