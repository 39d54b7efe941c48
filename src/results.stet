// What a thread's reveal showed.
import server/backend { User }
import ./access
import ./access { inside }
import ./comparison
import ./comparison { Comparison, lists }
import ./roles
import ./state { State }

// Returns none during the silence, even to the painter.
export query of_thread(user: User, db: State, thread_id: Text) -> Comparison? {
  claim succeeds == (roles.is_let_in(user.role) and db.threads.has(thread_id))
  claim if succeeds {
    (result is none) == (db.threads.row(thread_id)?.revealed_at is none)
  }

  claim if succeeds and result is some(found) { is_true_to(found, db, thread_id) }

  thread = access.thread(db, user, thread_id, :read)
  if thread.is_silent() { return none }

  seal = access.seal(db, user, thread_id) else panic("a revealed thread's seal is open to all")
  chosen = access.choosers(db, user, thread_id).map(id => {
    as_texts(access.impression(db, user, thread_id, id) else panic("so are its classmates' words"))
  })

  // `chosen` has the words of this thread's rows, one for one, so counting either gives the same.
  spec keys = db.impressions.keys_in(:under(thread_id))
  prove chosen.size == keys.size
  prove every i in 0..keys.size { keys[i] == (thread_id, keys[i].1) }
  prove every i in 0..keys.size {
    inside(db.impressions.row(keys[i])) is some(it) and chosen[i] == as_texts(it.words)
  }

  prove every word: Text {
    chosen.count(words => words.has(word)) == pickers(db, thread_id, word)
  } by {
    counts_agree(chosen, keys, words => words.has(word), key => picked(db, key, word))
  }

  comparison.compare(thread.terms.map(term => Text(term.word)), as_texts(seal.words), chosen)
}

fn as_texts(words: state.ThreeWords) -> List<Text> { words.map(word => Text(word)) }

// The brief's rule, in terms of the rows that are saved. A classmate has at most one row under a
// thread, so counting those rows counts each classmate who chose there once, and nobody else.
pub spec fn is_true_to(found: Comparison, db: State, thread_id: Text) -> Bool {
  choosers = db.impressions.count_under(thread_id)
  found.chooser_count == choosers
    and every word: Text {
      picks = pickers(db, thread_id, word)
      was_meant = inside(db.seals.row(thread_id)) is some(seal) and seal.words.any(it => it == word)
      was_offered = db.threads.row(thread_id)?.offers(word) == true
      is_enough = picks > 0 and picks * 2 >= choosers
      lists(found.came_across, word) == (was_meant and is_enough)
        and lists(found.missed, word) == (was_meant and not is_enough)
        and lists(found.unprompted, word) == (was_offered and not was_meant and picks > 0)
    }
    and every tally in found.came_across + found.missed + found.unprompted {
      tally.picks == pickers(db, thread_id, tally.word)
    }
}

spec fn pickers(db: State, thread_id: Text, word: Text) -> Int {
  db.impressions.keys_in(:under(thread_id)).count(key => picked(db, key, word))
}

spec fn picked(db: State, key: (Text, Text), word: Text) -> Bool {
  inside(db.impressions.row(key)) is some(chosen) and chosen.words.any(it => it == word)
}

proof fn counts_agree<A: Exact, B: Exact>(xs: [A], ys: [B], f: fn(A) -> Bool, g: fn(B) -> Bool) {
  require xs.size == ys.size, every i in 0..xs.size { f(xs[i]) == g(ys[i]) }
  claim xs.count(f) == ys.count(g)

  if xs.size > 0 { counts_agree(xs[1..], ys[1..], f, g) }
}
