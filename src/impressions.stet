// The three words that each classmate chooses for a painting.
import server/backend { User }
import server/private_rows { Private }
import ./access
import ./account
import ./state { State }
import ./threads

pub type ThreeWords = state.ThreeWords

// `words` is none while they're someone else's secret.
pub data Impression { key classmate_id: Text, classmate: Text, is_mine: Bool, words: ThreeWords? }

// There's one for each classmate who has chosen, in the order of their names.
export query list(user: User, db: State, thread_id: Text) -> List<Impression> {
  found = access.choosers(db, user, thread_id).map(id => Impression {
    classmate_id: id,
    classmate: account.name_of(db, id),
    is_mine: id == user.id,
    words: access.impression(db, user, thread_id, id),
  })

  found.sorted_by(it => it.classmate)
}

// This replaces any words that the classmate chose before.
export mutation choose(user: User, edit db: State, thread_id: Text, words: ThreeWords) {
  threads.check_offered(access.thread(db, user, thread_id, :choose_words), words)
  db.impressions.put((thread_id, user.id), Private(user.id, state.Impression { words }))
}
