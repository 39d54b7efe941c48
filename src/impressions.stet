// The three words that each classmate chooses for a painting.
import server/backend { User }
import server/private_rows { Private }
import ./access
import ./account
import ./roles
import ./state { State }
import ./threads

pub type ThreeWords = state.ThreeWords

// `words` is none while they're someone else's secret.
pub data Impression { key classmate_id: Text, classmate: Text, is_mine: Bool, words: ThreeWords? }

// There's one for each classmate who has chosen, in the order of their names.
export query list(user: User, db: State, thread_id: Text) -> List<Impression> {
  // Nobody's words are shown under someone else's name.
  claim if succeeds {
    every shown in result {
      if shown.words is not none {
        shown.words == access.inside(db.impressions.row((thread_id, shown.classmate_id)))?.words
      }
    }
  }

  found = access.choosers(db, user, thread_id).map(id => Impression {
    classmate_id: id,
    classmate: account.name_of(db, id),
    is_mine: id == user.id,
    words: access.impression(db, user, thread_id, id),
  })

  found.sorted_by(it => it.classmate)
}

// This replaces any words that the classmate chose before.
export mutation choose(user: User, edit db: State, thread_id: Text, words: ThreeWords) {
  claim succeeds
    == (roles.is_student(user.role)
      and (old db).threads.row(thread_id) is some(thread)
      and thread.painter_id != user.id
      and thread.is_silent()
      and not (old db).is_waiting_to_begin(thread)
      and not (old db).is_off_roll(thread, user.id)
      and words.all(word => thread.offers(word)))
  claim if succeeds {
    access.inside(db.impressions.row((thread_id, user.id)))?.words == words
  }

  threads.check_offered(access.thread(db, user, thread_id, :choose_words), words)
  db.impressions.put((thread_id, user.id), Private(user.id, state.Impression { words }))
}
