// A crit is the critique of a whole class's paintings, which a tutor runs.
import calls
import calls { Edit }
import server/backend { Tx, User }
import ../share/limits { fewest_listed_words }
import ../share/stages { Stage }
import ./access
import ./access { CritAction }
import ./roles
import ./state { Brief, State, Term, Thread, Threads, Title }
import ./summary
import ./summary { WordRecord }
import ./walk
import ./walk { Walk }
import ./wall
import ./wall { Card }

pub type Roll = state.Roll

// `roll` is none for anyone but a tutor, and `cards` is in hanging order. `is_on_roll`,
// `was_taken_down` and `walk` are about the person who's asking.
pub data Crit {
  id: Text,
  title: Title,
  brief: Brief,
  stage: Stage,
  terms: List<Term>,
  roll: Roll?,
  is_on_roll: Bool,
  was_taken_down: Bool,
  allowed: List<CritAction>,
  cards: List<Card>,
  walk: Walk?,
  summary: List<WordRecord>,
}

export query one(user: User, db: State, id: Text) -> Crit {
  saved = access.crit(db, user, id, :read)
  cards = wall.cards_of(db, user, access.paintings(db, user, id))
  Crit {
    id,
    title: saved.title,
    brief: saved.brief,
    stage: saved.stage,
    terms: saved.terms,
    roll: access.roll(user, saved),
    is_on_roll: access.is_on_roll(user, saved),
    was_taken_down: access.was_taken_down(user, saved),
    allowed: access.allowed_in_crit(db, user, id, saved),
    walk: walk.start(user, saved, cards),
    summary: summary.word_records(cards.filter_map(card => card.comparison)),
    cards,
  }
}

pub data NewCrit { title: Title, brief: Brief, roll: Roll }

// Returns the new crit's id.
export mutation set_up(user: User, edit db: State, edit tx: Tx, crit: NewCrit) -> Text {
  access.check_may_set_up_crit(user)
  terms = db.word_list.all().values()
  if terms.size < fewest_listed_words {
    fail calls.invalid("A crit needs {fewest_listed_words} words. Add to the word list first.")
  }

  check_are_students(tx, crit.roll)

  id = tx.new_id()
  db.crits.insert(id, state.Crit {
    title: crit.title,
    brief: crit.brief,
    terms,
    roll: crit.roll,
    set_up_at: tx.now,
  })

  id
}

// Someone who has left since they were put on the roll may stay on it, so they don't block a
// change.
export mutation change_roll(
  user: User,
  edit db: State,
  edit tx: Tx,
  id: Text,
  change: Edit<Roll>,
) -> Roll {
  saved = access.crit(db, user, id, :change_roll)
  roll = change.over(saved.roll)
  check_are_students(tx, roll.filter(student_id => not saved.roll.has(student_id)))
  db.crits.put(id, state.Crit { ..saved, roll })
  roll
}

fn check_are_students(tx: Tx, ids: [Text]) {
  for id in ids {
    if not (tx.members.get(id) is some(it) and roles.is_student(it.role) and not it.disabled) {
      fail calls.invalid("Only the studio's students can be put on a roll.")
    }
  }
}

export mutation begin(user: User, edit db: State, id: Text) {
  claim succeeds
    == (may_run(old db, user, id, :hanging) and (old db).threads.count_by(it => it.crit, id) > 0)
  claim if succeeds { db.crits.row(id)?.stage is some(:looking) }

  saved = access.crit(db, user, id, :begin)
  db.crits.put(id, state.Crit { ..saved, stage: :looking })
}

export mutation close(user: User, edit db: State, edit tx: Tx, id: Text) {
  claim succeeds == may_run(old db, user, id, :looking)
  claim if succeeds { db.crits.row(id)?.stage is some(:closed) }

  // The crit's silences end at one moment, and no other thread is touched.
  claim if succeeds {
    every thread_id: Text {
      if (old db).threads.row(thread_id) is some(was) {
        ends = was.crit_id == id and was.is_silent()
        db.threads.row(thread_id) is some(now)
          and now.revealed_at == if ends { some((old tx).now) } else { was.revealed_at }
      }
    }
  }

  saved = access.crit(db, user, id, :close)
  end_silences(edit db.threads, access.paintings(db, user, id), tx.now)
  db.crits.put(id, state.Crit { ..saved, stage: :closed })
}

fn end_silences(edit threads: Threads, ids: [Text], now: Moment) {
  claim every id: Text {
    identical(
      threads.row(id),
      if ids.has(id) { ended((old threads).row(id), now) } else { (old threads).row(id) },
    )
  }

  for done, thread_id in ids {
    invariant every id: Text {
      identical(
        threads.row(id),
        if ids[..done].has(id) { ended((old threads).row(id), now) } else { (old threads).row(id) },
      )
    }

    _ = threads.update(thread_id, thread => if thread.is_silent() { thread.revealed_at = now })
  }
}

spec fn ended(row: Thread?, now: Moment) -> Thread? {
  thread = try row
  Thread { ..thread, revealed_at: thread.revealed_at else now }
}

// True of a tutor who has no silent painting in the crit, if it's at that stage.
spec fn may_run(db: State, user: User, id: Text, stage: Stage) -> Bool {
  roles.is_tutor(user.role) and db.crits.row(id)?.stage == stage and every thread_id: Text {
    if db.threads.row(thread_id) is some(thread) and thread.crit_id == id {
      thread.painter_id != user.id or not thread.is_silent()
    }
  }
}

export mutation delete(user: User, edit db: State, id: Text) {
  _ = access.crit(db, user, id, :delete)
  db.crits.remove(id)
}
