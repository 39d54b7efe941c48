// The rules about crits that every change has to follow. Like rules.stet, they don't use
// access.stet.
import ../share/limits { fewest_listed_words }
import ./roles
import ./rules
import ./rules { Author }
import ./state { Crit, State, Thread }

// ## Crits

pub fn setting_up(before: State, after: State, by: Author) -> Bool {
  after.crits.all_changes(before.crits, (_, old_crit, new_crit) => {
    (none, some(crit)) = (old_crit, new_crit) else return true
    roles.is_tutor(by.rank)
      and crit.stage is :hanging
      and crit.terms == before.word_list.all().values()
      and crit.terms.size >= fewest_listed_words
  })
}

// The fields that may change have the rules `running`, `changing_stage`, `one_seal` and `barring`.
pub fn staying_put(before: State, after: State) -> Bool {
  after.crits.all_changes(before.crits, (_, old_crit, new_crit) => {
    (some(was), some(now)) = (old_crit, new_crit) else return true
    now == Crit { ..was, roll: now.roll, stage: now.stage, taken_down: now.taken_down }
  })
}

pub fn running(before: State, after: State, by: Author) -> Bool {
  after.crits.all_changes(before.crits, (id, old_crit, new_crit) => {
    (some(was), some(now)) = (old_crit, new_crit) else return true
    (now.roll == was.roll and now.stage == was.stage)
      or (roles.is_tutor(by.rank) and not is_silent_in(before, id, by.id))
  })
}

pub fn changing_stage(before: State, after: State) -> Bool {
  after.crits.all_changes(before.crits, (id, old_crit, new_crit) => {
    (some(was), some(now)) = (old_crit, new_crit) else return true
    match (was.stage, now.stage) {
      (:hanging, :looking) => after.threads.count_by(it => it.crit, id) > 0
      (:looking, :closed) => true
      else => now.stage == was.stage
    }
  })
}

// `rules.ending` says that a silence never starts again.
pub fn closing(before: State, after: State) -> Bool {
  after.crits.all_changes(before.crits, (id, old_crit, new_crit) => {
    (some(was), some(now)) = (old_crit, new_crit) else return true
    if was.stage is :closed { return now.roll == was.roll }
    now.stage is not :closed
      or paintings_in(after, id).all(it => after.threads.get(it)?.revealed_at is not none)
  })
}

fn paintings_in(db: State, crit_id: Text) -> List<Text> {
  db.threads.all_with_key(it => it.crit, crit_id).keys()
}

fn is_silent_in(db: State, crit_id: Text, painter_id: Text) -> Bool {
  paintings_in(db, crit_id).any(id => {
    db.threads.get(id) is some(thread) and thread.painter_id == painter_id and thread.is_silent()
  })
}

pub fn deleting(before: State, after: State, by: Author) -> Bool {
  after.crits.all_changes(before.crits, (id, _, new_crit) => {
    new_crit is not none
      or (roles.is_tutor(by.rank) and after.threads.count_by(it => it.crit, id) == 0)
  })
}

// ## Paintings

// Returns the id of the crit that a change has hung the thread in, or moved it into.
fn joined(old_thread: Thread?, new_thread: Thread?) -> Text? {
  crit_id = try new_thread?.crit_id
  if old_thread?.crit_id == crit_id { none } else { crit_id }
}

// `rules.opening` covers the rest of what a new thread has to be, and `moving_in` a moved one.
pub fn hanging(before: State, after: State) -> Bool {
  after.threads.all_changes(before.threads, (_, old_thread, new_thread) => {
    (some(hung), some(crit_id)) = (new_thread, joined(old_thread, new_thread)) else return true
    before.crits.get(crit_id) is some(crit)
      and crit.stage is not :closed
      and crit.roll.has(hung.painter_id)
      and hung.terms == crit.terms
      and after.threads.count_by(it => it.crit_painter, (crit_id, hung.painter_id)) <= 1
  })
}

pub fn waiting_to_begin(before: State, after: State) -> Bool {
  after.impressions.all_changes(before.impressions, ((id, _), _, chosen) => {
    chosen is none or not is_waiting(before, id)
  })
    and after.comments.all_changes(before.comments, ((id, _), _, comment) => {
      comment is none or not is_waiting(before, id)
    })
    and after.threads.all_changes(before.threads, (id, was, now) => {
      now is none or now?.revealed_at == was?.revealed_at or not is_waiting(before, id)
    })
}

// `hanging` refuses a second painting while the first is up, so this is about one that goes. Its
// painter didn't withdraw it, is remembered for as long as the crit lasts, and hangs no other.
pub fn one_seal(before: State, after: State, by: Author) -> Bool {
  never_forgets = after.crits.all_changes(before.crits, (_, old_crit, new_crit) => {
    (some(was), some(now)) = (old_crit, new_crit) else return true
    was.taken_down.all(id => now.taken_down.has(id))
  })

  never_forgets and after.threads.all_changes(before.threads, (id, old_thread, new_thread) => {
    match (old_thread, new_thread) {
      (some(gone), none) if gone.crit_id is some(crit_id) and not is_waiting(before, id) =>
        gone.painter_id != by.id and is_barred(after, crit_id, gone.painter_id)
      (_, some(hung)) if joined(old_thread, new_thread) is some(crit_id) =>
        not is_barred(after, crit_id, hung.painter_id)
      else => true
    }
  })
}

// Otherwise a slip could shut out someone who is entitled to hang.
pub fn barring(before: State, after: State) -> Bool {
  after.crits.all_changes(before.crits, (id, old_crit, new_crit) => {
    now = new_crit else return true
    now.taken_down.all(painter_id => {
      was = old_crit else return false
      if was.taken_down.has(painter_id) { return true }
      hung = before.threads.all_with_key(it => it.crit_painter, (id, painter_id)).keys()
      was.stage is not :hanging and hung.any(thread_id => not after.threads.has(thread_id))
    })
  })
}

fn is_barred(db: State, crit_id: Text, painter_id: Text) -> Bool {
  db.crits.get(crit_id) is some(crit) and crit.taken_down.has(painter_id)
}

// `rules.choosing` says that they're a student, and that the words are their own.
pub fn choosing_on_roll(before: State, after: State) -> Bool {
  after.impressions.all_changes(before.impressions, ((thread_id, classmate_id), _, chosen) => {
    chosen is none or crit_of(before, thread_id)?.roll.has(classmate_id) != false
  })
}

fn is_waiting(db: State, thread_id: Text) -> Bool {
  crit_of(db, thread_id)?.stage is some(:hanging)
}

fn crit_of(db: State, thread_id: Text) -> Crit? {
  db.crits.get(try db.threads.get(thread_id)?.crit_id)
}

// ## Moves
// `hanging` and `one_seal` hold for a thread that's moved in, just as for one that's hung.

// A thread's place in the hanging order changes at no other time.
pub fn moving_in(before: State, after: State, by: Author) -> Bool {
  after.threads.all_changes(before.threads, (_, old_thread, new_thread) => {
    now = new_thread else return true
    was = old_thread else return now.move_id is none
    if now.crit_id == was.crit_id { return now.move_id == was.move_id }
    was.crit_id is none
      and was.is_silent()
      and now.move_id is not none
      and if by.id == was.painter_id { roles.is_student(by.rank) } else { roles.is_tutor(by.rank) }
  })
}

pub fn moving_whole(before: State, after: State) -> Bool {
  after.threads.all_changes(before.threads, (id, old_thread, new_thread) => {
    (some(was), some(now)) = (old_thread, new_thread) else return true
    if now.crit_id == was.crit_id { return true }
    now == Thread { ..was, crit_id: now.crit_id, move_id: now.move_id }
      and after.seals.all_changes(before.seals, (key, _, _) => key != id)
      and after.notebooks.all_changes(before.notebooks, (key, _, _) => key != id)
      and after.impressions.all_changes(before.impressions, (key, _, _) => key.0 != id)
      and after.comments.all_changes(before.comments, (key, _, _) => key.0 != id)
  })
}

// `waiting_to_begin` and `choosing_on_roll` test a response as it's made. This asks the same of
// those that were made outside the crit, as their thread brings them in.
pub fn moving_responses(before: State, after: State) -> Bool {
  after.threads.all_changes(before.threads, (id, old_thread, new_thread) => {
    (some(was), some(now)) = (old_thread, new_thread) else return true
    if now.crit_id == was.crit_id { return true }
    crit = crit_of(after, id) else return true
    are_too_early = crit.stage is :hanging and rules.has_responses(after, id)
    not are_too_early and after.impressions.keys_in(:under(id)).all(key => crit.roll.has(key.1))
  })
}
