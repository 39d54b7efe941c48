// The rules that every change has to follow. `State.rules` gives each one its name, and passes it
// the State as it was before and after the change. They don't use access.stet, so a mistake there
// can't also be a mistake here.
import time
import server/private_rows
import ../share/limits { most_comments_in_day, most_comments_in_thread, most_silent_threads }
import ./roles
import ./state { State, Term, Thread }

// Whoever is making the change.
pub data Author { id: Text, rank: Int }

fn Author.is_tutor_of(self, thread: Thread) -> Bool {
  roles.is_tutor(@rank) and @id != thread.painter_id
}

// ## Names and the word list

// Someone who joins gives their own name, once.
pub fn names(before: State, after: State, by: Author) -> Bool {
  roles.is_tutor(by.rank)
    or after.names.all_changes(before.names, (id, old_name, _) => id == by.id and old_name is none)
}

// A thread shows people's names, so a painter who has become a tutor could write on it by rewording
// one. Its other text changes only with a comment, which `silence` covers, or with a move, which
// adds a crit's title. Tutors write those titles, so `crit_rules.moving_in` doesn't let a painter
// who is one move their own thread.
pub fn silence_in_names(before: State, after: State, by: Author) -> Bool {
  before.threads.count_by(it => it.silent_painter, by.id) == 0
    or after.names.all_changes(before.names, (_, old_name, new_name) => {
      old_name is none or new_name is none or new_name == old_name
    })
}

pub fn word_list(before: State, after: State, by: Author) -> Bool {
  roles.is_tutor(by.rank) or after.word_list.all_changes(before.word_list, (_, _, _) => false)
}

// ## Threads

pub fn opening(before: State, after: State, by: Author) -> Bool {
  after.threads.all_changes(before.threads, (id, old_thread, new_thread) => {
    if old_thread is not none { return true }
    opened = new_thread else return true
    roles.is_student(by.rank)
      and opened.painter_id == by.id
      and opened.is_silent()
      and terms_for(before, opened) == opened.terms
      and after.seals.get(id)?.owner == by.id
  })
}

fn terms_for(db: State, opened: Thread) -> List<Term>? {
  crit_id = opened.crit_id else return db.word_list.all().values()
  db.crits.get(crit_id)?.terms
}

pub fn ending(before: State, after: State, by: Author) -> Bool {
  after.threads.all_changes(before.threads, (_, old_thread, new_thread) => {
    (some(was), some(now)) = (old_thread, new_thread) else return true
    now.revealed_at == was.revealed_at or (by.is_tutor_of(was) and was.is_silent())
  })
}

// The fields that may change have the rules `ending`, `remembering` and `crit_rules.moving_in`.
pub fn staying_put(before: State, after: State) -> Bool {
  after.threads.all_changes(before.threads, (_, old_thread, new_thread) => {
    (some(was), some(now)) = (old_thread, new_thread) else return true
    now == Thread {
      ..was,
      revealed_at: now.revealed_at,
      has_lost_comment: now.has_lost_comment,
      crit_id: now.crit_id,
      move_id: now.move_id,
    }
  })
}

// The mark is set only as a comment goes, so nobody can use it to block a withdrawal.
pub fn remembering(before: State, after: State) -> Bool {
  is_marked_in_truth = after.threads.all_changes(before.threads, (id, old_thread, new_thread) => {
    now = new_thread else return true
    now.has_lost_comment
      == (old_thread?.has_lost_comment == true
        or after.comments.count_under(id) < before.comments.count_under(id))
  })

  is_marked_in_truth
    and after.comments.all_changes(before.comments, ((thread_id, _), _, comment) => {
      comment is not none or after.threads.get(thread_id)?.has_lost_comment != false
    })
}

pub fn taking_down(before: State, after: State, by: Author) -> Bool {
  after.threads.all_changes(before.threads, (id, old_thread, new_thread) => {
    (some(was), none) = (old_thread, new_thread) else return true
    by.is_tutor_of(was)
      or (was.painter_id == by.id and was.is_silent() and not has_had_response(before, id))
  })
}

// This is the harm that `choosing` and `remembering` prevent: if a response could vanish without a
// trace, the painter could read it and then withdraw.
pub fn staying_answered(before: State, after: State) -> Bool {
  after.threads.all_changes(before.threads, (id, _, _) => stays_answered(before, after, id))
    and after.impressions.all_changes(before.impressions, ((id, _), _, _) => {
      stays_answered(before, after, id)
    })
    and after.comments.all_changes(before.comments, ((id, _), _, _) => {
      stays_answered(before, after, id)
    })
}

fn stays_answered(before: State, after: State, id: Text) -> Bool {
  not has_had_response(before, id) or has_had_response(after, id) or not after.threads.has(id)
}

fn has_had_response(db: State, id: Text) -> Bool {
  has_responses(db, id) or db.threads.get(id)?.has_lost_comment == true
}

pub fn leaves_nothing(before: State, after: State) -> Bool {
  after.threads.all_changes(before.threads, (id, _, new_thread) => {
    new_thread is not none
      or not (after.seals.has(id)
        or after.notebooks.has(id)
        or after.last_pins.has(id)
        or has_responses(after, id))
  })
}

pub fn has_responses(db: State, id: Text) -> Bool {
  db.impressions.count_under(id) > 0 or db.comments.count_under(id) > 0
}

// ## Seals

// A seal is made with its thread, and goes only when that does.
pub fn sealing(before: State, after: State) -> Bool {
  after.seals.all_changes(before.seals, (id, _, new_seal) => {
    if new_seal is none { not after.threads.has(id) } else { not before.threads.has(id) }
  })
}

pub fn sealed_words(before: State, after: State) -> Bool {
  after.seals.all_changes(before.seals, (id, _, new_seal) => {
    stored = new_seal else return true
    stored.read(private_rows.read_as(stored.owner)) is some(seal)
      and are_offered(after, id, seal.words)
  })
}

// ## Classmates' words

// They're only ever removed along with their thread.
pub fn choosing(before: State, after: State, by: Author) -> Bool {
  after.impressions.all_changes(before.impressions, ((thread_id, classmate_id), _, chosen) => {
    stored = chosen else return not after.threads.has(thread_id)
    thread = before.threads.get(thread_id) else return false
    classmate_id == by.id
      and stored.owner == by.id
      and roles.is_student(by.rank)
      and thread.painter_id != by.id
      and thread.is_silent()
  })
}

pub fn chosen_words(before: State, after: State) -> Bool {
  after.impressions.all_changes(before.impressions, ((thread_id, _), _, chosen) => {
    stored = chosen else return true
    stored.read(private_rows.read_as(stored.owner)) is some(impression)
      and are_offered(after, thread_id, impression.words)
  })
}

fn are_offered(db: State, thread_id: Str, words: [Text]) -> Bool {
  db.threads.get(thread_id) is some(thread) and words.all(word => thread.offers(word))
}

// ## Comments

// Removing a comment would be a way of answering it, so the painter can't do that either.
pub fn silence(before: State, after: State, by: Author) -> Bool {
  after.comments.all_changes(before.comments, ((thread_id, _), _, _) => {
    before.threads.get(thread_id) is some(thread)
      and not (thread.painter_id == by.id and thread.is_silent())
  })
}

pub fn commenting(before: State, after: State, by: Author) -> Bool {
  after.comments.all_changes(before.comments, ((thread_id, _), old_comment, new_comment) => {
    thread = before.threads.get(thread_id) else return false
    match (old_comment, new_comment) {
      (none, some(added)) => added.author_id == by.id
        and roles.is_let_in(by.rank)
        and added.is_before_reveal == thread.is_silent()
      (some(removed), none) => removed.author_id == by.id or by.is_tutor_of(thread)
      else => false
    }
  })
}

// The page labels a comment by its seat, so a wrong one would put words in the painter's mouth.
pub fn seating(before: State, after: State, by: Author) -> Bool {
  after.comments.all_changes(before.comments, ((thread_id, _), _, comment) => {
    added = comment else return true
    thread = before.threads.get(thread_id) else return false
    match added.seat {
      :painter => added.author_id == thread.painter_id
      :tutor => by.is_tutor_of(thread)
      :classmate => roles.is_student(by.rank) and added.author_id != thread.painter_id
    }
  })
}

// ## Pins

// A pin comes with its comment, or later if an earlier release saved that, and goes only with it.
pub fn pinning(before: State, after: State) -> Bool {
  after.pins.all_changes(before.pins, (key, old_number, new_number) => {
    match (old_number, new_number) {
      (none, _) => new_number is none or after.comments.get(key)?.spot is not none
      (_, none) => not after.comments.has(key)
      else => new_number == old_number
    }
  })
    and after.comments.all_changes(before.comments, (key, _, comment) => {
      added = comment else return not after.pins.has(key)
      added.spot is none or after.pins.has(key)
    })
}

// A new pin's number is above all that its thread has had, and the thread never forgets those.
pub fn fresh_pins(before: State, after: State) -> Bool {
  after.pins.all_changes(before.pins, ((thread_id, _), old_number, new_number) => {
    (none, some(number)) = (old_number, new_number) else return true
    last_pin(before, thread_id) < number <= last_pin(after, thread_id)
  })
    and after.last_pins.all_changes(before.last_pins, (id, _, last) => {
      if last is none { return not after.threads.has(id) }
      last_pin(before, id) <= last_pin(after, id)
    })
}

fn last_pin(db: State, thread_id: Text) -> Int { db.last_pins.get(thread_id) else 0 }

// ## Notebooks

pub fn note_taking(before: State, after: State, by: Author) -> Bool {
  after.notebooks.all_changes(before.notebooks, (id, _, notebook) => {
    stored = notebook else return not after.threads.has(id)
    stored.owner == by.id and before.threads.get(id)?.painter_id == by.id
  })
}

// ## Quotas
// A student's other rows are at most one for each thread or comment, so these bound all that they
// can add. They only test a new row, so someone who is over a quota can still remove one.

pub fn thread_quota(before: State, after: State) -> Bool {
  after.threads.all_changes(before.threads, (_, old_thread, new_thread) => {
    (none, some(opened)) = (old_thread, new_thread) else return true
    after.threads.count_by(it => it.silent_painter, opened.painter_id) <= most_silent_threads
  })
}

// A comment that had another day's date wouldn't count toward today's.
pub fn comment_quota(before: State, after: State, now: Moment) -> Bool {
  after.comments.all_changes(before.comments, ((thread_id, _), _, comment) => {
    added = comment else return true
    in_thread = after.comments.count_by(it => it.in_thread, (added.author_id, thread_id))
    today = after.comments.count_by(it => it.on_day, (added.author_id, time.date(now)))
    added.posted_at == now
      and in_thread <= most_comments_in_thread
      and today <= most_comments_in_day
  })
}
