// A thread is the critique of one painting. It opens in silence, which a tutor ends.
import calls
import server/backend { After, Tx, User }
import server/backend_uploads { SavedFile }
import server/private_rows { Private }
import ../share/limits { fewest_listed_words, most_silent_threads }
import ../share/stages { Stage }
import ./access { Action }
import ./account
import ./roles
import ./state { Label, Roll, Seat, State, Statement, Term, ThreeWords, Title }

pub data Seal { statement: Statement, words: ThreeWords }

// The crit that a thread is in. `roll` is none for anyone but a tutor.
pub data InCrit { id: Text, title: Title, stage: Stage, is_on_roll: Bool, roll: Roll? }

// `seal` is none while it's someone else's secret.
pub data Thread {
  id: Text,
  label: Label,
  has_photo: Bool,
  painter_id: Text,
  painter: Text,
  crit: InCrit?,
  terms: List<Term>,
  opened_at: Moment,
  revealed_at: Moment?,
  seal: Seal?,
  seat: Seat,
  allowed: List<Action>,
  may_take_down: Bool,
}

export query one(user: User, db: State, id: Text) -> Thread {
  claim if succeeds and result.seal is some(shown) { is_sealed(db, id, shown) }
  claim if succeeds and db.threads.row(id)?.revealed_at is not none {
    (result.seal is not none) == db.seals.has(id)
  }

  saved = access.thread(db, user, id, :read)
  Thread {
    id,
    label: saved.label,
    has_photo: saved.photo is not none,
    painter_id: saved.painter_id,
    painter: account.name_of(db, saved.painter_id),
    crit: in_crit(db, user, saved),
    terms: saved.terms,
    opened_at: saved.opened_at,
    revealed_at: saved.revealed_at,
    seal: access.seal(db, user, id).map(it => Seal { statement: it.statement, words: it.words }),
    seat: access.seat(user, saved),
    allowed: access.allowed(db, user, saved),
    may_take_down: access.take_down_refusal(db, user, id, saved) is none,
  }
}

fn in_crit(db: State, user: User, saved: state.Thread) -> InCrit? {
  crit = try access.crit_of(db, saved)
  InCrit {
    id: try saved.crit_id,
    title: crit.title,
    stage: crit.stage,
    is_on_roll: access.is_on_roll(user, crit),
    roll: access.roll(user, crit),
  }
}

pub data NewThread { label: Label, seal: Seal }

pub type Photo = calls.Upload<8_000_000>

// Returns the new thread's id. With a `crit_id`, it's hung in that crit. The photo is stored first,
// and then Opening's `save` is the transaction.
export mutation open(
  user: User,
  crit_id: Text?,
  photo: Photo?,
  thread: NewThread,
) -> After<Opening, Text> {
  claim if succeeds {
    result.value.seal == thread.seal and result.value.crit_id == crit_id
  }

  access.check_may_open_thread(user)  // so that a stranger's file isn't even stored
  After(Opening { crit_id, photo, label: thread.label, seal: thread.seal })
}

data Opening { crit_id: Text?, photo: Photo?, label: Label, seal: Seal }

Opening is backend_uploads.Change {
  fn save(self, user: User, edit db: State, edit tx: Tx, file: SavedFile?) -> Text {
    claim if succeeds { is_sealed(db, result, @seal) }
    claim if succeeds {
      db.threads.row(result) is some(opened) and opened.crit_id == @crit_id
    }

    access.check_may_open_thread(user)
    if file?.is_picture() == false {
      fail calls.invalid("Choose a photo that's a JPEG, PNG, GIF or WebP.")
    }

    if db.threads.count_by(it => it.silent_painter, user.id) >= most_silent_threads {
      fail calls.invalid(
        "You have {most_silent_threads} paintings in silence. Wait for your tutor to end one."
      )
    }

    terms = match @crit_id {
      some(crit_id) => access.crit(db, user, crit_id, :hang).terms
      none => db.word_list.all().values()
    }

    if terms.size < fewest_listed_words {
      fail calls.invalid("The word list is too short. Ask your tutor to add to it.")
    }

    thread = state.Thread {
      painter_id: user.id,
      label: @label,
      photo: file,
      terms,
      opened_at: tx.now,
      crit_id: @crit_id,
    }

    check_offered(thread, @seal.words)

    id = tx.new_id()
    db.threads.insert(id, thread)
    db.seals.insert(id, Private(user.id, state.Seal {
      statement: @seal.statement,
      words: @seal.words,
    }))

    id
  }
}

// True if this is the statement, and these are the words, that are saved for the thread.
spec fn is_sealed(db: State, id: Text, seal: Seal) -> Bool {
  access.inside(db.seals.row(id)) is some(saved)
    and saved.statement == seal.statement
    and saved.words == seal.words
}

pub fn check_offered(thread: state.Thread, words: ThreeWords) {
  if words.first_where(word => not thread.offers(word)) is some(stray) {
    fail calls.invalid("“{stray}” isn't on the tutor's list. Choose another word.")
  }
}

export mutation end_silence(user: User, edit db: State, edit tx: Tx, id: Text) {
  claim succeeds
    == (roles.is_tutor(user.role)
      and (old db).threads.row(id) is some(thread)
      and thread.painter_id != user.id
      and thread.is_silent()
      and not (old db).is_waiting_to_begin(thread))
  claim if succeeds { db.threads.row(id)?.revealed_at is not none }

  saved = access.thread(db, user, id, :end_silence)
  db.threads.put(id, state.Thread { ..saved, revealed_at: tx.now })
}

// `was_warned` says that the confirmation told the tutor that the painter can't hang another.
export mutation take_down(user: User, edit db: State, id: Text, was_warned: Bool = false) {
  claim if succeeds { not db.threads.has(id) }
  claim if fails { identical(db, old db) }

  // Without the warning, nobody is barred from a crit in which anyone can still hang.
  claim every crit_id: Text {
    if not was_warned and db.crits.row(crit_id) is some(crit) and crit.stage is not :closed {
      (old db).crits.row(crit_id)?.taken_down == crit.taken_down
    }
  }

  // A tutor is refused for no other reason.
  claim if roles.is_tutor(user.role)
      and (old db).threads.row(id) is some(thread)
      and thread.painter_id != user.id
      and (was_warned
        or not (thread.crit_id is some(it) and (old db).crits.row(it)?.stage is some(:looking))) {
    succeeds
  }

  saved = access.thread_to_take_down(db, user, id)
  stage = access.crit_of(db, saved)?.stage
  if stage?.take_down_needs_warning() == true and not was_warned { fail calls.invalid(not_warned) }
  if stage?.take_down_bars() == true { bar_painter(edit db, id, saved) }
  delete_rows(edit db, id)
}

const not_warned = "Nothing was deleted. This painting is now in a crit that has begun, so its painter couldn't hang another. To take it down anyway, press the button again."

fn bar_painter(edit db: State, id: Text, thread: state.Thread) {
  proved require identical(db.threads.row(id), some(thread))

  crit_id = thread.crit_id else panic("only a crit's painting has a stage")

  // The rule `barring` needs to know that it's this painter's thread that goes.
  prove db.threads.all_with_key(it => it.crit_painter, (crit_id, thread.painter_id)).keys().has(id)
  _ = db.crits.update(crit_id, crit => crit.taken_down.push(thread.painter_id))
}

// Stet deletes the photo, since no row then refers to it.
fn delete_rows(edit db: State, id: Text) {
  db.threads.remove(id)
  db.seals.remove(id)
  db.notebooks.remove(id)
  _ = db.impressions.remove_range(:under(id))
  _ = db.comments.remove_range(:under(id))
  _ = db.pins.remove_range(:under(id))
  db.last_pins.remove(id)
}
