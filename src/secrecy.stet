// Proofs that no query gives a secret away, whether by a reply or by a refusal. Each one changes a
// secret between two calls, and finds the same outcome. Nothing calls them. They don't use
// access.stet to say who is an outsider, so a mistake there can't also be a mistake here.
import calls { CallError }
import error
import server/backend { User }
import server/members { Members }
import server/private_rows { Private }
import ./access
import ./comparison { Comparison }
import ./crits
import ./discussion
import ./impressions
import ./moves
import ./notebook
import ./portfolio
import ./progress
import ./results
import ./roles
import ./state { Impression, Notebook, Notes, Seal, State, Term }
import ./threads
import ./walk
import ./wall
import ./word_list

// Every query that reads the studio, with its arguments. Add a case for each new one.
pub type Query =
  | thread(id: Text)
  | wall(before: Text?)
  | portfolio(painter_id: Text)
  | results(thread_id: Text)
  | impressions(thread_id: Text)
  | discussion(thread_id: Text)
  | notes(thread_id: Text)
  | word_list
  | crit(id: Text)
  | walk(thread_id: Text)
  | progress(crit_id: Text)
  | crits_to_hang_in
  | destinations(thread_id: Text, accounts: Members)

// Whatever a silent painter has sealed, anyone else is sent the same.
pub fn seal_stays_secret(
  edit db: State,
  user: User,
  query: Query,
  id: Text,
  other: Seal,
) -> ProofOnly<Bool> fails nothing {
  claim result

  painter_id = db.seals.get(id)?.owner else return proof_only(true)
  if painter_id == user.id or is_revealed(db, id) { return proof_only(true) }

  before = answer(db, user, query)
  db.seals.put(id, Private(painter_id, other))
  after = answer(db, user, query)
  proof same_answer(old db, db, user, query)
  proof_only(identical(before, after))
}

// Whichever words a classmate has chosen, anyone else is sent the same until the reveal.
pub fn words_stay_secret(
  edit db: State,
  user: User,
  query: Query,
  key: (Text, Text),
  other: Impression,
) -> ProofOnly<Bool> fails nothing {
  claim result

  classmate_id = db.impressions.get(key)?.owner else return proof_only(true)
  if classmate_id == user.id or is_revealed(db, key.0) { return proof_only(true) }

  before = answer(db, user, query)
  db.impressions.put(key, Private(classmate_id, other))
  after = answer(db, user, query)
  proof same_answer(old db, db, user, query)
  proof_only(identical(before, after))
}

// Nobody else can ever tell that a painter has started a notebook, or what they've written in it.
pub fn notes_stay_secret(
  edit db: State,
  user: User,
  query: Query,
  id: Text,
  written: Private<Notebook>,
) -> ProofOnly<Bool> fails nothing {
  claim result

  if written.owner == user.id or db.notebooks.get(id)?.owner == user.id { return proof_only(true) }

  before = answer(db, user, query)
  db.notebooks.put(id, written)
  after = answer(db, user, query)
  proof same_answer(old db, db, user, query)
  proof_only(identical(before, after))
}

// Someone who's waiting gets the same refusal as they would from an empty studio.
pub fn waiting_shows_nothing(db: State, user: User, query: Query) -> ProofOnly<Bool> fails nothing {
  claim result

  if roles.is_let_in(user.role) { return proof_only(true) }

  real = answer(db, user, query)
  empty = answer(State {}, user, query)
  proof_only(real is :refused(_) and identical(real, empty))
}

fn is_revealed(db: State, id: Str) -> Bool { db.threads.get(id)?.revealed_at is not none }

// ## What a user is sent

type Reply =
  | thread(threads.Thread)
  | wall(wall.Wall)
  | portfolio(portfolio.Portfolio)
  | results(Comparison?)
  | impressions(List<impressions.Impression>)
  | discussion(List<discussion.Comment>)
  | notes(Notes)
  | word_list(List<Term>)
  | crit(crits.Crit)
  | walk(walk.Walk?)
  | progress(progress.Progress)
  | crits_to_hang_in(List<wall.ListedCrit>)
  | destinations(List<moves.Destination>)

fn reply_to(db: State, user: User, query: Query) -> Reply {
  match query {
    :thread(id) => :thread(threads.one(user, db, id))
    :wall(before) => :wall(wall.cards(user, db, before))
    :portfolio(id) => :portfolio(portfolio.of_painter(user, db, id))
    :results(id) => :results(results.of_thread(user, db, id))
    :impressions(id) => :impressions(impressions.list(user, db, id))
    :discussion(id) => :discussion(discussion.list(user, db, id))
    :notes(id) => :notes(notebook.notes(user, db, id))
    :word_list => :word_list(word_list.list(user, db))
    :crit(id) => :crit(crits.one(user, db, id))
    :walk(id) => :walk(walk.onward(user, db, id))
    :progress(id) => :progress(progress.of_crit(user, db, id))
    :crits_to_hang_in => :crits_to_hang_in(wall.crits_to_hang_in(user, db))
    :destinations(id, accounts) => :destinations(moves.destinations_in(db, accounts, user, id))
  }
}

type Outcome<T> = replied(T) | refused(CallError) | refused_by_store(error.Error)

fn outcome<T>(call: fn() -> T fails CallError | error.Error) -> Outcome<T> {
  reply = call() catch failure {
    return match failure {
      CallError(refusal) => :refused(refusal)
      error.Error(refusal) => :refused_by_store(refusal)
    }
  }

  :replied(reply)
}

fn answer(db: State, user: User, query: Query) -> Outcome<Reply> {
  outcome(() => reply_to(db, user, query))
}

// ## Lemmas

// The two States differ only in what access.stet hides from the user.
spec fn look_alike(a: State, b: State, user: User) -> Bool {
  identical(a, State { ..b, seals: a.seals, impressions: a.impressions, notebooks: a.notebooks })
    and every id: Text {
      identical(access.seal(a, user, id), access.seal(b, user, id))
    }
    and every id: Text {
      identical(access.notes(a, user, id), access.notes(b, user, id))
    }
    and every id: Text {
      every classmate: Text {
        identical(
          access.impression(a, user, id, classmate),
          access.impression(b, user, id, classmate),
        )
      }
    }
    and every key: (Text, Text) { a.impressions.has(key) == b.impressions.has(key) }
}

proof fn same_answer(a: State, b: State, user: User, query: Query) {
  require look_alike(a, b, user)
  claim if answer(a, user, query) returns x and answer(b, user, query) returns y { identical(x, y) }

  if query is :results(id) { same_results(a, b, user, id) }
  if query is :impressions(id) { same_list(a, b, user, id) }
  if query is :wall(_) | :portfolio(_) | :crit(_) | :walk(_) {
    prove every ids: List<Text> {
      if wall.cards_of(a, user, ids) returns x and wall.cards_of(b, user, ids) returns y {
        identical(x, y)
      }
    } by {
      same_cards(a, b, user, ids)
    }
  }

  if query is :progress(id) { same_progress(a, b, user, id) }
  if query is :destinations(id, accounts) { same_destinations(a, b, accounts, user, id) }
}

proof fn same_destinations(a: State, b: State, accounts: Members, user: User, id: Text) {
  require look_alike(a, b, user)
  claim if moves.destinations_in(a, accounts, user, id) returns x
      and moves.destinations_in(b, accounts, user, id) returns y {
    identical(x, y)
  }

  same_keys(a, b, id)
}

proof fn same_progress(a: State, b: State, user: User, id: Text) {
  require look_alike(a, b, user)
  claim if progress.of_crit(user, a, id) returns x and progress.of_crit(user, b, id) returns y {
    identical(x, y)
  }

  prove every ids: List<Text> {
    if progress.paintings(a, user, ids) returns x and progress.paintings(b, user, ids) returns y {
      identical(x, y)
    }
  } by {
    same_paintings(a, b, user, ids)
  }
}

proof fn same_paintings(a: State, b: State, user: User, ids: [Text]) {
  require look_alike(a, b, user)
  claim if progress.paintings(a, user, ids) returns x
      and progress.paintings(b, user, ids) returns y {
    identical(x, y)
  }

  prove every id: Text {
    if progress.painting(a, user, id) returns x and progress.painting(b, user, id) returns y {
      identical(x, y)
    }
  } by {
    same_choosers(a, b, user, id)
  }
}

proof fn same_cards(a: State, b: State, user: User, ids: [Text]) {
  require look_alike(a, b, user)
  claim if wall.cards_of(a, user, ids) returns x and wall.cards_of(b, user, ids) returns y {
    identical(x, y)
  }

  prove every id: Text {
    if wall.card(a, user, id) returns x and wall.card(b, user, id) returns y { identical(x, y) }
  } by {
    same_choosers(a, b, user, id)
    same_results(a, b, user, id)
  }
}

proof fn same_results(a: State, b: State, user: User, id: Text) {
  require look_alike(a, b, user)
  claim if results.of_thread(user, a, id) returns x and results.of_thread(user, b, id) returns y {
    identical(x, y)
  }

  same_choosers(a, b, user, id)
}

proof fn same_list(a: State, b: State, user: User, id: Text) {
  require look_alike(a, b, user)
  claim if impressions.list(user, a, id) returns x and impressions.list(user, b, id) returns y {
    identical(x, y)
  }

  same_choosers(a, b, user, id)
}

proof fn same_choosers(a: State, b: State, user: User, id: Text) {
  require look_alike(a, b, user)
  claim if access.choosers(a, user, id) returns x and access.choosers(b, user, id) returns y {
    identical(x, y)
  }

  same_keys(a, b, id)
}

proof fn same_keys(a: State, b: State, id: Text) {
  require every key: (Text, Text) { a.impressions.has(key) == b.impressions.has(key) }
  claim identical(a.impressions.keys_in(:under(id)), b.impressions.keys_in(:under(id)))

  same_members_sorted(
    a.impressions.keys_in(:under(id)),
    b.impressions.keys_in(:under(id)),
    (x, y) => x < y,
  )
}
