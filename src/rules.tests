// These tests break each rule on purpose. The mutations never do, so nothing else would notice if a
// rule were weakened or removed.
import server/attachments { fake_file }
import server/backend_uploads { SavedFile }
import server/private_rows { Private }
import server/saved_state
import ./roles { Role }
import ./state { Comment, Impression, Label, Notebook, Seal, Seat, Spot, Term, ThreeWords, Word }

const listed: List<Word> = ["bold", "raw", "still", "warm"]

// Ann has painted several pictures, and only "over" and "unread" have been revealed. Bo has both
// chosen words and commented in "over" and in "silent", and "erased" has lost its only comment.
pub fn sample() -> State {
  var db = State {}
  db.names.put("ann", "Ann")
  db.names.put("di", "Di")
  for word in listed { db.word_list.put(word, Term { word, meaning: "" }) }
  for id in ["silent", "over"] {
    open(edit db, id, "ann")
    choose(edit db, id, "bo")
    post(edit db, id, "bo", comment_id: "bos")
  }

  for id in ["untouched", "noted", "chosen", "discussed", "erased", "unread"] {
    open(edit db, id, "ann")
  }

  note(edit db, "noted", "ann")
  choose(edit db, "chosen", "bo")
  post(edit db, "discussed", "bo", comment_id: "bos")
  mark(edit db, "erased")
  for id in ["over", "unread"] { end(edit db, id) }
  db
}

pub fn open(edit db: State, id: Str, painter_id: Str) {
  label = Label { title: "Harbor", medium: "", place: "" }
  terms = db.word_list.all().values()
  db.threads.put(id, Thread { painter_id, label, terms, opened_at: Moment.epoch() })
  seal(edit db, id, painter_id, ["bold", "raw", "still"])
}

fn seal(edit db: State, id: Str, painter_id: Str, words: ThreeWords) {
  db.seals.put(id, Private(painter_id, Seal { statement: "Home.", words }))
}

pub fn choose(
  edit db: State,
  id: Text,
  classmate_id: Text,
  words: ThreeWords = ["bold", "raw", "warm"],
) {
  db.impressions.put((id, classmate_id), Private(classmate_id, Impression { words }))
}

pub fn post(
  edit db: State,
  id: Text,
  author_id: Text,
  comment_id: Text = "new",
  seat: Seat = :classmate,
) {
  is_before_reveal = db.threads.get(id)?.is_silent() == true
  comment = Comment { author_id, seat, text: "Hm.", posted_at: Moment.epoch(), is_before_reveal }

  db.comments.put((id, comment_id), comment)
}

fn mark(edit db: State, id: Str, has_lost_comment: Bool = true) {
  _ = db.threads.update(id, thread => { thread.has_lost_comment = has_lost_comment })
}

fn remove_comment(edit db: State, id: Text) {
  db.comments.remove((id, "bos"))
  mark(edit db, id)
}

fn note(edit db: State, id: Text, owner_id: Text) {
  db.notebooks.put(id, Private(owner_id, Notebook { text: "Too blue?" }))
}

pub fn take_down(edit db: State, id: Text) {
  db.threads.remove(id)
  db.seals.remove(id)
  db.notebooks.remove(id)
  db.impressions.remove((id, "bo"))
  db.comments.remove((id, "bos"))
}

pub fn end(edit db: State, id: Str) {
  _ = db.threads.update(id, thread => { thread.revealed_at = Moment.epoch() })
}

// Tess is a tutor, Wes is waiting to be let in, and the rest are students, unless `role` is given.
fn is_allowed(user_id: Str, role: Role? = none, make_edit: fn(edit State)) -> Bool {
  is_allowed_from(sample(), user_id, role, make_edit)
}

pub fn is_allowed_from(
  before: State,
  user_id: Str,
  role: Role?,
  make_edit: fn(edit State),
) -> Bool {
  usual: Role = if user_id == "tess" {
    :tutor
  } else if user_id == "wes" {
    :waiting
  } else {
    :student
  }

  var after = copy before
  var tx = saved_state.fake_tx(user_id, Moment.epoch(), (role else usual).rank())
  make_edit(edit after)
  saved_state.run_rules(before, after, edit tx)
  tx.broken_rule is none
}

test "only a tutor changes a name" {
  expect is_allowed("bo", db => db.names.put("bo", "Bo"))
  expect is_allowed("tess", db => db.names.put("ann", "Anna"))
  expect not is_allowed("bo", db => db.names.put("cy", "Cy"))
  expect not is_allowed("ann", db => db.names.put("ann", "It's about grief"))
}

test "a silent painter rewords no name" {
  (role, id) = (each(Role.tutor, Role.admin), each("ann", "di"))
  expect not is_allowed("ann", role: role, db => db.names.put(id, "It's about grief"))
  expect is_allowed("bo", role: role, db => db.names.put(id, "Anna"))
  expect is_allowed("ann", role: role, db => db.names.put("cy", "Cy"))
}

test "only a tutor changes the word list" {
  expect is_allowed("tess", db => db.word_list.remove("raw"))
  expect not is_allowed("ann", db => db.word_list.remove("raw"))
}

test "a student opens a thread in their own name, silent and sealed" {
  expect is_allowed("bo", db => open(edit db, "new", "bo"))
  expect not is_allowed("bo", db => open(edit db, "new", "ann"))
  for other in ["tess", "wes"] {
    expect not is_allowed(other, db => open(edit db, "new", other))
  }

  expect not is_allowed("bo", db => {
    open(edit db, "new", "bo")
    match each(0..6) {
      0 => end(edit db, "new")
      1 => db.seals.remove("new")
      2 => seal(edit db, "new", "ann", ["bold", "raw", "still"])
      3 => seal(edit db, "new", "bo", ["bold", "raw", "loud"])
      4 => _ = db.threads.update("new", thread => { thread.painter_id = "ann" })
      else => _ = db.threads.update("new", thread => thread.terms.truncate(3))
    }
  })
}

test "only a tutor who didn't paint it ends a thread's silence, once" {
  expect is_allowed("tess", db => end(edit db, "silent"))
  expect not is_allowed(each("ann", "bo"), db => end(edit db, "silent"))
  expect not is_allowed("ann", role: :admin, db => end(edit db, "silent"))
  expect not is_allowed("tess", db => _ =
    db.threads.update("over", it => { it.revealed_at = none }))
}

test "a thread's painter, label, photo and list never change" {
  expect not is_allowed(each("ann", "tess"), db => {
    _ = db.threads.update(each("silent", "over"), it => match each(0..5) {
      0 => it.label.title = "Grief"
      1 => it.painter_id = "bo"
      2 => it.opened_at = Moment.epoch() + 1h
      3 => it.photo = SavedFile { file: fake_file(), name: "a.png", media_type: "image/png" }
      else => it.terms.truncate(3)
    })
  })
}

test "a thread remembers that it has lost a comment" {
  user_id = each("bo", "tess")
  expect is_allowed(user_id, db => remove_comment(edit db, "discussed"))
  expect not is_allowed(user_id, db => db.comments.remove((each("discussed", "silent"), "bos")))
  expect not is_allowed(user_id, db => mark(edit db, "erased", has_lost_comment: false))
  expect not is_allowed(user_id, db => mark(edit db, "untouched"))
}

// `remembering` and `choosing` refuse these too, so this asks the one rule.
test "a thread that has had a response never looks untouched again" {
  var after = sample()
  match each(0..3) {
    0 => after.comments.remove(("discussed", "bos"))
    1 => after.impressions.remove(("chosen", "bo"))
    else => mark(edit after, "erased", has_lost_comment: false)
  }

  expect not staying_answered(sample(), after)
}

test "a seal never changes" {
  (user_id, id) = (each("ann", "tess"), each("silent", "over"))
  expect not is_allowed(user_id, db => seal(edit db, id, "ann", ["bold", "raw", "warm"]))
  expect not is_allowed(user_id, db => db.seals.remove(id))
}

test "only a classmate chooses words, for themselves, and before the reveal" {
  changed: ThreeWords = ["raw", "still", "warm"]
  for id in ["bo", "cy"] {
    expect is_allowed(id, db => choose(edit db, "silent", id, words: changed))
    expect not is_allowed(id, db => choose(edit db, "over", id, words: changed))
    expect not is_allowed(id, db => choose(edit db, "missing", id))
  }

  for id in ["ann", "tess", "wes"] {
    expect not is_allowed(id, db => choose(edit db, "silent", id))
  }

  expect not is_allowed("cy", db => choose(edit db, "silent", "bo", words: changed))
  expect not is_allowed("bo", db => {
    (key, owner) = each(("twice", "bo"), ("bo", "ann"))
    db.impressions.put(("silent", key), Private(owner, Impression { words: changed }))
  })

  expect not is_allowed(
    each("bo", "tess"),
    db => db.impressions.remove((each("silent", "over"), "bo")),
  )
}

test "chosen words come from the thread's list" {
  expect not is_allowed("cy", db => choose(edit db, "silent", "cy", words: ["bold", "raw", "loud"]))
}

test "the painter stays silent" {
  role = each(Role.student, Role.admin)
  expect is_allowed("ann", role: role, db => post(edit db, "over", "ann", seat: :painter))
  expect not is_allowed("ann", role: role, db => post(edit db, "silent", "ann", seat: :painter))
  expect not is_allowed("ann", role: role, db => remove_comment(edit db, "silent"))
}

test "a comment is in its author's name, never changes, and only they or a tutor removes it" {
  expect is_allowed("cy", db => post(edit db, "silent", "cy"))
  expect not is_allowed("cy", db => post(edit db, "silent", each("ann", "bo")))
  expect not is_allowed("wes", db => post(edit db, "silent", "wes"))
  expect not is_allowed("ann", role: :waiting, db => post(edit db, "over", "ann", seat: :painter))
  expect not is_allowed("bo", db => _ =
    db.comments.update(("over", "bos"), it => { it.text = "I knew." }))
  expect not is_allowed("cy", db => {
    post(edit db, "over", "cy")
    _ = db.comments.update(("over", "new"), it => { it.is_before_reveal = true })
  })

  expect is_allowed(each("bo", "tess"), db => remove_comment(edit db, "over"))
  expect not is_allowed(each("ann", "cy"), db => remove_comment(edit db, "over"))
}

test "a comment has the seat that its author had in the thread" {
  authors: List<(Text, Role, Seat)> = [
    ("ann", :student, :painter),
    ("ann", :admin, :painter),
    ("bo", :student, :classmate),
    ("tess", :tutor, :tutor),
    ("tess", :admin, :tutor),
  ]

  for (id, role, true_seat) in authors {
    for claimed in Seat.all {
      expect is_allowed(id, role: role, db => post(edit db, "over", id, seat: claimed))
        == (claimed == true_seat)
    }
  }
}

fn point(edit db: State, comment_id: Text, number: Int?) {
  post(edit db, "silent", "cy", comment_id: comment_id)
  _ = db.comments.update(("silent", comment_id), it => { it.spot = Spot { across: 1, down: 2 } })
  if number is some(given) { db.pins.put(("silent", comment_id), given) }
}

// Cy has pin 2 in "silent", which has lost pins 1 and 3.
fn is_allowed_with_pins(make_edit: fn(edit State)) -> Bool {
  var db = sample()
  point(edit db, "cys", 2)
  db.last_pins.put("silent", 3)
  mark(edit db, "silent")
  is_allowed_from(db, "cy", none, make_edit)
}

test "a comment that points to a spot has a pin, whose number never changes" {
  key: (Text, Text) = ("silent", "cys")
  expect is_allowed_with_pins(db => {
    db.comments.remove(key)
    db.pins.remove(key)
  })

  expect not is_allowed_with_pins(db => {
    db.last_pins.put("silent", 4)
    match each(0..5) {
      0 => db.pins.put(key, each(1, 4))
      1 => db.pins.remove(key)
      2 => db.comments.remove(key)
      3 => point(edit db, "new", none)
      else => db.pins.put(("silent", "bos"), 4)
    }
  })
}

test "a pin's number is never used again" {
  (number, last) = (each(1, 3, 4), each(3, 4))
  expect (number == 4 and last == 4) == is_allowed_with_pins(db => {
    point(edit db, "new", number)
    db.last_pins.put("silent", last)
  })

  expect not is_allowed_with_pins(db => db.last_pins.put("silent", 2))
  expect not is_allowed_with_pins(db => db.last_pins.remove("silent"))
}

test "only a tutor takes a thread down, or its painter before anyone has responded" {
  expect is_allowed("ann", db => take_down(edit db, "untouched"))
  expect not is_allowed("bo", db => take_down(edit db, "untouched"))
  for id in ["chosen", "discussed", "erased", "over", "unread"] {
    expect is_allowed("tess", db => take_down(edit db, id))
    expect not is_allowed("ann", role: each(Role.student, Role.admin), db => take_down(edit db, id))
  }
}

test "a thread that's taken down leaves nothing" {
  expect not is_allowed("tess", db => db.threads.remove("untouched"))
  expect not is_allowed("tess", db => {
    id = each("noted", "chosen", "discussed")
    db.threads.remove(id)
    db.seals.remove(id)
  })

  var pinned = sample()
  pinned.last_pins.put("erased", 1)
  expect not is_allowed_from(pinned, "tess", none, db => take_down(edit db, "erased"))
}

test "only the painter writes in their notebook" {
  expect is_allowed("ann", db => note(edit db, "silent", "ann"))
  expect not is_allowed("ann", db => note(edit db, "silent", "bo"))
  expect not is_allowed("tess", db => note(edit db, "silent", each("ann", "tess")))
  expect not is_allowed("tess", db => db.notebooks.remove("noted"))
}

test "a painter has only so many silent threads" {
  count = each(30, 31)
  expect is_allowed("bo", db => for number in 0..count { open(edit db, "new {number}", "bo") })
    == (count == 30)
}

test "a person has only so many comments in a thread, and in a day" {
  ids: List<Text> = ["silent", "over", "untouched", "noted", "chosen", "discussed"]
  (count, thread_count, is_within) =
    each((200, 1, true), (201, 1, false), (1_000, 6, true), (1_001, 6, false))
  expect is_within == is_allowed(
    "cy",
    db => for number in 0..count {
      post(edit db, ids[number % thread_count], "cy", comment_id: "{number}")
    },
  )

  expect not is_allowed("cy", db => {
    post(edit db, "over", "cy")
    _ = db.comments.update(("over", "new"), it => { it.posted_at = Moment.epoch() + 48h })
  })
}
