// These tests break each rule about crits on purpose, as rules.tests does for the rest.
import ../share/stages { Stage }
import ./roles { Role }
import ./rules { choose, end, is_allowed_from, open, post, sample, take_down }
import ./state { Term }

// The crit "empty" has no paintings. Ann has hung "early" in the crit "hanging", and "hung" in
// "looking", where Cy's painting has been taken down. The crit "closed" has lost its paintings.
// Everyone has a thread outside, such as "bo's", that has the crits' list.
fn studio() -> State {
  var db = sample()
  for word in ["airy", "heavy"] {
    term = Term { word: state.Word.of(word) else never, meaning: "" }
    db.word_list.put(word, term)
  }

  for id in ["empty", "hanging", "looking", "closed"] { set_up(edit db, id) }
  set_stage(edit db, "closed", :closed)
  hang(edit db, "hung", "ann", "looking")
  set_stage(edit db, "looking", :looking)
  bar(edit db, "looking", "cy")
  hang(edit db, "early", "ann", "hanging")
  for name in ["ann", "bo", "cy", "di"] { open(edit db, "{name}'s", name) }
  db
}

fn set_up(edit db: State, id: Str) {
  db.crits.put(id, Crit {
    title: "Night",
    brief: "",
    terms: db.word_list.all().values(),
    roll: ["ann", "bo", "cy"],
    set_up_at: Moment.epoch(),
  })
}

fn hang(edit db: State, id: Str, painter_id: Str, crit_id: Text) {
  open(edit db, id, painter_id)
  _ = db.threads.update(id, thread => { thread.crit_id = crit_id })
}

fn move_in(edit db: State, id: Str, crit_id: Text?) {
  _ = db.threads.update(id, thread => { thread = Thread { ..thread, crit_id, move_id: "later" } })
}

fn set_stage(edit db: State, id: Str, stage: Stage) {
  _ = db.crits.update(id, crit => { crit.stage = stage })
}

fn bar(edit db: State, id: Str, painter_id: Text) {
  _ = db.crits.update(id, crit => crit.taken_down.push(painter_id))
}

fn change_roll(edit db: State, id: Str) {
  _ = db.crits.update(id, crit => { crit.roll = ["bo", "di"] })
}

fn is_allowed(user_id: Str, role: Role? = none, make_edit: fn(edit State)) -> Bool {
  is_allowed_from(studio(), user_id, role, make_edit)
}

test "a tutor sets up a crit, with the studio's list" {
  expect is_allowed("tess", db => set_up(edit db, "new"))
  expect not is_allowed("ann", db => set_up(edit db, "new"))
  expect not is_allowed_from(sample(), "tess", none, db => set_up(edit db, "too few words"))
  expect not is_allowed("tess", db => {
    set_up(edit db, "new")
    _ = db.crits.update("new", it => match each(0..2) {
      0 => it.stage = :looking
      else => it.terms.reverse()
    })
  })
}

test "a crit's title, brief and list never change" {
  expect not is_allowed("tess", db => {
    _ = db.crits.update("empty", it => match each(0..4) {
      0 => it.title = "Day"
      1 => it.brief = "Pick lonely."
      2 => it.set_up_at = Moment.epoch() + 1h
      else => it.terms.truncate(3)
    })
  })
}

test "only a tutor who isn't silent in a crit changes its stage or its roll" {
  expect is_allowed("tess", db => change_roll(edit db, "empty"))
  expect not is_allowed("bo", db => change_roll(edit db, "empty"))
  expect is_allowed("ann", role: :tutor, db => change_roll(edit db, "empty"))
  expect not is_allowed("ann", role: :admin, db => change_roll(edit db, "hanging"))
  expect not is_allowed("ann", role: :admin, db => set_stage(edit db, "hanging", :looking))
  expect not is_allowed("bo", db => set_stage(edit db, "hanging", :looking))
}

test "only a tutor deletes a crit, and only one that has no paintings" {
  expect is_allowed("tess", db => db.crits.remove("empty"))
  expect not is_allowed("ann", db => db.crits.remove("empty"))
  expect not is_allowed("tess", db => db.crits.remove("hanging"))
}

test "a student on the roll hangs one painting, until the crit closes" {
  expect is_allowed("bo", db => hang(edit db, "new", "bo", "hanging"))
  expect not is_allowed("di", db => hang(edit db, "new", "di", "hanging"))
  expect not is_allowed("ann", db => hang(edit db, "new", "ann", "hanging"))
  expect not is_allowed("bo", db => hang(edit db, "new", "bo", each("missing", "closed")))
  expect not is_allowed("bo", db => for id in ["one", "two"] { hang(edit db, id, "bo", "hanging") })
  expect is_allowed("ann", db => take_down(edit db, "early"))
}

test "a painting has its crit's list, and never moves out of it or into another" {
  var before = studio()
  before.word_list.remove("airy")
  expect not is_allowed_from(before, "bo", none, db => hang(edit db, "new", "bo", "hanging"))

  crit_id = each(none, some("empty"))
  expect not is_allowed("tess", db => _ =
    db.threads.update("early", it => { it.crit_id = crit_id }))
  expect not is_allowed(each("ann", "tess"), db => move_in(edit db, "early", crit_id))

  // "untouched" was opened when the studio's list was shorter.
  expect not is_allowed("tess", db => move_in(edit db, "untouched", "empty"))
}

test "nobody responds to a crit's painting before the crit begins" {
  expect not is_allowed("bo", db => choose(edit db, "early", "bo"))
  expect not is_allowed("bo", db => post(edit db, "early", "bo"))
  expect not is_allowed("tess", db => end(edit db, "early"))
}

test "a crit begins once it has a painting, and never goes back" {
  expect is_allowed("tess", db => set_stage(edit db, "hanging", :looking))
  expect not is_allowed("tess", db => set_stage(edit db, "empty", :looking))
  expect not is_allowed("tess", db => set_stage(edit db, "empty", :closed))
  expect not is_allowed("tess", db => set_stage(edit db, "looking", :hanging))
  expect not is_allowed("tess", db => set_stage(edit db, "closed", each(:hanging, :looking)))
}

test "once a crit has begun, no student gets a second seal in it" {
  expect is_allowed("bo", db => hang(edit db, "new", "bo", "looking"))
  expect not is_allowed("cy", db => hang(edit db, "new", "cy", "looking"))
  expect not is_allowed("tess", db => _ = db.crits.update("looking", it => it.taken_down.clear()))
  expect not is_allowed("tess", db => take_down(edit db, "hung"))
  for user_id in ["tess", "ann"] {
    expect (user_id == "tess") == is_allowed(user_id, db => {
      take_down(edit db, "hung")
      bar(edit db, "looking", "ann")
    })
  }
}

test "a painter is barred from a crit only as their thread is taken down after it has begun" {
  expect not is_allowed("tess", db => bar(edit db, "looking", each("ann", "bo")))
  expect not is_allowed("tess", db => {
    take_down(edit db, "early")
    bar(edit db, "hanging", "ann")
  })
}

test "only students on the roll choose words in a crit" {
  expect is_allowed("cy", db => choose(edit db, "hung", "cy"))
  expect not is_allowed("di", db => choose(edit db, "hung", "di"))
  expect is_allowed("di", db => post(edit db, "hung", "di"))
}

test "a closed crit has no silent painting, and its roll never changes" {
  expect not is_allowed("tess", db => set_stage(edit db, "looking", :closed))
  expect not is_allowed("tess", db => change_roll(edit db, "closed"))
  expect is_allowed("tess", db => {
    end(edit db, "hung")
    set_stage(edit db, "looking", :closed)
  })
}

test "only its painter or a tutor moves a thread into a crit, once, while it's silent" {
  for user_id in ["bo", "tess", "ann", "wes"] {
    expect (user_id is "bo" | "tess")
      == is_allowed(user_id, db => move_in(edit db, "bo's", "hanging"))
  }

  expect not is_allowed("bo", role: each(:waiting, :tutor), db => move_in(edit db, "bo's", "empty"))

  var before = studio()
  end(edit before, "bo's")
  expect not is_allowed_from(before, "tess", none, db => move_in(edit db, "bo's", "looking"))
}

test "a thread takes its place in the hanging order as it's hung or moved, and keeps it" {
  expect not is_allowed("tess", db => move_in(edit db, "early", "hanging"))
  expect not is_allowed("tess", db => _ = db.threads.update("bo's", it => { it.crit_id = "empty" }))
  expect not is_allowed("bo", db => {
    open(edit db, "new", "bo")
    move_in(edit db, "new", "hanging")
  })
}

test "a thread moves only where its painter could hang" {
  expect is_allowed("tess", db => move_in(edit db, "bo's", each("empty", "hanging", "looking")))
  for (id, crit_id) in [
    ("di's", "hanging"),
    ("ann's", "hanging"),
    ("cy's", "looking"),
    ("bo's", "closed"),
    ("bo's", "missing"),
  ] {
    expect not is_allowed("tess", db => move_in(edit db, id, Text(crit_id)))
  }
}

test "a thread brings no response into a crit before it begins, and no words from off its roll" {
  var before = studio()
  (is_comment, name) = (each(true, false), each("cy", "di"))
  if is_comment { post(edit before, "bo's", name) } else { choose(edit before, "bo's", name) }
  expect not is_allowed_from(before, "bo", none, db => move_in(edit db, "bo's", "hanging"))
  expect (is_comment or name == "cy")
    == is_allowed_from(before, "bo", none, db => move_in(edit db, "bo's", "looking"))
}

// Other rules refuse some of these too, so this asks the one rule.
test "a move changes nothing that's in the thread" {
  var after = sample()
  (id, loss) = each(("silent", 0), ("silent", 1), ("silent", 2), ("silent", 3), ("noted", 4))
  move_in(edit after, id, "looking")
  expect moving_whole(sample(), after)
  match loss {
    0 => after.seals.remove(id)
    1 => after.impressions.remove((id, "bo"))
    2 => after.comments.remove((id, "bos"))
    3 => end(edit after, id)
    else => after.notebooks.remove(id)
  }

  expect not moving_whole(sample(), after)
}
