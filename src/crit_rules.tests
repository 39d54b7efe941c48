// These tests break each rule about crits on purpose, as rules.tests does for the rest.
import ./roles { Role }
import ./rules { is_allowed_from, sample }
import ./state { Term }

// The crit "empty" has no paintings.
fn studio() -> State {
  var db = sample()
  for word in ["airy", "heavy"] {
    term = Term { word: state.Word.of(word) else never, meaning: "" }
    db.word_list.put(word, term)
  }

  set_up(edit db, "empty")
  db
}

fn set_up(edit db: State, id: Str) {
  db.crits.put(id, Crit {
    title: "Night",
    brief: "",
    terms: db.word_list.all().values(),
    roll: ["ann", "bo", "cy"],
    set_up_at: Moment.epoch(),
  })
}

fn change_roll(edit db: State, id: Str) {
  _ = db.crits.update(id, crit => { crit.roll = ["bo", "di"] })
}

fn is_allowed(user_id: Str, role: Role? = none, make_edit: fn(edit State)) -> Bool {
  is_allowed_from(studio(), user_id, role, make_edit)
}

test "a tutor sets up a crit, with the studio's list" {
  expect is_allowed("tess", db => set_up(edit db, "new"))
  expect not is_allowed("ann", db => set_up(edit db, "new"))
  expect not is_allowed_from(sample(), "tess", none, db => set_up(edit db, "too few words"))
  expect not is_allowed("tess", db => {
    set_up(edit db, "new")
    _ = db.crits.update("new", it => match each(0..2) {
      0 => it.stage = :looking
      else => it.terms.reverse()
    })
  })
}

test "a crit's title, brief and list never change" {
  expect not is_allowed("tess", db => {
    _ = db.crits.update("empty", it => match each(0..4) {
      0 => it.title = "Day"
      1 => it.brief = "Pick lonely."
      2 => it.set_up_at = Moment.epoch() + 1h
      else => it.terms.truncate(3)
    })
  })
}

test "only a tutor who isn't silent in a crit changes its stage or its roll" {
  expect is_allowed("tess", db => change_roll(edit db, "empty"))
  expect not is_allowed("bo", db => change_roll(edit db, "empty"))
}

test "only a tutor deletes a crit, and only one that has no paintings" {
  expect is_allowed("tess", db => db.crits.remove("empty"))
  expect not is_allowed("ann", db => db.crits.remove("empty"))
}
