// A comment that points to a spot shows as a numbered pin. The spot is in the comment, but the
// number is in `State.pins`, under the comment's key. That's because numbers were first saved in a
// later release, and old_pins.stet has to give them to old comments, which `rules.commenting` lets
// nothing rewrite.
import ./state { State }

// Gives the comment its thread's next number. `key` is the thread's id, and then the comment's.
pub fn add(edit db: State, key: (Text, Text)) {
  next = (db.last_pins.get(key.0) else 0) + 1
  db.pins.insert(key, next)
  db.last_pins.put(key.0, next)
}

pub fn number(db: State, key: (Text, Text)) -> Int {
  db.pins.get(key) else panic("every spot has a number")
}
