// An upgrade of old data, which main runs at each start and test/old_pins.py tests. Earlier
// releases saved no numbers, and showed each pin's place among those in its thread. This gives such
// pins those numbers for good.
import ./pins
import ./state { State }

pub fn give_numbers(edit db: State) {
  for key in db.comments.keys_in(:all) {
    // The rules `pinning` and `fresh_pins` need these.
    invariant every id: Text { (old db).last_pins.row(id) is none or db.last_pins.has(id) }
    invariant every id: Text { last_pin(old db, id) <= last_pin(db, id) }
    invariant every it: (Text, Text) {
      if (old db).pins.has(it) or not db.pins.has(it) {
        db.pins.row(it) == (old db).pins.row(it)
      } else {
        db.comments.row(it)?.spot is not none
          and db.pins.row(it) is some(number)
          and last_pin(old db, it.0) < number <= last_pin(db, it.0)
      }
    }

    if db.comments.get(key)?.spot is not none and not db.pins.has(key) { pins.add(edit db, key) }
  }
}

spec fn last_pin(db: State, thread_id: Text) -> Int { db.last_pins.row(thread_id) else 0 }
