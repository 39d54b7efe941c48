// These tests break each rule in `State.rules` on purpose. The mutations never do, so nothing else
// would notice if a rule were weakened or removed. The same works for a rule that you add.

// Returns whether the rules let `user_id` make this edit.
fn is_allowed(user_id: Str, role: Int = 0, make_edit: fn(edit State)) -> Bool {
  var before = State {}
  before.names.put("cy", "Cy")
  var after = copy before, tx = saved_state.fake_tx(user_id, Moment.epoch(), role)
  make_edit(edit after)
  saved_state.run_rules(before, after, edit tx)
  tx.broken_rule is none  // It's an Error, whose text() is the rule's message, or else its name.
}

test "only a tutor changes a name" {
  expect is_allowed("ann", current => current.names.put("ann", "Ann"))
  expect not is_allowed("bo", current => current.names.put("ann", "Ann"))
  expect not is_allowed("cy", current => current.names.put("cy", "It's about grief"))
  expect is_allowed("bo", Role.tutor.rank(), current => current.names.put("ann", "Ann"))
}

test "only a tutor changes the word list" {
  term = Term { word: "tender", meaning: "" }
  expect is_allowed("tess", Role.tutor.rank(), db => db.word_list.put("tender", term))
  expect not is_allowed("ann", db => db.word_list.put("tender", term))
}
