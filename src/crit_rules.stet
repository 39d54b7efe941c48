// The rules about crits that every change has to follow. Like rules.stet, they don't use
// access.stet.
import ../share/limits { fewest_listed_words }
import ./roles
import ./rules { Author }
import ./state { Crit, State }

pub fn setting_up(before: State, after: State, by: Author) -> Bool {
  after.crits.all_changes(before.crits, (_, old_crit, new_crit) => {
    (none, some(crit)) = (old_crit, new_crit) else return true
    roles.is_tutor(by.rank)
      and crit.stage is :hanging
      and crit.terms == before.word_list.all().values()
      and crit.terms.size >= fewest_listed_words
  })
}

pub fn staying_put(before: State, after: State) -> Bool {
  after.crits.all_changes(before.crits, (_, old_crit, new_crit) => {
    (some(was), some(now)) = (old_crit, new_crit) else return true
    now == Crit { ..was, roll: now.roll }
  })
}

pub fn running(before: State, after: State, by: Author) -> Bool {
  after.crits.all_changes(before.crits, (_, old_crit, new_crit) => {
    (some(was), some(now)) = (old_crit, new_crit) else return true
    now.roll == was.roll or roles.is_tutor(by.rank)
  })
}

pub fn deleting(before: State, after: State, by: Author) -> Bool {
  after.crits.all_changes(before.crits, (_, _, new_crit) => {
    new_crit is not none or roles.is_tutor(by.rank)
  })
}
