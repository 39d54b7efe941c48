// Who may see and do what. Queries and mutations get their rows from these functions, and don't
// test the user themselves.
import calls
import server/backend { User }
import server/members { Members }
import server/private_rows
import server/private_rows { Private }
import server/store
import ../share/codes { waiting_code }
import ../share/stages { Stage }
import ./roles
import ./state { Comment, Crit, Notes, Roll, Seal, Seat, State, Term, Thread, ThreeWords }

fn check_let_in(user: User) {
  claim succeeds == roles.is_let_in(user.role)

  if not roles.is_let_in(user.role) {
    fail calls.forbidden("A tutor hasn't let you into the studio yet.").with_code(waiting_code)
  }
}

// The terms are in alphabetical order.
pub fn word_list(db: State, user: User) -> List<Term> {
  check_let_in(user)
  db.word_list.all().values()
}

// A thread shows people's names, so a tutor who is a silent painter could speak through one.
pub fn check_may_rename(db: State, tutor_id: Str) {
  if db.threads.count_by(it => it.silent_painter, tutor_id) > 0 {
    fail calls.forbidden("You can't change a name until the silence on your own painting ends.")
  }
}

// ## Threads

pub fn may_open_thread(user: User) -> Bool { roles.is_student(user.role) }

pub fn check_may_open_thread(user: User) {
  check_let_in(user)
  if not may_open_thread(user) { fail calls.forbidden("Only a student can open a thread.") }
}

// A painter who has become a tutor is still just the painter here.
pub fn seat(user: User, saved: Thread) -> Seat {
  if saved.painter_id == user.id { return :painter }
  if roles.is_tutor(user.role) { :tutor } else { :classmate }
}

pub type Action = read | choose_words | comment | keep_notes | end_silence | move

// Says why an action isn't allowed, or none if it is. The first row that matches wins.
table refusal(action: Action, place: Seat, is_silent: Bool) -> Str? {
  :read         | _          | _     => none
  :choose_words | :classmate | true  => none
  :choose_words | :classmate | false => "The silence has ended, so those words weren't counted."
  :choose_words | :painter   | _     => "You can't choose words for your own painting."
  :choose_words | :tutor     | _     => "Only classmates choose words."
  :comment      | :painter   | true  => "You can't post until the tutor ends your silence."
  :comment      | _          | _     => none
  :keep_notes   | :painter   | _     => none
  :keep_notes   | _          | _     => "That notebook is the painter's."
  :end_silence  | :tutor     | true  => none
  :end_silence  | :tutor     | false => "The silence has already been ended."
  :end_silence  | :painter   | _     => "You can't end the silence on your own painting."
  :end_silence  | :classmate | _     => "Only a tutor can end the silence."
  :move         | :classmate | _     => "Only its painter or a tutor can move a thread."
  :move         | _          | true  => none
  :move         | _          | false => "The silence has ended, so this thread can't be moved."
}

// A crit refuses these as well, in its paintings.
table refusal_by_crit(action: Action, stage: Stage, is_on_roll: Bool) -> Str? {
  :choose_words or :comment or :end_silence | :hanging | _     => "The crit hasn't begun yet."
  :choose_words                             | _        | false => "Only students on this crit's roll choose words."
  :move                                     | _        | _     => "This thread is already in a crit."
  _                                         | _        | _     => none
}

fn thread_refusal(user: User, saved: Thread, within: Crit?, action: Action) -> Str? {
  if refusal(action, seat(user, saved), saved.is_silent()) is some(reason) { return reason }
  crit = try within
  refusal_by_crit(action, crit.stage, is_on_roll(user, crit))
}

// Returns none for a thread that's outside any crit.
pub fn crit_of(db: State, saved: Thread) -> Crit? {
  db.crits.get(try saved.crit_id) else panic("a crit that has paintings is never deleted")
}

// The page offers just these, so it never shows a button that the server would refuse.
pub fn allowed(db: State, user: User, saved: Thread) -> List<Action> {
  within = crit_of(db, saved)
  Action.all.filter(action => thread_refusal(user, saved, within, action) is none)
}

// Returns the thread if `user` may do `action` in it. Otherwise the page shows why they may not.
pub fn thread(db: State, user: User, id: Str, action: Action) -> Thread {
  claim if succeeds {
    roles.is_let_in(user.role) and identical(db.threads.row(id), some(result))
  }

  claim if action is :read {
    succeeds == (roles.is_let_in(user.role) and db.threads.has(id))
  }

  check_let_in(user)
  saved = db.threads.get(id) else fail calls.not_found("That thread has been taken down.")
  if action is :read { return saved }

  if thread_refusal(user, saved, crit_of(db, saved), action) is some(reason) {
    fail calls.forbidden(reason)
  }

  saved
}

// Withdrawing a thread and opening another would change the sealed words. So the painter may only
// while there has been no response to learn from, and not once their crit has begun.
pub fn take_down_refusal(db: State, user: User, id: Text, saved: Thread) -> Str? {
  is_untouched = saved.is_silent()
    and db.impressions.count_under(id) == 0
    and db.comments.count_under(id) == 0
    and not saved.has_lost_comment
    and crit_of(db, saved)?.stage is none | some(:hanging)
  match seat(user, saved) {
    :tutor => none
    :painter if is_untouched => none
    :painter => "The critique has begun, so only a tutor can take this thread down."
    :classmate => "Only a tutor can take down someone else's thread."
  }
}

// Returns the thread.
pub fn thread_to_take_down(db: State, user: User, id: Text) -> Thread {
  saved = thread(db, user, id, :read)
  if take_down_refusal(db, user, id, saved) is some(reason) { fail calls.forbidden(reason) }
  saved
}

// Returns their ids, with the newest first.
pub fn silent_threads(db: State, user: User) -> List<Text> {
  check_let_in(user)
  db.threads.all_by(it => it.silent).reversed().keys()
}

// Returns their ids, with the newest first.
pub fn threads_by(db: State, user: User, painter_id: Str) -> List<Text> {
  check_let_in(user)
  db.threads.all_with_key(it => it.painter, painter_id).reversed().keys()
}

const page_size = 24

// Returns a page of their ids, with the last to be revealed first.
pub fn revealed_threads(db: State, user: User, cursor: Str) -> store.Page<Text> {
  check_let_in(user)
  db.threads.all_by(it => it.revealed).reversed().page(cursor, page_size, (id, _) => some(copy id))
}

// Returns the ids of the classmates who have chosen words. That they have is no secret.
pub fn choosers(db: State, user: User, thread_id: Str) -> List<Text> {
  claim succeeds == (roles.is_let_in(user.role) and db.threads.has(thread_id))

  // It lists each classmate who chose in this thread once, and nobody else.
  claim if succeeds {
    result.size == db.impressions.count_under(thread_id)
      and every i in 1..result.size { result[i - 1] < result[i] }
      and every id: Text { result.has(id) == db.impressions.has((thread_id, id)) }
  }

  // The proofs in secrecy.stet need the exact reply, and the exact refusal.
  claim if succeeds {
    db.impressions.keys_in(:under(thread_id)) returns _
      and identical(result, db.impressions.keys_in(:under(thread_id)).map(key => key.1))
  }

  claim if fails reason {
    thread(db, user, thread_id, :read) fails other and identical(reason, other)
  }

  _ = thread(db, user, thread_id, :read)
  db.impressions.keys_in(:under(thread_id)).map(key => key.1)
}

// ## Crits

pub fn may_set_up_crit(user: User) -> Bool { roles.is_tutor(user.role) }

pub fn check_may_set_up_crit(user: User) {
  check_let_in(user)
  if not may_set_up_crit(user) { fail calls.forbidden("Only a tutor can set up a crit.") }
}

pub type CritAction = read | hang | see_progress | change_roll | begin | close | delete

// Says why an action isn't allowed, or none if it is.
fn crit_refusal(db: State, user: User, id: Text, saved: Crit, action: CritAction) -> Str? {
  match action {
    :read => none
    :hang => hanging_obstacle(db, user.id, user.role, id, saved)?.reason(true)
    _ if not roles.is_tutor(user.role) => "Only a tutor runs a crit."
    :see_progress => none
    :delete if db.threads.count_by(it => it.crit, id) > 0 =>
      "A crit that has paintings can't be deleted."
    :delete => none
    _ if saved.stage is :closed => "The crit has closed."
    _ if is_silent_in(db, user, id) =>
      "You can't run this crit while your own painting is silent in it."
    :change_roll => none
    :begin if saved.stage is not :hanging => "The crit has already begun."
    :begin if db.threads.count_by(it => it.crit, id) == 0 =>
      "A crit can't begin until it has a painting."
    :begin => none
    :close if saved.stage is :hanging => "The crit hasn't begun yet."
    :close => none
  }
}

// What keeps a painter from adding a painting to a crit, whether it's hung or moved in.
type Obstacle = closed | off_roll | has_painting | taken_down

fn hanging_obstacle(db: State, painter_id: Text, rank: Int, id: Text, saved: Crit) -> Obstacle? {
  if saved.stage is :closed { return :closed }
  if not (roles.is_student(rank) and saved.roll.has(painter_id)) { return :off_roll }
  if db.threads.count_by(it => it.crit_painter, (id, painter_id)) > 0 { return :has_painting }
  if saved.taken_down.has(painter_id) { return :taken_down }
  none
}

table Obstacle.reason(self, is_to_painter: Bool) -> Str {
  :closed       | _     => "The crit has closed, so nothing more can be hung."
  :off_roll     | _     => "Only students on this crit's roll hang a painting."
  :has_painting | true  => "You already have a painting in this crit."
  :has_painting | false => "The painter already has a painting in this crit."
  :taken_down   | true  => "Your painting was taken down after the crit began, so you can't hang another."
  :taken_down   | false => "The painter's last painting was taken down after the crit began."
}

// Someone who has become a tutor no longer counts, even if nobody has taken them off.
pub fn is_on_roll(user: User, saved: Crit) -> Bool {
  roles.is_student(user.role) and saved.roll.has(user.id)
}

pub fn was_taken_down(user: User, saved: Crit) -> Bool { saved.taken_down.has(user.id) }

fn is_silent_in(db: State, user: User, id: Text) -> Bool {
  claim result == any thread_id: Text {
    db.threads.row(thread_id) is some(thread)
      and thread.crit_id == id
      and thread.painter_id == user.id
      and thread.is_silent()
  }

  hung = db.threads.all_with_key(it => it.crit, id).values()
  hung.any(it => it.painter_id == user.id and it.is_silent())
}

// As with a thread, the page offers just these.
pub fn allowed_in_crit(db: State, user: User, id: Text, saved: Crit) -> List<CritAction> {
  CritAction.all.filter(action => crit_refusal(db, user, id, saved, action) is none)
}

// Returns the crit if `user` may do `action` to it. Otherwise the page shows why they may not.
pub fn crit(db: State, user: User, id: Text, action: CritAction) -> Crit {
  check_let_in(user)
  saved = db.crits.get(id) else fail calls.not_found("That crit has been deleted.")
  if crit_refusal(db, user, id, saved, action) is some(reason) { fail calls.forbidden(reason) }
  saved
}

// Returns their ids, with the newest first.
pub fn crits(db: State, user: User) -> List<Text> {
  check_let_in(user)
  db.crits.all().reversed().keys()
}

// Returns those in which `user` can still hang, and their ids, with the newest first.
pub fn crits_to_hang_in(db: State, user: User) -> List<(Text, Crit)> {
  check_let_in(user)
  crits_open_to(db, user.id, user.role)
}

fn crits_open_to(db: State, painter_id: Text, rank: Int) -> List<(Text, Crit)> {
  db.crits.all().reversed().keys().filter_map(id => {
    saved = try db.crits.get(id)
    if hanging_obstacle(db, painter_id, rank, id, saved) is none {
      some((copy id, saved))
    } else {
      none
    }
  })
}

// Returns the ids of a crit's threads, in the order they were hung or moved in.
pub fn paintings(db: State, user: User, crit_id: Text) -> List<Text> {
  claim succeeds == roles.is_let_in(user.role)
  claim if succeeds {
    every id: Text { result.has(id) == (db.threads.row(id)?.crit_id == crit_id) }
  }

  check_let_in(user)
  db.threads.all_by(it => it.hanging_order).under(crit_id).keys()
}

// Returns none to anyone but a tutor.
pub fn roll(user: User, saved: Crit) -> Roll? {
  if roles.is_tutor(user.role) { saved.roll } else { none }
}

// ## Moves

// Returns the thread if `user` may move it into the crit. Otherwise the page shows why not.
pub fn thread_to_move(db: State, accounts: Members, user: User, id: Text, crit_id: Text) -> Thread {
  saved = thread(db, user, id, :move)
  target = crit(db, user, crit_id, :read)
  rank = painters_rank(accounts, user, saved)
  if hanging_obstacle(db, saved.painter_id, rank, crit_id, target) is some(obstacle) {
    fail calls.forbidden(obstacle.reason(seat(user, saved) is :painter))
  }

  if misfit(db, id, saved, target) is some(reason) { fail calls.forbidden(reason) }
  saved
}

// Returns the crits in which the thread's painter could hang, as `crits_to_hang_in` does.
pub fn crits_for_painter(
  db: State,
  accounts: Members,
  user: User,
  saved: Thread,
) -> List<(Text, Crit)> {
  check_let_in(user)
  crits_open_to(db, saved.painter_id, painters_rank(accounts, user, saved))
}

fn painters_rank(accounts: Members, user: User, saved: Thread) -> Int {
  if saved.painter_id == user.id { return user.role }
  accounts.get(saved.painter_id)?.role else panic("only an unused invitation is ever removed")
}

// Says what in the thread would break a rule of the crit, or none if nothing would. It never looks
// at the seal: to accept another list that has the sealed words would tell the studio about them.
pub fn misfit(db: State, id: Text, saved: Thread, target: Crit) -> Str? {
  if saved.terms != target.terms {
    return "The crit has a different word list, so the painting has to be hung there afresh."
  }

  chosen = db.impressions.keys_in(:under(id))
  if target.stage is :hanging and (chosen.size > 0 or db.comments.count_under(id) > 0) {
    return "This thread already has words or comments, so it has to wait until the crit begins."
  }

  if not chosen.all(key => target.roll.has(key.1)) {
    return "Someone who isn't on the crit's roll has chosen words for this thread."
  }

  none
}

// ## Comments

// A crit makes no difference, since its paintings have no comments until it has begun.
pub fn may_remove_comment(user: User, saved: Thread, comment: Comment) -> Bool {
  refusal(:comment, seat(user, saved), saved.is_silent()) is none
    and (comment.author_id == user.id or seat(user, saved) is :tutor)
}

// It's no mistake to remove one that has gone already.
pub fn check_may_remove_comment(db: State, user: User, thread_id: Text, id: Text) {
  saved = thread(db, user, thread_id, :read)
  if db.comments.get((thread_id, id)) is some(comment)
      and not may_remove_comment(user, saved, comment) {
    fail calls.forbidden("Only its author or a tutor can remove a comment.")
  }
}

// ## Secrets

// Returns none while the seal is someone else's secret.
pub fn seal(db: State, user: User, thread_id: Str) -> Seal? {
  spec row = db.seals.row(thread_id)
  claim (result is not none) == (row is some(it) and is_open_to(db, user, thread_id, it.owner))
  claim if result is not none { result == inside(row) }

  stored = try db.seals.get(thread_id)
  if not may_see_secret(db, user, thread_id, stored.owner) { return none }
  stored.read(private_rows.read_as(stored.owner))
}

// Returns none if the classmate hasn't chosen words, or while those are someone else's secret.
pub fn impression(db: State, user: User, thread_id: Text, classmate_id: Text) -> ThreeWords? {
  spec row = db.impressions.row((thread_id, classmate_id))
  claim (result is not none) == (row is some(it) and is_open_to(db, user, thread_id, it.owner))
  claim if result is not none { result == inside(row)?.words }

  stored = try db.impressions.get((thread_id, classmate_id))
  if not may_see_secret(db, user, thread_id, stored.owner) { return none }
  stored.read(private_rows.read_as(stored.owner))?.words
}

// The reveal doesn't open a notebook.
pub fn notes(db: State, user: User, thread_id: Str) -> Notes? {
  spec row = db.notebooks.row(thread_id)
  claim (result is not none) == (row?.owner == user.id)
  claim if result is not none { result == inside(row)?.text }

  stored = try db.notebooks.get(thread_id)
  stored.read(private_rows.read_as(user.id))?.text
}

// A seal or a classmate's words are their owner's alone until the silence ends.
fn may_see_secret(db: State, user: User, thread_id: Str, owner_id: Str) -> Bool {
  saved = db.threads.get(thread_id) else return false
  roles.is_let_in(user.role) and (owner_id == user.id or not saved.is_silent())
}

// The claims use this, so that they'd notice a mistake in `may_see_secret`.
spec fn is_open_to(db: State, user: User, thread_id: Str, owner_id: Str) -> Bool {
  roles.is_let_in(user.role)
    and db.threads.row(thread_id) is some(saved)
    and (owner_id == user.id or saved.revealed_at is not none)
}

// What a private row holds. Only a claim or a proof can call this.
pub spec fn inside<T>(row: Private<T>?) -> T? {
  stored = try row
  stored.read(private_rows.read_as(stored.owner))
}
