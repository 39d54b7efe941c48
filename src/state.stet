// What the server saves, and the rules that it follows. Rows are held in memory, and each change is
// synced to a log on disk before the reply is sent.
import json { Json }
import time
import server/attachments
import server/backend_uploads { SavedFile }
import server/members
import server/private_rows { Private }
import server/saved_state
import server/store
import ../share/limits { fewest_on_roll, most_on_roll }
import ../share/stages { Stage }
import ./crit_rules
import ./roles { Role }
import ./rules { Author }

// A form shows the message that follows each `where`.
pub type UserName = Text
  where not it.is_blank() and it.char_count() <= 100, "Enter a name of up to 100 characters."

pub type Word = Text
  where not it.is_blank() and it.char_count() <= 24, "Enter a word of up to 24 letters."

pub type Meaning = Text where it.char_count() <= 80, "Keep the meaning to 80 characters."

// A word on the tutor's list, and what it means in this studio, which may be blank.
pub data Term { key word: Word, meaning: Meaning }

pub Term is Json

pub type ThreeWords = List<Word>
  where it.size == 3 and it[0] != it[1] and it[0] != it[2] and it[1] != it[2],
    "Choose three different words."

pub type Title = Text
  where not it.is_blank() and it.char_count() <= 100, "Enter a title of up to 100 characters."

pub type Detail = Text where it.char_count() <= 100, "Keep this to 100 characters."

pub type Statement = Text
  where not it.is_blank() and it.char_count() <= 2_000,
    "Write a statement of up to 2,000 characters."

// The card beside a painting. `place` says where in the studio it hangs.
pub data Label { title: Title, medium: Detail, place: Detail }

pub Label is Json

pub type Brief = Text where it.char_count() <= 2_000, "Keep the brief to 2,000 characters."

// The ids of the students who take part in a crit.
pub type Roll = List<Text>
  where fewest_on_roll <= it.size <= most_on_roll and Set.of(it).size == it.size,
    "Put 2 to 60 different students on the roll."

// Each painting in a crit starts with a copy of its `terms`.
pub data Crit {
  title: Title,
  brief: Brief,
  terms: List<Term>,
  roll: Roll,
  set_up_at: Moment,
  stage: Stage = :hanging,

  // The painters whose threads were taken down after it began. It's apart from the roll, so that no
  // change to that gives them a second seal.
  taken_down: List<Text> = [],
}

// A thread has its own copy of the word list, so that everyone in it chooses from the same words.
pub data Thread {
  painter_id: Text,
  label: Label,
  photo: SavedFile? = none,
  terms: List<Term>,
  opened_at: Moment,
  revealed_at: Moment? = none,
  has_lost_comment: Bool = false,  // The painter may have read one that's since been removed.
  crit_id: Text? = none,

  // An id that was made as it moved into its crit, and so sorts after those of earlier paintings.
  move_id: Text? = none,
}

// The rules and the mutations both call these two, so only their claims would notice a mistake.
pub fn Thread.is_silent(self) -> Bool {
  claim result == (@revealed_at is none)

  @revealed_at is none
}

pub fn Thread.offers(self, word: Str) -> Bool {
  claim result == any term in @terms { term.word == word }

  @terms.any(term => term.word == word)
}

pub data ThreadIndexes {
  painter: store.Index<Text>,
  silent_painter: store.Index<Text>,
  silent: store.Index<Moment>,
  revealed: store.Index<Moment>,
  crit: store.Index<Text>,
  crit_painter: store.Index<(Text, Text)>,
  hanging_order: store.Index<(Text, Text)>,
}

pub ThreadIndexes is store.Indexes<Text, Thread> {
  fn add_keys(edit self, id: Text, thread: Thread) {
    @painter.add(thread.painter_id)
    if thread.crit_id is some(crit_id) {
      @crit.add(crit_id)
      @crit_painter.add((crit_id, thread.painter_id))
      @hanging_order.add((crit_id, thread.move_id else id))
    }

    if thread.revealed_at is some(at) {
      @revealed.add(at)
    } else {
      @silent.add(thread.opened_at)
      @silent_painter.add(thread.painter_id)
    }
  }
}

pub type Threads = store.Table<Text, Thread, store.InMemory, ThreadIndexes>

// What the painter meant.
pub data Seal { statement: Statement, words: ThreeWords }

// What a classmate saw.
pub data Impression { words: ThreeWords }

// The part that someone plays in one thread.
pub type Seat = painter | classmate | tutor

pub type CommentText = Text
  where not it.is_blank() and it.char_count() <= 4_000, "Write a comment of up to 4,000 characters."

pub type Percent = Int where 0 <= it <= 100

// A place on a photo, measured from its top left corner.
pub data Spot { across: Percent, down: Percent }

pub Spot is Json

// `seat` is the one that its author had at the time.
pub data Comment {
  author_id: Text,
  seat: Seat,
  text: CommentText,
  posted_at: Moment,
  is_before_reveal: Bool,
  reply_to: Text? = none,
  spot: Spot? = none,  // Its pin's number is in `State.pins`.
}

// Each key begins with the author's id. It's followed by the thread's, or by the date in UTC.
pub data CommentIndexes {
  in_thread: store.Index<(Text, Text)>,
  on_day: store.Index<(Text, time.Date)>,
}

pub CommentIndexes is store.Indexes<(Text, Text), Comment> {
  fn add_keys(edit self, key: (Text, Text), comment: Comment) {
    @in_thread.add((comment.author_id, key.0))
    @on_day.add((comment.author_id, time.date(comment.posted_at)))
  }
}

// No two pins in a thread have the same number.
pub data PinIndexes { number: store.Index<(Text, Int)> }

pub PinIndexes is store.Indexes<(Text, Text), Int> {
  fn add_keys(edit self, key: (Text, Text), number: Int) { @number.add_unique((key.0, number)) }
}

pub type Notes = Text where it.char_count() <= 10_000, "Keep your notes to 10,000 characters."

pub data Notebook { text: Notes }

// Only access.stet and the rules can look inside a private row (see main.stet).
pub type State {
  // By user id. Show these to others, and not email addresses.
  pub names: store.Table<Text, UserName> = store.Table(),
  pub word_list: store.Table<Text, Term> = store.Table(),       // by word
  pub crits: store.Table<Text, Crit> = store.Table(),           // by id
  pub threads: Threads = store.Table(),                         // by id
  pub seals: store.Table<Text, Private<Seal>> = store.Table(),  // by thread id

  // By thread id and then the classmate's id, so that nobody counts twice.
  pub impressions: store.Table<(Text, Text), Private<Impression>> = store.Table(),

  // By thread id and then id.
  pub comments: store.Table<(Text, Text), Comment, store.InMemory, CommentIndexes> = store.Table(),
  pub notebooks: store.Table<Text, Private<Notebook>> = store.Table(),  // by thread id

  // The number of each comment that points to a spot, by that comment's key. pins.stet says why it
  // isn't in the comment.
  pub pins: store.Table<(Text, Text), Int, store.InMemory, PinIndexes> = store.Table(),

  // By thread id. It's the highest number that a pin there has had, even one that has been removed.
  pub last_pins: store.Table<Text, Int> = store.Table(),
}

pub State is store.Tables

// The mutations' claims use these two, so that they'd notice a mistake in access.stet.
pub spec fn State.is_waiting_to_begin(self, thread: Thread) -> Bool {
  thread.crit_id is some(id) and @crits.row(id)?.stage is some(:hanging)
}

pub spec fn State.is_off_roll(self, thread: Thread, user_id: Text) -> Bool {
  thread.crit_id is some(id) and @crits.row(id) is some(crit) and not crit.roll.has(user_id)
}

pub const database = saved_state.Database<State>.new()

// Users sign in with an email address that they've shown is theirs. Their session is in a cookie.
pub const store_options: saved_state.Options = saved_state.Options {
  members: members.Options {
    token_transport: :cookie,
    names: :confirmed_emails,
    // So that an admin who leaves can be removed by another. Any admin can then demote or disable
    // the rest.
    top_role: Role.admin.rank(),
  },
  // This is several hundred photos, and keeps one student from filling the disk.
  files: attachments.Options { max_bytes_per_owner: 500_000_000, max_files_per_owner: 1_000 },
}

pub State is saved_state.Stored {
  keeps_members = true
  keeps_jobs = true
  keeps_files = true
  staff_role = Role.tutor.rank()  // The lowest rank for an export that takes `Staff`.

  // This runs after every change, whichever mutation, job or sign-up made it. If a rule is broken,
  // nothing is saved. `stet prove` shows that no mutation breaks one that has a `proved require`.
  // The rules have the same sections, and the same order, as in their files.
  fn rules(before: State, after: State, edit tx: saved_state.Tx) {
    // A new table won't compile until it's listed here. Give it a rule too.
    State {
      names: _,
      word_list: _,
      crits: _,
      threads: _,
      seals: _,
      impressions: _,
      comments: _,
      notebooks: _,
      pins: _,
      last_pins: _,
    } = after

    by = Author { id: tx.user_id, rank: tx.role }

    // ## Names and the word list (rules.stet)

    names = tx.keeps_rule("only a tutor changes a name", rules.names(before, after, by))
    proved require names

    silence_in_names =
      tx.keeps_rule("a silent painter rewords no name", rules.silence_in_names(before, after, by))
    proved require silence_in_names

    word_list =
      tx.keeps_rule("only a tutor changes the word list", rules.word_list(before, after, by))
    proved require word_list

    // ## Threads (rules.stet)

    opening = tx.keeps_rule(
      "a student opens a thread in their own name, silent and sealed",
      rules.opening(before, after, by),
    )
    proved require opening

    ending = tx.keeps_rule(
      "only a tutor who didn't paint it ends a thread's silence, once",
      rules.ending(before, after, by),
    )
    proved require ending

    staying_put = tx.keeps_rule(
      "a thread's painter, label, photo and list never change",
      rules.staying_put(before, after),
    )
    proved require staying_put

    remembering = tx.keeps_rule(
      "a thread remembers that it has lost a comment",
      rules.remembering(before, after),
    )
    proved require remembering

    taking_down = tx.keeps_rule(
      "only a tutor takes a thread down, or its painter before anyone has responded",
      rules.taking_down(before, after, by),
    )
    proved require taking_down

    staying_answered = tx.keeps_rule(
      "a thread that has had a response never looks untouched again",
      rules.staying_answered(before, after),
    )
    proved require staying_answered

    leaves_nothing = tx.keeps_rule(
      "a thread that's taken down leaves nothing",
      rules.leaves_nothing(before, after),
    )
    proved require leaves_nothing

    // ## Seals (rules.stet)

    sealing = tx.keeps_rule("a seal never changes", rules.sealing(before, after))
    proved require sealing

    sealed_words =
      tx.keeps_rule("sealed words come from the thread's list", rules.sealed_words(before, after))
    proved require sealed_words

    // ## Classmates' words (rules.stet)

    choosing = tx.keeps_rule(
      "only a classmate chooses words, for themselves, and before the reveal",
      rules.choosing(before, after, by),
    )
    proved require choosing

    chosen_words =
      tx.keeps_rule("chosen words come from the thread's list", rules.chosen_words(before, after))
    proved require chosen_words

    // ## Comments (rules.stet)

    silence = tx.keeps_rule("the painter stays silent", rules.silence(before, after, by))
    proved require silence

    commenting = tx.keeps_rule(
      "a comment is in its author's name, never changes, and only they or a tutor removes it",
      rules.commenting(before, after, by),
    )
    proved require commenting

    seating = tx.keeps_rule(
      "a comment has the seat that its author had in the thread",
      rules.seating(before, after, by),
    )
    proved require seating

    // ## Pins (rules.stet)

    pinning = tx.keeps_rule(
      "a comment that points to a spot has a pin, whose number never changes",
      rules.pinning(before, after),
    )
    proved require pinning

    fresh_pins =
      tx.keeps_rule("a pin's number is never used again", rules.fresh_pins(before, after))
    proved require fresh_pins

    // ## Notebooks (rules.stet)

    note_taking = tx.keeps_rule(
      "only the painter writes in their notebook",
      rules.note_taking(before, after, by),
    )
    proved require note_taking

    // ## Quotas (rules.stet)

    thread_quota =
      tx.keeps_rule("a painter has only so many silent threads", rules.thread_quota(before, after))
    proved require thread_quota

    comment_quota = tx.keeps_rule(
      "a person has only so many comments in a thread, and in a day",
      rules.comment_quota(before, after, tx.now),
    )
    proved require comment_quota

    // ## Crits (crit_rules.stet)

    setting_up = tx.keeps_rule(
      "a tutor sets up a crit, with the studio's list",
      crit_rules.setting_up(before, after, by),
    )
    proved require setting_up

    crit_staying_put = tx.keeps_rule(
      "a crit's title, brief and list never change",
      crit_rules.staying_put(before, after),
    )
    proved require crit_staying_put

    running = tx.keeps_rule(
      "only a tutor who isn't silent in a crit changes its stage or its roll",
      crit_rules.running(before, after, by),
    )
    proved require running

    changing_stage = tx.keeps_rule(
      "a crit begins once it has a painting, and never goes back",
      crit_rules.changing_stage(before, after),
    )
    proved require changing_stage

    closing = tx.keeps_rule(
      "a closed crit has no silent painting, and its roll never changes",
      crit_rules.closing(before, after),
    )
    proved require closing

    deleting = tx.keeps_rule(
      "only a tutor deletes a crit, and only one that has no paintings",
      crit_rules.deleting(before, after, by),
    )
    proved require deleting

    // ## Paintings (crit_rules.stet)

    hanging = tx.keeps_rule(
      "a student on the roll hangs one painting, until the crit closes",
      crit_rules.hanging(before, after),
    )
    proved require hanging

    waiting_to_begin = tx.keeps_rule(
      "nobody responds to a crit's painting before the crit begins",
      crit_rules.waiting_to_begin(before, after),
    )
    proved require waiting_to_begin

    one_seal = tx.keeps_rule(
      "once a crit has begun, no student gets a second seal in it",
      crit_rules.one_seal(before, after, by),
    )
    proved require one_seal

    barring = tx.keeps_rule(
      "a painter is barred from a crit only as their thread is taken down after it has begun",
      crit_rules.barring(before, after),
    )
    proved require barring

    choosing_on_roll = tx.keeps_rule(
      "only students on the roll choose words in a crit",
      crit_rules.choosing_on_roll(before, after),
    )
    proved require choosing_on_roll

    // ## Moves (crit_rules.stet)

    moving_in = tx.keeps_rule(
      "only its painter or a tutor moves a thread into a crit, once, while it's silent",
      crit_rules.moving_in(before, after, by),
    )
    proved require moving_in

    moving_whole = tx.keeps_rule(
      "a move changes nothing that's in the thread",
      crit_rules.moving_whole(before, after),
    )
    proved require moving_whole

    moving_responses = tx.keeps_rule(
      "a thread brings no response into a crit before it begins, and no words from off its roll",
      crit_rules.moving_responses(before, after),
    )
    proved require moving_responses
  }
}
