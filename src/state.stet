// What the server saves, and the rules that it follows. Rows are held in memory, and each change is
// synced to a log on disk before the reply is sent.
import json { Json }
import server/members
import server/saved_state
import server/store
import ./roles { Role }

// A form shows the message that follows each `where`.
pub type UserName = Text
  where not it.is_blank() and it.char_count() <= 100, "Enter a name of up to 100 characters."

pub type Word = Text
  where not it.is_blank() and it.char_count() <= 24, "Enter a word of up to 24 letters."

pub type Meaning = Text where it.char_count() <= 80, "Keep the meaning to 80 characters."

// A word on the tutor's list, and what it means in this studio, which may be blank.
pub data Term { key word: Word, meaning: Meaning }

pub Term is Json

pub type State {
  // By user id. Show these to others, and not email addresses.
  pub names: store.Table<Text, UserName> = store.Table(),
  pub word_list: store.Table<Text, Term> = store.Table(),  // by word
}

pub State is store.Tables

pub const database = saved_state.Database<State>.new()

// Users sign in with an email address that they've shown is theirs. Their session is in a cookie.
pub const store_options: saved_state.Options = saved_state.Options {
  members: members.Options {
    token_transport: :cookie,
    names: :confirmed_emails,
    // So that an admin who leaves can be removed by another. Any admin can then demote or disable
    // the rest, so say that in your README.
    top_role: Role.admin.rank(),
  },
}

pub State is saved_state.Stored {
  keeps_members = true
  keeps_jobs = true
  staff_role = Role.tutor.rank()  // The lowest rank for an export that takes `Staff`.

  // This runs after every change, whichever mutation, job or sign-up made it. If a rule is broken,
  // nothing is saved. To add a rule, copy one of these, and test it in state.tests.
  fn rules(before: State, after: State, edit tx: saved_state.Tx) {
    // A new table won't compile until it's listed here. Give it a rule, or write `name: _`.
    State { names, word_list } = after

    is_first_name = names.all_changes(before.names, (id, old_name, _) => {
      id == tx.user_id and old_name is none
    })

    tx.guard_rule("only a tutor changes a name", is_first_name or roles.is_tutor(tx.role))

    is_list_unchanged = word_list.all_changes(before.word_list, (_, _, _) => false)
    kept_word_list = tx.keeps_rule(
      "only a tutor changes the word list",
      is_list_unchanged or roles.is_tutor(tx.role),
    )
    proved require kept_word_list
  }
}
