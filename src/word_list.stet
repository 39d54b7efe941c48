// The tutor's list, from which painters and classmates choose their words.
import calls { Edit }
import unicode
import server/backend { Staff, User }
import ../share/limits { most_listed_words }
import ./access
import ./state { State }

pub type Word = state.Word
pub type Meaning = state.Meaning
pub type Term = state.Term

export query list(user: User, db: State) -> List<Term> { access.word_list(db, user) }

export mutation add(_: Staff, edit db: State, word: Word, meaning: Meaning) {
  listed = as_listed(word)
  reading = as_read(listed)
  if reading.is_empty() { fail calls.invalid(not_a_word, field: "word") }
  if db.word_list.all().keys().first_where(other => as_read(other) == reading) is some(other) {
    fail calls.invalid("“{other}” is already on the list.", field: "word")
  }

  if db.word_list.size() >= most_listed_words {
    fail calls.invalid("The list is full at {most_listed_words} words. Remove one to make room.")
  }

  db.word_list.insert(listed, Term { word: listed, meaning })
}

const not_a_word = "Enter a word of up to 24 letters."

// `unicode.words` would take a byte order mark for a space, and cut the word in two.
fn as_listed(typed: Word) -> Word {
  Word.of(tidied(typed.replace("\u{feff}", ""))) else fail calls.invalid(not_a_word, field: "word")
}

// Two words that read the same would split the class's count between them. This is only for
// comparing, since some scripts need their hidden marks to be drawn properly.
fn as_read(word: Str) -> Text {
  visible = unicode.split_where(word, unicode.is_default_ignorable).join("")
  tidied(unicode.nfkc(visible))
}

fn tidied(word: Str) -> Text { unicode.lower(unicode.nfc(unicode.words(word).join(" "))) }

export mutation set_meaning(
  _: Staff,
  edit db: State,
  word: Word,
  change: Edit<Meaning>,
) -> Meaning {
  saved = db.word_list.get(word) else fail calls.not_found("“{word}” is no longer on the list.")
  meaning = change.over(saved.meaning)
  db.word_list.put(word, Term { word, meaning })
  meaning
}

export mutation remove(_: Staff, edit db: State, word: Word) { db.word_list.remove(word) }

// Gives a new studio something to start from.
export mutation add_suggested(_: Staff, edit db: State) {
  if db.word_list.size() > 0 { fail calls.invalid("Someone has already started the list.") }
  for term in suggested_terms { db.word_list.put(term.word, term) }
}

const suggested_terms: List<Term> = [
  Term { word: "airy", meaning: "Open, with room to breathe" },
  Term { word: "austere", meaning: "Stripped back to what it needs" },
  Term { word: "bold", meaning: "Sure of itself, and not asking permission" },
  Term { word: "brooding", meaning: "Dark, with something held in" },
  Term { word: "crowded", meaning: "Pressing against its own edges" },
  Term { word: "distant", meaning: "Keeps you at arm's length" },
  Term { word: "dreamlike", meaning: "Follows a logic of its own" },
  Term { word: "fragile", meaning: "Might come apart if you touched it" },
  Term { word: "heavy", meaning: "You feel its weight" },
  Term { word: "intimate", meaning: "Meant for one person, up close" },
  Term { word: "joyful", meaning: "Glad to be here" },
  Term { word: "lonely", meaning: "Someone or something is missing" },
  Term { word: "luminous", meaning: "Seems lit from inside" },
  Term { word: "nostalgic", meaning: "Looks back, and misses what it sees" },
  Term { word: "playful", meaning: "Enjoys its own game" },
  Term { word: "raw", meaning: "Shows how it was made, unsmoothed" },
  Term { word: "restless", meaning: "Never lets the eye settle" },
  Term { word: "solemn", meaning: "Asks you to lower your voice" },
  Term { word: "still", meaning: "Nothing moves, and nothing is about to" },
  Term { word: "tender", meaning: "Handles its subject with care" },
  Term { word: "tense", meaning: "Something is about to give" },
  Term { word: "uneasy", meaning: "Not quite right, and you can't say why" },
  Term { word: "violent", meaning: "Made with force, or full of it" },
  Term { word: "warm", meaning: "Draws you toward it" },
]
