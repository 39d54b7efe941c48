// The studio wall, which has a card for each thread.
import server/backend { User }
import ./access
import ./account
import ./comparison { Comparison }
import ./results
import ./state { Label, State, Thread }

pub data Card {
  key id: Text,
  label: Label,
  has_photo: Bool,
  painter: Text,
  opened_at: Moment,
  revealed_at: Moment?,
  is_mine: Bool,
  needs_my_words: Bool,
  chooser_count: Size,
  comparison: Comparison?,
}

// `earlier` is what to pass as `before` for the next page of revealed threads, if there is one.
pub data Wall { silent: List<Card>, revealed: List<Card>, earlier: Text?, may_open_thread: Bool }

export query cards(user: User, db: State, before: Text?) -> Wall {
  revealed = access.revealed_threads(db, user, before else "")
  Wall {
    silent: access.silent_threads(db, user).map(id => card(db, user, id)),
    revealed: revealed.items.map(id => card(db, user, id)),
    earlier: revealed.next,
    may_open_thread: access.may_open_thread(user),
  }
}

pub fn card(db: State, user: User, id: Str) -> Card {
  claim if succeeds {
    result.id == id and result.chooser_count == db.impressions.count_under(id)
  }

  claim if succeeds {
    (result.comparison is none) == (db.threads.row(id)?.revealed_at is none)
  }

  claim if succeeds and result.comparison is some(found) { results.is_true_to(found, db, id) }

  thread = access.thread(db, user, id, :read)
  choosers = access.choosers(db, user, id)
  Card {
    id,
    label: thread.label,
    has_photo: thread.photo is not none,
    painter: account.name_of(db, thread.painter_id),
    opened_at: thread.opened_at,
    revealed_at: thread.revealed_at,
    is_mine: access.seat(user, thread) is :painter,
    needs_my_words: access.allowed(user, thread).has(:choose_words) and not choosers.has(user.id),
    chooser_count: choosers.size,
    comparison: results.of_thread(user, db, id),
  }
}
