// The studio wall, which lists the crits and has a card for each thread.
import server/backend { User }
import ../share/stages { Stage }
import ./access
import ./account
import ./comparison { Comparison }
import ./results
import ./roles
import ./state { Crit, Label, State, Thread, Title }

pub data CritLink { id: Text, title: Title }

pub data Card {
  key id: Text,
  label: Label,
  has_photo: Bool,
  painter: Text,
  crit: CritLink?,
  opened_at: Moment,
  revealed_at: Moment?,
  is_mine: Bool,
  needs_my_words: Bool,
  chooser_count: Size,
  comparison: Comparison?,
}

pub data ListedCrit { key id: Text, title: Title, stage: Stage, set_up_at: Moment }

// `earlier` is what to pass as `before` for the next page of revealed threads, if there is one.
pub data Wall {
  crits: List<ListedCrit>,
  silent: List<Card>,
  revealed: List<Card>,
  earlier: Text?,
  may_open_thread: Bool,
  may_set_up_crit: Bool,
}

export query cards(user: User, db: State, before: Text?) -> Wall {
  revealed = access.revealed_threads(db, user, before else "")
  Wall {
    crits: access.crits(db, user).map(id => listed_crit(id, access.crit(db, user, id, :read))),
    silent: cards_of(db, user, access.silent_threads(db, user)),
    revealed: cards_of(db, user, revealed.items),
    earlier: revealed.next,
    may_open_thread: access.may_open_thread(user),
    may_set_up_crit: access.may_set_up_crit(user),
  }
}

// The crits in which the user can still hang, with the newest first.
export query crits_to_hang_in(user: User, db: State) -> List<ListedCrit> {
  access.crits_to_hang_in(db, user).map(((id, crit)) => listed_crit(id, crit))
}

pub fn listed_crit(id: Text, crit: Crit) -> ListedCrit {
  ListedCrit { id, title: crit.title, stage: crit.stage, set_up_at: crit.set_up_at }
}

pub fn cards_of(db: State, user: User, ids: [Text]) -> List<Card> {
  claim succeeds == every id in ids { roles.is_let_in(user.role) and db.threads.has(id) }
  claim if succeeds { result.size == ids.size }
  claim if succeeds {
    every i, id in ids { card(db, user, id) returns it and identical(it, result[i]) }
  }

  ids.map(id => card(db, user, id))
}

// A card has the results of its own thread, and none during the silence.
pub fn card(db: State, user: User, id: Str) -> Card {
  claim succeeds == (roles.is_let_in(user.role) and db.threads.has(id))
  claim if succeeds {
    result.id == id and result.chooser_count == db.impressions.count_under(id)
  }

  claim if succeeds {
    (result.comparison is none) == (db.threads.row(id)?.revealed_at is none)
  }

  claim if succeeds and result.comparison is some(found) { results.is_true_to(found, db, id) }

  thread = access.thread(db, user, id, :read)
  choosers = access.choosers(db, user, id)
  Card {
    id,
    label: thread.label,
    has_photo: thread.photo is not none,
    painter: account.name_of(db, thread.painter_id),
    crit: crit_link(db, thread),
    opened_at: thread.opened_at,
    revealed_at: thread.revealed_at,
    is_mine: access.seat(user, thread) is :painter,
    needs_my_words: access.allowed(db, user, thread).has(:choose_words)
      and not choosers.has(user.id),
    chooser_count: choosers.size,
    comparison: results.of_thread(user, db, id),
  }
}

fn crit_link(db: State, thread: Thread) -> CritLink? {
  CritLink { id: try thread.crit_id, title: (try access.crit_of(db, thread)).title }
}
