// One painter's threads, and how their words have fared across all of them.
import calls
import server/backend { User }
import ./access
import ./state { State }
import ./summary
import ./summary { WordRecord }
import ./wall { Card }

pub data Portfolio { painter: Text, cards: List<Card>, words: List<WordRecord> }

export query of_painter(user: User, db: State, painter_id: Text) -> Portfolio {
  cards = wall.cards_of(db, user, access.threads_by(db, user, painter_id))
  Portfolio {
    painter: db.names.get(painter_id) else fail calls.not_found("There's no such painter."),
    words: summary.word_records(cards.filter_map(card => card.comparison)),
    cards,
  }
}
