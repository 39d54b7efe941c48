// One painter's threads, and how their words have fared across all of them.
import calls
import fields
import server/backend { User }
import ./access
import ./comparison { Comparison }
import ./state { State }
import ./wall { Card }

// Each number counts paintings.
pub data WordRecord { key word: Text, meant: Int = 0, came_across: Int = 0, unprompted: Int = 0 }

pub WordRecord is fields.Fields

pub data Portfolio { painter: Text, cards: List<Card>, words: List<WordRecord> }

export query of_painter(user: User, db: State, painter_id: Text) -> Portfolio {
  cards = wall.cards_of(db, user, access.threads_by(db, user, painter_id))
  Portfolio {
    painter: db.names.get(painter_id) else fail calls.not_found("There's no such painter."),
    words: word_records(cards.filter_map(card => card.comparison)),
    cards,
  }
}

// A thread in which nobody chose words says nothing about the painter, so it's left out.
fn word_records(comparisons: [Comparison]) -> List<WordRecord> {
  var records = Map<Text, WordRecord>()
  for found in comparisons {
    if found.chooser_count == 0 { continue }
    for tally in found.came_across + found.missed { record_of(edit records, tally.word).meant += 1 }
    for tally in found.came_across { record_of(edit records, tally.word).came_across += 1 }
    for tally in found.unprompted { record_of(edit records, tally.word).unprompted += 1 }
  }

  records.values().sorted_by(it => (-it.meant, -it.unprompted, it.word[..]))
}

fn record_of(edit records: Map<Text, WordRecord>, word: Text) -> edit WordRecord {
  records.get_or_insert(word, WordRecord { word })
}
