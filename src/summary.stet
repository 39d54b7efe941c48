// How each word has fared across several paintings, such as one painter's or one crit's.
import fields
import ./comparison { Comparison, Tally, is_enough }

// Each number counts paintings.
pub data WordRecord { key word: Text, meant: Size, came_across: Size, unprompted: Size }

pub WordRecord is fields.Fields

// A painting for which nobody chose words says nothing, so it's left out. So is a word that would
// have three zeros.
pub fn word_records(comparisons: [Comparison]) -> List<WordRecord> {
  counted = comparisons.filter(found => found.chooser_count > 0)
  var words = Set<Text>()
  for found in counted {
    for tally in found.came_across + found.missed + found.unprompted { words.add(tally.word) }
  }

  var records = List<WordRecord>()
  for word in words {
    record = record_of(counted, word)
    if record.meant > 0 or record.unprompted > 0 { records.push(record) }
  }

  records.sorted_by(it => (-it.meant, -it.unprompted, it.word[..]))
}

fn record_of(counted: [Comparison], word: Text) -> WordRecord {
  WordRecord {
    word,
    meant: counted.count(found => has(found.came_across, word) or has(found.missed, word)),
    came_across: counted.count(found => has(found.came_across, word)),

    // One stray pick shouldn't count for as much as the whole class.
    unprompted: counted.count(found => {
      found.unprompted.any(it => it.word == word and is_enough(it.picks, found.chooser_count))
    }),
  }
}

fn has(tallies: [Tally], word: Str) -> Bool { tallies.any(it => it.word == word) }
