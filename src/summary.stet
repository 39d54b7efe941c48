// How each word has fared across several paintings, such as one painter's or one crit's.
import fields
import ./comparison { Comparison, Tally, is_enough, lists }

// Each number counts paintings.
pub data WordRecord { key word: Text, meant: Size, came_across: Size, unprompted: Size }

pub WordRecord is fields.Fields

// A painting for which nobody chose words says nothing, so it's left out. So is a word that would
// have three zeros.
pub fn word_records(comparisons: [Comparison]) -> List<WordRecord> {
  claim every record in result { is_true_of(record, comparisons) }
  claim every record in result { record.meant + record.came_across + record.unprompted > 0 }
  claim every word: Text {
    (any record in result { record.word == word })
      or is_true_of(WordRecord { word, meant: 0, came_across: 0, unprompted: 0 }, comparisons)
  }

  words = words_in(comparisons)
  prove every word: Text {
    words.has(word)
      or is_true_of(WordRecord { word, meant: 0, came_across: 0, unprompted: 0 }, comparisons)
  }

  records = words.map(word => record_of(comparisons, word))
  records
    .filter(it => it.meant + it.came_across + it.unprompted > 0)
    .sorted_by(it => (-it.meant, -it.unprompted, it.word[..]))
}

fn words_in(comparisons: [Comparison]) -> List<Text> {
  claim every found in comparisons {
    found.came_across.all(it => result.has(it.word))
      and found.missed.all(it => result.has(it.word))
      and found.unprompted.all(it => result.has(it.word))
  }

  var words = List<Text>()
  for found in comparisons {
    for tally in found.came_across + found.missed + found.unprompted {
      if not words.has(tally.word) { words.push(tally.word) }
    }
  }

  words
}

fn record_of(comparisons: [Comparison], word: Text) -> WordRecord {
  claim result.word == word and is_true_of(result, comparisons)

  counted = comparisons.filter(found => found.chooser_count > 0)
  WordRecord {
    word,
    meant: counted.count(found => has(found.came_across, word) or has(found.missed, word)),
    came_across: counted.count(found => has(found.came_across, word)),

    // One stray pick shouldn't count for as much as the whole class.
    unprompted: counted.count(found => {
      found.unprompted.any(it => it.word == word and is_enough(it.picks, found.chooser_count))
    }),
  }
}

fn has(tallies: [Tally], word: Str) -> Bool { tallies.any(it => it.word == word) }

spec fn is_true_of(record: WordRecord, comparisons: [Comparison]) -> Bool {
  word = record.word
  counted = comparisons.filter(it => it.chooser_count > 0)
  record.meant == counted.count(it => lists(it.came_across, word) or lists(it.missed, word))
    and record.came_across == counted.count(it => lists(it.came_across, word))
    and record.unprompted == counted.count(it => {
      any tally in it.unprompted {
        tally.word == word and tally.picks >= it.chooser_count - tally.picks
      }
    })
}
