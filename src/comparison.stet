// How the classmates' words compare with the painter's.

// `picks` is how many classmates picked the word.
pub data Tally { key word: Text, picks: Size }

// Each list has its most picked words first.
pub data Comparison {
  chooser_count: Size,
  came_across: List<Tally>,
  missed: List<Tally>,
  unprompted: List<Tally>,
}

// `offered` is the thread's word list, `meant` is what the painter sealed, and `chosen` has the
// words of each classmate who chose any.
pub fn compare(offered: [Text], meant: [Text], chosen: [List<Text>]) -> Comparison {
  claim result.chooser_count == chosen.size

  // This is the brief's rule, and says which list each word is in.
  claim every word: Text {
    lists(result.came_across, word)
      == (meant.has(word) and pickers(chosen, word) >= max(1, others(chosen, word)))
  }

  claim every word: Text {
    lists(result.missed, word) == (meant.has(word) and not lists(result.came_across, word))
  }

  claim every word: Text {
    lists(result.unprompted, word)
      == (offered.has(word) and not meant.has(word) and pickers(chosen, word) > 0)
  }

  // The counts that are shown are the true ones.
  claim every tally in result.came_across { tally.picks == pickers(chosen, tally.word) }
  claim every tally in result.missed { tally.picks == pickers(chosen, tally.word) }
  claim every tally in result.unprompted { tally.picks == pickers(chosen, tally.word) }

  // A painter is never told that something came across which nobody saw, or that something was
  // missed which everybody saw, and never loses or gains an intention.
  claim every tally in result.came_across { chosen.any(words => words.has(tally.word)) }
  claim every tally in result.missed {
    chosen.is_empty() or chosen.any(words => not words.has(tally.word))
  }

  claim result.came_across.size + result.missed.size == meant.size

  intentions = tallies(meant, chosen)
  Comparison {
    chooser_count: chosen.size,
    came_across: intentions.filter(it => is_enough(it.picks, chosen.size)),
    missed: intentions.filter(it => not is_enough(it.picks, chosen.size)),
    unprompted: tallies(offered, chosen).filter(it => it.picks > 0 and not meant.has(it.word)),
  }
}

// Half of nobody is nobody, and a word that nobody picked didn't come across.
pub fn is_enough(picks: Size, chooser_count: Size) -> Bool {
  picks > 0 and picks * 2 >= chooser_count
}

fn tallies(words: [Text], chosen: [List<Text>]) -> List<Tally> {
  counted = words.map(word => Tally { word, picks: chosen.count(picked => picked.has(word)) })
  counted.sorted_by(it => -it.picks)
}

pub spec fn lists(found: [Tally], word: Text) -> Bool {
  any tally in found { tally.word == word }
}

spec fn pickers(chosen: [List<Text>], word: Text) -> Int { chosen.count(words => words.has(word)) }

// "At least half picked it" means that those who did aren't outnumbered by these.
spec fn others(chosen: [List<Text>], word: Text) -> Int { chosen.size - pickers(chosen, word) }
