// The control with which a painter or a classmate chooses three words.
import editing { Draft }
import ../../src/impressions { ThreeWords }
import ../../src/word_list { Term }

pub view WordPicker(legend: Str, terms: List<Term>, edit words: Draft<ThreeWords>) {
  var shows_meanings = false
  live chosen = @words.map(word => word.text())

  // The tutor may take a ticked word off the list while a painter is still writing.
  task drop_unlisted {
    restart on terms, @chosen

    if not @chosen.all(word => is_listed(terms, word)) {
      @words.retain(word => is_listed(terms, word.text()))
    }
  }

  <fieldset>
    <legend>{legend}</legend>
    <div class="choices" class.explained={@shows_meanings}>
      for term in terms {
        <label>
          <input
            type="checkbox"
            value={term.word}
            aria-label={term.word}
            checked={edit @words}
            disabled={@chosen.size >= 3 and not @chosen.has(term.word)}
          />
          <span class="word">{term.word}</span>
          if @shows_meanings { <small>{term.meaning}</small> }
        </label>
      }
    </div>
    <div class="row">
      <p class="muted" role="status">"{@chosen.size} of 3 chosen"</p>
      if terms.any(term => not term.meaning.is_blank()) {
        <label class="end">
          <input type="checkbox" role="switch" checked={edit @shows_meanings}/>
          "Show meanings"
        </label>
      }
    </div>
  </fieldset>
}

fn is_listed(terms: [Term], word: Str) -> Bool { terms.any(term => term.word == word) }

// Words that have been chosen. The order in which they were ticked means nothing.
pub view Words(words: [Text], ...ul) {
  <ul class="words" ...>
    for word in words.sorted() { <li class="word">{word}</li> }
  </ul>
}
