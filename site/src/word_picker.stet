// The control with which a painter or a classmate chooses three words.
import ../../src/word_list { Term }

// A form reads the ticked words as `words`. `initial` is what's ticked to begin with.
pub view WordPicker(legend: Str, terms: List<Term>, initial: List<Text> = []) {
  var ticked = copy initial
  var shows_meanings = false

  // The tutor may take a ticked word off the list while a painter is still writing.
  live chosen = terms.filter(term => @ticked.has(term.word)).map(term => Text(term.word))

  fn set_ticked(word: Text, is_ticked: Bool) {
    @ticked = @chosen.filter(other => other != word)
    if is_ticked { @ticked.push(word) }
  }

  <fieldset name="words">
    <legend>{legend}</legend>
    <div class="choices" class.explained={@shows_meanings}>
      for term in terms {
        is_chosen = @chosen.has(term.word)
        <label>
          <input
            type="checkbox"
            name="words"
            value={term.word}
            aria-label={term.word}
            checked={is_chosen}
            disabled={@chosen.size >= 3 and not is_chosen}
            on.change={set_ticked(term.word, checked)}
          />
          <span class="word">{term.word}</span>
          if @shows_meanings { <small>{term.meaning}</small> }
        </label>
      }
    </div>
    <div class="row">
      <p class="muted" role="status">"{@chosen.size} of 3 chosen"</p>
      if terms.any(term => not term.meaning.is_blank()) {
        <label class="end">
          <input type="checkbox" role="switch" checked={edit @shows_meanings}/>
          "Show meanings"
        </label>
      }
    </div>
  </fieldset>
}

// Words that have been chosen.
pub view Words(words: [Text], ...ul) {
  <ul class="words" ...>
    for word in words { <li class="word">{word}</li> }
  </ul>
}
