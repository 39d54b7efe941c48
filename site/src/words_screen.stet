// The tutor's list of words. Everyone reads it, and a tutor edits it.
import editing { Draft }
import icons { Icon }
import widgets/toasts
import ../../share/limits { fewest_listed_words }
import ../../src/account
import ../../src/word_list { Term }
import ./layout { Field, Shell }

view WordsScreen() at "/words" in Shell {
  live terms = await Server.word_list.list()
  live me = await Server.account.me()

  <title>"The word list"</title>
  <header>
    <hgroup>
      <h1>"The word list"</h1>
      <p>
        "Painters and classmates choose from the same words. A thread keeps the list it opened with."
      </p>
    </hgroup>
  </header>
  if @me.is_tutor { <NewWordForm/> }
  if @terms.is_empty() {
    <div class="empty">
      <Icon name={icons.book_open}/>
      <p>"There are no words yet. Threads can open once there are {fewest_listed_words}."</p>
      if @me.is_tutor {
        <button on.click={await Server.word_list.add_suggested()}>
          "Start with suggested words"
        </button>
      }
    </div>
  }
  <ul class="terms">
    for term in @terms { <TermRow term={term} may_edit={@me.is_tutor}/> }
  </ul>
}

view NewWordForm() {
  <form
    class="card new-word"
    on.submit={
      await Server.word_list.add(form)
      form.reset()
    }
  >
    <Field label="Word" name="word" required autocomplete="off"/>
    <Field label="What it means here (optional)" name="meaning" autocomplete="off"/>
    <button class="primary">"Add word"</button>
  </form>
}

view TermRow(term: Term, may_edit: Bool) {
  var is_editing = false

  <li tabindex="-1">
    <div>
      <strong class="word">{term.word}</strong>
      if @is_editing {
        <MeaningEditor term={term} on.close={@is_editing = false}/>
      } else {
        <p class="muted">{term.meaning}</p>
      }
    </div>
    if may_edit and not @is_editing {
      <button class="ghost icon small" aria-label="Edit {term.word}" on.click={@is_editing = true}>
        <Icon name={icons.pencil}/>
      </button>
      <button class="ghost icon small" aria-label="Remove {term.word}" on.click={remove(term)}>
        <Icon name={icons.x}/>
      </button>
    }
  </li>
}

action remove(term: Term) {
  overlap if running

  await Server.word_list.remove(term.word)
  if await toasts.show_with_button("“{term.word}” has been removed.", "Undo") {
    await Server.word_list.add(term.word, term.meaning)
  }
}

view MeaningEditor(term: Term, on.close) {
  var draft = Draft.of(term.meaning)

  <form
    edits={edit @draft}
    key={term.word}
    on.submit={
      await Server.word_list.set_meaning(term.word, form)
      on.close()
    }
  >
    <input aria-label="Meaning of {term.word}" value={edit @draft} autofocus/>
    <div class="row">
      <button class="small">"Save"</button>
      <button type="button" class="ghost small" on.click={on.close()}>"Cancel"</button>
    </div>
  </form>
}
