// Where a tutor sets up a crit.
import editing { Draft }
import router
import ../../share/limits { fewest_listed_words }
import ../../src/crits { NewCrit }
import ../../src/people { Person }
import ../../src/word_list
import ./layout { Field, Shell }
import ./roll_picker { RollPicker }

view SetUpScreen() at "/set-up" in Shell {
  live everyone = await Server.people.list()
  live terms = await Server.word_list.list()

  <title>"Set up a crit"</title>
  <header>
    <hgroup>
      <h1>"Set up a crit"</h1>
      <p>"Each student on the roll hangs one painting, and then they all walk round."</p>
    </hgroup>
  </header>
  if @terms.size < fewest_listed_words {
    <p class="empty">
      <span>
        "A crit needs {fewest_listed_words} words to choose from. "
        <a href="/words">"Write the list"</a>
      </span>
    </p>
  } else {
    <SetUpForm everyone={@everyone} word_count={@terms.size}/>
  }
}

view SetUpForm(everyone: List<Person>, word_count: Int) {
  var draft = Draft<NewCrit>.blank()

  <form
    class="card"
    edits={edit @draft}
    key={1}
    on.submit={
      id = await Server.crits.set_up(form)
      router.push("/crits/{id}")
    }
  >
    <Field label="Title" value={edit @draft.title} required autocomplete="off"/>
    <div>
      <label>"Brief (optional)" <textarea value={edit @draft.brief} rows="4"></textarea></label>
    </div>
    <RollPicker everyone={everyone} roll={edit @draft.roll}/>
    <p class="muted">
      "The crit keeps the {word_count} words that are on the list now. Only its roll can be changed later."
    </p>
    <footer><button class="primary">"Set it up"</button></footer>
  </form>
}
