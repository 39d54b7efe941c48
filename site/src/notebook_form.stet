// Where a painter writes down what they would have said.
import editing { Draft }
import icons { Icon }
import ../../src/notebook { Notes }

pub view Notebook(thread_id: Text) {
  live saved = Server.notebook.notes(thread_id)

  if @saved is some(notes) { <NotebookForm thread_id={thread_id} notes={notes}/> }
}

view NotebookForm(thread_id: Text, notes: Notes) {
  var draft = Draft.of(notes)

  <form
    class="paper"
    edits={edit @draft}
    key={thread_id}
    on.submit={await Server.notebook.save(thread_id, form)}
  >
    <h2 class="eyebrow"><Icon name={icons.lock}/>"Your notebook"</h2>
    <textarea
      aria-label="Your notes"
      placeholder="What do you want to answer, or to remember? Only you can see this."
      value={edit @draft}
    ></textarea>
    <div class="row">
      <p class="muted" role="status">
        if @draft.text() != notes { "Not saved yet" } else if not notes.is_empty() { "Saved" }
      </p>
      <button class="end">"Save notes"</button>
    </div>
  </form>
}
