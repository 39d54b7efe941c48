// Where a student hangs a painting and seals what they meant by it.
import drafts
import editing { Draft }
import router
import widgets/dialog
import widgets/toasts
import ../../share/limits { fewest_listed_words }
import ../../src/crits
import ../../src/threads { NewThread }
import ../../src/wall
import ../../src/word_list { Term }
import ./layout { Field, Shell }
import ./photo_chooser { PhotoChooser }
import ./spare_drafts { SpareOf }
import ./word_picker { WordPicker }

view OpenScreen() at "/open" in Shell {
  live terms = await Server.word_list.list()
  live open_crits = await Server.wall.crits_to_hang_in()
  var is_preparing_photo = false

  // A photo that has only just been chosen would otherwise be left behind.
  action go_once_prepared(crit_id: Text) {
    restart if running

    await until not @is_preparing_photo
    router.push("/crits/{crit_id}/hang")
  }

  <title>"Open a thread"</title>
  <header>
    <hgroup>
      <h1>"Open a thread"</h1>
      <p>"Say what you meant, seal it, and then let the painting do the talking."</p>
    </hgroup>
  </header>
  if not @open_crits.is_empty() {
    <div class="alert warning can-hang">
      <div>
        <p>"Is this painting for a crit? A thread that you open here is outside any crit."</p>
        <ul>
          for crit in @open_crits {
            <li>
              <a
                href="/crits/{crit.id}/hang"
                on.click={
                  if not @is_preparing_photo { return }
                  event.prevent_default()
                  go_once_prepared(crit.id)
                }
              >
                "Hang it in {crit.title}"
              </a>
            </li>
          }
        </ul>
      </div>
    </div>
  }
  if @terms.size < fewest_listed_words {
    <p class="empty">"The word list is too short to choose from. Ask your tutor to add to it."</p>
  } else {
    <OpenForm crit_id={none} terms={@terms} is_preparing_photo={edit @is_preparing_photo}/>
  }
}

view HangScreen(id: Text) at "/crits/{id}/hang" in Shell {
  live crit = await Server.crits.one(id)
  var is_preparing_photo = false

  <title>"Hang your painting"</title>
  <header>
    <hgroup>
      <h1>"Hang your painting"</h1>
      <p>
        "In " <a href="/crits/{id}">{@crit.title}</a>
        ". Once the crit has begun, you can't withdraw it."
      </p>
    </hgroup>
  </header>
  if @crit.allowed.has(:hang) {
    <OpenForm crit_id={id} terms={@crit.terms} is_preparing_photo={edit @is_preparing_photo}/>
  } else {
    <p class="empty">"You can't hang a painting in this crit now."</p>
  }
}

// What was in "Open a thread" as its link to a crit was followed. `stored` is that form's draft,
// which stays on the device until the crit's form has taken it over.
data Brought { crit_id: Text, draft: Draft<NewThread>, photo: File?, stored: drafts.Summary? }

var brought: Brought? = none

view OpenForm(crit_id: Text?, terms: List<Term>, edit is_preparing_photo: Bool) {
  var draft = Draft<NewThread>.blank()
  var photo: File? = none
  live stored = drafts.all.first_where(it => it.has_form and it.unshown.is_empty())

  // This waits until the form goes, since they can type on while the next screen loads.
  task hand_over {
    run while crit_id is none

    on_exit(() => if router.arrival is :pushed and router.segments() is ["crits", id, "hang"] {
      @brought = Brought { crit_id: id, draft: @draft, photo: @photo, stored: @stored }
    })

    await until false
  }

  // Autosave puts earlier typing back only if the form is still blank, and otherwise lists it with
  // "Continue here". So this fills the form as soon as it's drawn, and never over other typing.
  task take_over {
    await next_draw()
    arrived = @brought.take() else return
    if arrived.crit_id != crit_id or @draft != Draft<NewThread>.blank() { return }

    (@draft, @photo) = (arrived.draft, arrived.photo)
    left = arrived.stored else return
    await until not drafts.all.any(it => it.id == left.id and it.has_form)
    drafts.discard(left)
  }

  <SpareOf draft={@draft}/>
  <form
    class="open"
    edits={edit @draft}
    key={1}
    on.submit={
      chosen = @photo
      if chosen is none and not await confirm_no_photo(form) { return }

      id = await Server.threads.open(crit_id, chosen, form)
      toasts.show("Sealed. Your silence has begun.")
      router.push("/threads/{id}")
    }
  >
    <div class="card stack">
      <hgroup><h2>"The painting"</h2><p class="muted">"Everyone sees this."</p></hgroup>
      <Field label="Title" value={edit @draft.label.title} required autocomplete="off"/>
      <Field
        label="Medium and size"
        value={edit @draft.label.medium}
        placeholder="Oil on linen, 60 × 80 cm"
      />
      <Field
        label="Where it hangs"
        value={edit @draft.label.place}
        placeholder="North wall, by the sink"
      />
      <PhotoChooser photo={edit @photo} is_preparing={edit @is_preparing_photo}/>
    </div>
    <div class="paper stack">
      <hgroup>
        <h2>"Under seal"</h2>
        <p class="muted">"Nobody else sees this until the silence ends, not even your tutor."</p>
      </hgroup>
      <div>
        <label>
          "Your statement"
          <textarea
            value={edit @draft.seal.statement}
            rows="5"
            required
            placeholder="What were you after?"
          ></textarea>
        </label>
      </div>
      <WordPicker
        legend="Three words that you hope will come across"
        terms={terms}
        words={edit @draft.seal.words}
      />
    </div>
    <drafts.Autosave name="new thread"/>
    <footer>
      <p class="muted">"Once it's sealed you can't change it, or post until your tutor says so."</p>
      <button class="primary" disabled={@is_preparing_photo}>"Seal and fall silent"</button>
    </footer>
  </form>
}

// This takes the form so that nothing is asked until the rest of it is in order.
fn confirm_no_photo(thread: NewThread) -> Bool {
  await dialog.confirm(
    "Seal “{thread.label.title}” without a photo?",
    detail: "It has no photo, and you can't add one later.",
    accept: "Seal without a photo",
    decline: "Go back",
  )
}
