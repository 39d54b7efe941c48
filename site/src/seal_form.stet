// The form in which a student describes a painting, and seals what they meant by it.
import drafts
import editing { Draft }
import router
import widgets/dialog
import widgets/toasts
import ../../src/threads { NewThread }
import ../../src/word_list { Term }
import ./hand_over { HandOver, TakeOver }
import ./layout { Field }
import ./photo_chooser { PhotoChooser }
import ./spare_drafts { SpareOf }
import ./word_picker { WordPicker }

// With a `crit_id`, it hangs the painting in that crit. `above` is drawn over the form, and is told
// whether a photo is still being prepared.
pub view SealForm(crit_id: Text?, terms: List<Term>, above: view(Bool)) {
  var draft = Draft<NewThread>.blank()
  var photo: File? = none
  var is_preparing_photo = false

  // These three draw nothing.
  if crit_id is none { <HandOver draft={@draft} photo={@photo}/> }
  <TakeOver crit_id={crit_id} draft={edit @draft} photo={edit @photo}/>
  <SpareOf draft={@draft}/>

  above(@is_preparing_photo)
  <form
    class="open"
    edits={edit @draft}
    key={1}
    on.submit={
      chosen = @photo
      if chosen is none and not await confirm_no_photo(form) { return }

      id = await Server.threads.open(crit_id, chosen, form)
      toasts.show("Sealed. Your silence has begun.")
      router.push("/threads/{id}")
    }
  >
    <div class="card stack">
      <hgroup><h2>"The painting"</h2><p class="muted">"Everyone sees this."</p></hgroup>
      <Field label="Title" value={edit @draft.label.title} required autocomplete="off"/>
      <Field
        label="Medium and size"
        value={edit @draft.label.medium}
        placeholder="Oil on linen, 60 × 80 cm"
      />
      <Field
        label="Where it hangs"
        value={edit @draft.label.place}
        placeholder="North wall, by the sink"
      />
      <PhotoChooser photo={edit @photo} is_preparing={edit @is_preparing_photo}/>
    </div>
    <div class="paper stack">
      <hgroup>
        <h2>"Under seal"</h2>
        <p class="muted">"Nobody else sees this until the silence ends, not even your tutor."</p>
      </hgroup>
      <div>
        <label>
          "Your statement"
          <textarea
            value={edit @draft.seal.statement}
            rows="5"
            required
            placeholder="What were you after?"
          ></textarea>
        </label>
      </div>
      <WordPicker
        legend="Three words that you hope will come across"
        terms={terms}
        words={edit @draft.seal.words}
      />
    </div>
    <drafts.Autosave name="new thread"/>
    <footer>
      <p class="muted">"Once it's sealed you can't change it, or post until your tutor says so."</p>
      <button class="primary" disabled={@is_preparing_photo}>"Seal and fall silent"</button>
    </footer>
  </form>
}

// This takes the form so that nothing is asked until the rest of it is in order.
fn confirm_no_photo(thread: NewThread) -> Bool {
  await dialog.confirm(
    "Seal “{thread.label.title}” without a photo?",
    detail: "It has no photo, and you can't add one later.",
    accept: "Seal without a photo",
    decline: "Go back",
  )
}
