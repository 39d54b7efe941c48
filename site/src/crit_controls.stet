// The buttons with which a tutor runs a crit.
import editing { Draft }
import router
import widgets/dialog
import widgets/toasts
import ../../src/crits { Crit, Roll }
import ../../src/people
import ./roll_picker { RollPicker }

pub view CritControls(crit: Crit) {
  var is_changing_roll = false
  var is_closing = false

  <div class="row">
    if crit.allowed.has(:delete) {
      <button class="ghost" on.click={await ask_and_delete(crit)}>"Delete this crit"</button>
    }
    if crit.allowed.has(:change_roll) and crit.roll is some(roll) {
      <button on.click={@is_changing_roll = true}>"Change the roll"</button>
      if @is_changing_roll {
        <RollDialog id={crit.id} roll={roll} on.close={@is_changing_roll = false}/>
      }
    }
    if crit.allowed.has(:begin) {
      <button class="primary" on.click={await ask_and_begin(crit)}>"Begin the crit"</button>
    }
    if crit.allowed.has(:close) {
      <button class="primary" on.click={@is_closing = true}>"Close the crit"</button>
      if @is_closing {
        <ClosingDialog crit={crit} on.close={@is_closing = false}/>
      }
    }
  </div>
}

view RollDialog(id: Text, roll: Roll, on.close) {
  var draft = Draft.of(roll)
  live everyone = Server.people.list()

  <dialog.Dialog aria-label="Change the roll" on.close={on.close()}>
    <form
      edits={edit @draft}
      key={id}
      on.submit={
        await Server.crits.change_roll(id, form)
        on.close()
      }
    >
      if @everyone is some(everyone) { <RollPicker everyone={everyone} roll={edit @draft}/> }
      <p class="muted">
        "Someone who's taken off keeps their painting, and their words still count."
      </p>
      <footer>
        <button type="button" on.click={on.close()}>"Cancel"</button>
        <button class="primary">"Save"</button>
      </footer>
    </form>
  </dialog.Dialog>
}

// Unlike `dialog.confirm`, this follows the crit, since students go on hanging and choosing while
// the tutor reads it.
view ClosingDialog(crit: Crit, on.close) {
  live unread = crit.cards.filter(card => card.chooser_count == 0)

  <dialog.AlertDialog aria-label="Close the crit" on.close={on.close()}>
    <form
      on.submit={
        await Server.crits.close(crit.id)
        on.close()
      }
    >
      <h2>"Close “{crit.title}”?"</h2>
      <p>"Every remaining silence ends, and nothing more can be hung. This can't be undone."</p>
      if not @unread.is_empty() {
        <p>"Nobody has chosen words for:"</p>
        <ul>
          for card in @unread { <li>"“{card.label.title}”, by {card.painter}"</li> }
        </ul>
      }
      <footer>
        <button type="button" autofocus on.click={on.close()}>"Cancel"</button>
        <button class="primary">"Break the seals"</button>
      </footer>
    </form>
  </dialog.AlertDialog>
}

fn ask_and_begin(crit: Crit) {
  detail = "Students can then choose words, and nobody can withdraw. A latecomer may still hang. This can't be undone."
  if await dialog.confirm("Begin “{crit.title}”?", detail: detail, accept: "Begin") {
    await Server.crits.begin(crit.id)
  }
}

fn ask_and_delete(crit: Crit) {
  if await dialog.confirm("Delete “{crit.title}”?", accept: "Delete", is_destructive: true) {
    await Server.crits.delete(crit.id)
    toasts.show("The crit has been deleted.")
    router.replace("/")
  }
}
