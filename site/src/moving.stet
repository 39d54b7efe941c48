// The button with which a painter or a tutor moves a thread into a crit.
import icons { Icon }
import widgets/dialog
import widgets/relative_time { RelativeTime }
import widgets/toasts
import ../../src/moves
import ../../src/threads { Thread }
import ../../src/wall { ListedCrit }
import ./crit_list { StageBadge }

pub view MoveControl(thread: Thread) {
  // The dialog keeps the list that it opened with. So if a crit closes meanwhile, or someone else
  // moves the thread, the choice doesn't just vanish, and the server says why it's refused.
  var offered: List<ListedCrit>? = none

  if thread.allowed.has(:move) {
    <Offer thread_id={thread.id} on.press={@offered = value}/>
  }
  if @offered is some(crits) {
    <MoveDialog thread={thread} crits={crits} on.close={@offered = none}/>
  }
}

view Offer(thread_id: Text, on.press: List<ListedCrit>) {
  live destinations = Server.moves.destinations(thread_id)

  if @destinations is some(destinations) {
    fitting = destinations.filter(it => it.misfit is none).map(it => it.crit)
    if not fitting.is_empty() {
      <div>
        <button class="small" on.click={on.press(fitting)}>
          <Icon name={icons.log_in}/>"Move into a crit"
        </button>
      </div>
    }
    if fitting.size < destinations.size {
      <div class="destinations">
        for it in destinations key it.crit.id {
          reason = it.misfit else continue
          <p class="muted misfit">
            "Can't move into " <a href="/crits/{it.crit.id}">{it.crit.title}</a> ". {reason}"
          </p>
        }
      </div>
    }
  }
}

view MoveDialog(thread: Thread, crits: List<ListedCrit>, on.close) {
  <dialog.Dialog aria-label="Choose a crit" on.close={on.close()}>
    // allow(unchecked-edit): it only suggests the crit, when there's just one to pick
    <form
      class="moving"
      on.submit={
        await Server.moves.move_in(thread.id, form)
        toasts.show("The thread is now in the crit.")
        on.close()
      }
    >
      <h2>"Move “{thread.label.title}” into a crit?"</h2>
      <fieldset name="crit_id">
        <legend>"Crit"</legend>
        <div class="destinations">
          for crit in crits {
            <label>
              <input
                type="radio"
                name="crit_id"
                value={crit.id}
                checked={crits.size == 1}
                required
              />
              <span class="title">{crit.title}</span>
              <StageBadge stage={crit.stage}/>
              <small class="muted"><RelativeTime at={crit.set_up_at} is_past={true}/></small>
            </label>
          }
        </div>
      </fieldset>
      <p>
        "It keeps its seal and all that's in it, and goes last in the hanging order. "
        "It can't be moved again, or withdrawn once the crit has begun."
      </p>
      <footer>
        <button type="button" on.click={on.close()}>"Cancel"</button>
        <button class="primary">"Move it"</button>
      </footer>
    </form>
  </dialog.Dialog>
}
