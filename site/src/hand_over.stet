// "Hang it in Night" takes what's in "Open a thread" to that crit's form, in three steps:
// 1. `HangingLinks` goes to the crit's screen, once any photo is ready.
// 2. `HandOver` puts what the first form has in `brought`, as that form goes.
// 3. `TakeOver` fills the crit's form from `brought`, and then erases the first form's draft.
//
// A comment that begins "Undocumented" is about something that Stet's drafts do but don't promise.
// src/bringing.tests and src/typing_model.tests should notice if a new Stet does otherwise.
import drafts
import editing { Draft }
import router
import ../../src/threads { NewThread }
import ../../src/wall { ListedCrit }

// `stored` is the first form's draft, which stays on the device until it has been taken over.
data Brought { crit_id: Text, draft: Draft<NewThread>, photo: File?, stored: drafts.Summary? }

// The two forms are on different screens, so neither could hold this.
var brought: Brought? = none

// They're plain links, so one that's opened in a new tab brings nothing.
pub view HangingLinks(crits: List<ListedCrit>, is_preparing_photo: Bool) {
  // A link that's followed while a photo is being prepared waits here, or it would leave that
  // behind.
  var waiting_crit_id: Text? = none

  task go_once_prepared {
    run while not is_preparing_photo

    crit_id = @waiting_crit_id.take() else return
    router.push("/crits/{crit_id}/hang")
  }

  if not crits.is_empty() {
    <div class="alert warning can-hang">
      <div>
        <p>"Is this painting for a crit? A thread that you open here is outside any crit."</p>
        <ul>
          for crit in crits {
            <li>
              <a
                href="/crits/{crit.id}/hang"
                on.click={
                  if not is_preparing_photo { return }
                  event.prevent_default()
                  @waiting_crit_id = crit.id
                }
              >
                "Hang it in {crit.title}"
              </a>
            </li>
          }
        </ul>
      </div>
    </div>
  }
}

// Draw this with the form in "Open a thread".
pub view HandOver(draft: Draft<NewThread>, photo: File?) {
  // No other form on this screen has a draft, so `has_form` is true only of this one's. It may have
  // several, but the others are listed under it, with what was entered in `unshown`.
  // Undocumented: as the form goes, `drafts.all` still describes its screen and not the next.
  live stored = drafts.all.first_where(it => it.has_form and it.unshown.is_empty())

  // This acts as the form goes, and not at the click, since they can type on while the next screen
  // loads. Back and Forward don't push, so they bring nothing.
  task hand_over {
    on_exit(() => if router.arrival is :pushed and router.segments() is ["crits", id, "hang"] {
      @brought = Brought { crit_id: id, draft, photo, stored: @stored }
    })

    await until false  // `on_exit` runs when the task ends, so it mustn't until the form goes.
  }
}

// Draw this with either form. It always empties `brought`, so that what no form took, as when the
// crit had just closed, doesn't turn up later.
pub view TakeOver(crit_id: Text?, edit draft: Draft<NewThread>, edit photo: File?) {
  // Undocumented: Autosave puts earlier typing back a moment after the form is drawn, and only if
  // it's still blank. Otherwise it lists that typing, with "Continue here". So this fills the form
  // as soon as it's drawn, and never over other typing.
  task take_over {
    await next_draw()
    arrived = @brought.take() else return
    if arrived.crit_id != crit_id or @draft != Draft<NewThread>.blank() { return }

    (@draft, @photo) = (arrived.draft, arrived.photo)
    left = arrived.stored else return

    // Undocumented: Autosave takes a moment to let go of the first form. If the draft is discarded
    // before then, its name stays taken, and "Open a thread" panics when it's next drawn.
    await until not drafts.all.any(it => it.id == left.id and it.has_form)
    drafts.discard(left)
  }
}
