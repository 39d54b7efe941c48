// A thread's painting, or a blank canvas if it has no photo.
import icons { Icon }
import extra/zoomable { Zoomable }
import widgets/dialog
import ../../src/discussion { Comment }
import ../../src/threads { Thread }
import ./spots { Pins }

pub view Painting(thread: Thread, comments: List<Comment>) {
  var shows_pins = true
  var is_close_up = false

  if thread.has_photo {
    <div class="hung">
      <img src="/photos/{thread.id}" alt="{thread.label.title}, by {thread.painter}"/>
      if @shows_pins { <Pins comments={comments}/> }
    </div>
    <div class="row">
      <button class="ghost small" on.click={@is_close_up = true}>
        <Icon name={icons.zoom_in}/>"Look closer"
      </button>
      if comments.any(it => it.pin is not none) {
        <button class="ghost small" on.click={@shows_pins = not @shows_pins}>
          <Icon name={icons.map_pin}/>
          if @shows_pins { "Hide pins" } else { "Show pins" }
        </button>
      }
    </div>
  } else {
    <div class="hung"><BlankCanvas place={thread.label.place}/></div>
  }
  if @is_close_up {
    <CloseUp thread={thread} on.close={@is_close_up = false}/>
  }
}

pub view BlankCanvas(place: Str) {
  <div class="blank">
    <span class="word">"Go and see it"</span>
    <small>
      if place.is_blank() { "In the studio" } else { {place} }
    </small>
  </div>
}

view CloseUp(thread: Thread, on.close) {
  <dialog.Dialog class="close-up dark" aria-label="A closer look" on.close={on.close()}>
    <Zoomable label={thread.label.title} fills={true} wheel_zooms={true}>
      <img src="/photos/{thread.id}" alt="{thread.label.title}, by {thread.painter}"/>
    </Zoomable>
    <button class="icon close" aria-label="Close" on.click={on.close()}>
      <Icon name={icons.x}/>
    </button>
  </dialog.Dialog>
}
