// A comment can point to a spot on the painting's photo.
import widgets/dialog
import ../../src/discussion { Comment, Pin, Spot }

// Draw these inside a box that's the size of the photo.
pub view Pins(comments: List<Comment>) {
  for comment in comments {
    Pin { number, spot } = comment.pin else continue
    <button
      class="plain pin"
      style.left="{spot.across}%"
      style.top="{spot.down}%"
      aria-label="Pin {number}, by {comment.author}"
      on.click={Window.focus("comment-{comment.id}")}
    >
      "{number}"
    </button>
  }
}

// The part of the photo around a spot, which saves looking back at the painting.
pub view Detail(thread_id: Str, spot: Spot, number: Int? = none) {
  <span class="detail">
    <img
      src="/photos/{thread_id}"
      alt="The spot {spot.across}% across and {spot.down}% down"
      style.translate="{-spot.across}% {-spot.down}%"
    />
    if number is some(shown) { <span class="pin">"{shown}"</span> }
  </span>
}

// The sliders do for a keyboard what a click on the photo does.
pub view SpotChooser(thread_id: Str, on.choose: Spot, on.close) {
  var spot = Spot { across: 50, down: 50 }

  <dialog.Dialog class="chooser" aria-label="Point to a spot" on.close={on.close()}>
    <h2>"Where do you mean?"</h2>
    <div class="target" role="presentation" on.click={@spot = spot_at(event)}>
      <img src="/photos/{thread_id}" alt=""/>
      <span class="pin" style.left="{@spot.across}%" style.top="{@spot.down}%"></span>
    </div>
    <div class="sliders">
      <label>"Across" <input type="range" min="0" max="100" value={edit @spot.across}/></label>
      <label>"Down" <input type="range" min="0" max="100" value={edit @spot.down}/></label>
    </div>
    <div class="row">
      <button class="end" on.click={on.close()}>"Cancel"</button>
      <button class="primary" on.click={on.choose(@spot)}>"Point here"</button>
    </div>
  </dialog.Dialog>
}

fn spot_at(click: PointerEvent) -> Spot {
  Spot {
    across: (click.x / click.width * 100.0).round().to_int_clamped(0, 100),
    down: (click.y / click.height * 100.0).round().to_int_clamped(0, 100),
  }
}
