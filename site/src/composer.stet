// The form that adds a comment.
import icons { Icon }
import ../../src/discussion { Comment, Spot }
import ../../src/threads { Thread }
import ./comment { Quote }
import ./spots { Detail, SpotChooser }

pub view Composer(thread: Thread, edit replying_to: Comment?) {
  var spot: Spot? = none
  var is_pointing = false

  <form
    key={thread.id}
    on.submit={
      await Server.discussion.post(thread.id, @replying_to?.id, @spot, form)
      form.reset()
      (@replying_to, @spot) = (none, none)
    }
  >
    if @replying_to is not none {
      <div class="replying">
        <Quote comment={@replying_to}/>
        <button
          type="button"
          class="ghost icon small"
          aria-label="Stop replying"
          on.click={@replying_to = none}
        >
          <Icon name={icons.x}/>
        </button>
      </div>
    }
    <textarea
      id="composer"
      name="text"
      aria-label="Your comment"
      placeholder={prompt(thread)}
      required
    ></textarea>
    <div class="row">
      if @spot is some(chosen) {
        <Detail thread_id={thread.id} spot={chosen}/>
        <button type="button" class="link" on.click={@spot = none}>"Don't point"</button>
      } else if thread.has_photo {
        <button type="button" class="ghost" on.click={@is_pointing = true}>
          <Icon name={icons.map_pin}/>"Point to a spot"
        </button>
      }
      <button class="end">"Post"</button>
    </div>
  </form>
  if @is_pointing {
    <SpotChooser
      thread_id={thread.id}
      on.choose={(@spot, @is_pointing) = (value, false)}
      on.close={@is_pointing = false}
    />
  }
}

fn prompt(thread: Thread) -> Text {
  if thread.seat is :painter { return "The floor is yours. What surprised you?" }
  if thread.revealed_at is not none { return "Does it look different now that you know?" }
  "Describe what you see, and what it does to you."
}
