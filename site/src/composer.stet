// The form that adds a comment.
import icons { Icon }
import ../../src/discussion { Comment }
import ../../src/threads { Thread }
import ./comment { Quote }

pub view Composer(thread: Thread, edit replying_to: Comment?) {
  <form
    on.submit={
      await Server.discussion.post(thread.id, @replying_to?.id, form)
      form.reset()
      @replying_to = none
    }
  >
    if @replying_to is not none {
      <div class="replying">
        <Quote comment={@replying_to}/>
        <button
          type="button"
          class="ghost icon small"
          aria-label="Stop replying"
          on.click={@replying_to = none}
        >
          <Icon name={icons.x}/>
        </button>
      </div>
    }
    <textarea
      id="composer"
      name="text"
      aria-label="Your comment"
      placeholder={prompt(thread)}
      required
    ></textarea>
    <div class="row"><button class="end">"Post"</button></div>
  </form>
}

fn prompt(thread: Thread) -> Text {
  if thread.seat is :painter { return "The floor is yours. What surprised you?" }
  if thread.revealed_at is not none { return "Does it look different now that you know?" }
  "Describe what you see, and what it does to you."
}
