// The button with which a painter withdraws a thread, or a tutor takes one down.
import icons { Icon }
import router
import widgets/dialog
import widgets/toasts
import ../../src/threads { Thread }

pub view TakeDownButton(thread: Thread) {
  <div>
    <button class="small" on.click={await ask_and_take_down(thread)}>
      <Icon name={icons.trash_2}/>
      if thread.seat is :painter { "Withdraw this thread" } else { "Take this thread down" }
    </button>
  </div>
}

fn ask_and_take_down(thread: Thread) {
  loss = "The seal, everyone's words and the whole discussion will be deleted for good."
  warns = thread.seat is not :painter and thread.crit?.stage.take_down_needs_warning() == true
  detail: Text = match (thread.seat, thread.crit) {
    (:painter, some(crit)) if not crit.is_on_roll =>
      "You're off this crit's roll, so you can't hang another."
    (:painter, _) => "Nobody has responded yet, so you can still start again."
    _ if warns => "{loss} {thread.painter} can't hang another in this crit."
    else => loss
  }

  question = "Delete “{thread.label.title}”?"
  if await dialog.confirm(question, detail: detail, accept: "Delete", is_destructive: true) {
    await Server.threads.take_down(thread.id, was_warned: warns)
    toasts.show("The thread has been deleted.")
    router.replace("/")
  }
}
