// One comment in a discussion.
import avatar { Avatar }
import unicode
import widgets/dialog
import widgets/relative_time { RelativeTime }
import ../../src/discussion { Comment }
import ../../src/threads { Thread }
import ./spots { Detail }

// `comments` is the whole discussion, in which to find the one that this replies to.
pub view CommentRow(thread: Thread, comment: Comment, comments: List<Comment>, on.reply) {
  <li
    id="comment-{comment.id}"
    class="comment"
    class.by-painter={comment.seat is :painter}
    tabindex="-1"
  >
    <Avatar name={comment.author}/>
    <div>
      <p class="byline">
        <strong>{comment.author}</strong>
        if comment.seat != :classmate {
          <span class="badge" class.primary={comment.seat is :painter}>{comment.seat.name}</span>
        }
        <RelativeTime class="muted" at={comment.posted_at} is_past={true}/>
      </p>
      if comment.reply_to is some(id) { <Quote comment={comments.first_where(it => it.id == id)}/> }
      <p class="text">{comment.text}</p>
      <p class="actions">
        if thread.allowed.has(:comment) {
          <button class="link" aria-label="Reply to {summary(comment)}" on.click={on.reply()}>
            "Reply"
          </button>
        }
        if comment.may_remove {
          <button
            class="link"
            aria-label="Remove {summary(comment)}"
            on.click={await ask_and_remove(thread.id, comment)}
          >
            "Remove"
          </button>
        }
      </p>
    </div>
    if comment.pin is some(pin) {
      <Detail thread_id={thread.id} spot={pin.spot} number={pin.number}/>
    }
  </li>
}

pub view Quote(comment: Comment?) {
  <p class="quote">
    if comment is some(quoted) { {summary(quoted)} } else { "A comment that has been removed" }
  </p>
}

fn summary(comment: Comment) -> Text {
  start = unicode.first_graphemes(comment.text, 90)
  "{comment.author}: {start}{if start.size < comment.text.size { "…" } else { "" }}"
}

fn ask_and_remove(thread_id: Text, comment: Comment) {
  question = "Remove this comment?"
  if await dialog.confirm(
    question,
    detail: summary(comment),
    accept: "Remove",
    is_destructive: true,
  ) {
    await Server.discussion.remove(thread_id, comment.id)
  }
}
