// A thread's comments in the order they were made, with a line where the silence ended.
import icons { Icon }
import locale
import ../../src/discussion { Comment }
import ../../src/threads { Thread }
import ./comment { CommentRow }
import ./composer { Composer }

pub view Discussion(thread: Thread, comments: List<Comment>, is_folded: Bool, on.unfold) {
  <section aria-label="Discussion">
    <h2>"Discussion"</h2>
    if is_folded {
      <div class="empty">
        <p>"Choose your words before you read what others think."</p>
        <button class="link" on.click={on.unfold()}>"Show the discussion anyway"</button>
      </div>
    } else {
      <Transcript thread={thread} comments={comments}/>
    }
  </section>
}

view Transcript(thread: Thread, comments: List<Comment>) {
  var replying_to: Comment? = none
  live may_post = thread.allowed.has(:comment)

  fn begin_reply(comment: Comment) {
    @replying_to = comment
    Window.focus("composer")
  }

  if comments.is_empty() { <p class="muted">"Nobody has said anything yet."</p> }
  <ol tabindex="-1">
    for is_before_reveal in [true, false] key is_before_reveal {
      for comment in comments if comment.is_before_reveal == is_before_reveal {
        <CommentRow
          thread={thread}
          comment={comment}
          comments={comments}
          on.reply={begin_reply(comment)}
        />
      }
      if is_before_reveal and thread.revealed_at is some(at) {
        <li class="turning-point">"The silence ended on {locale.date_time(at)}"</li>
      }
    }
  </ol>
  if @may_post {
    <Composer thread={thread} replying_to={edit @replying_to}/>
  } else {
    <p class="hush">
      <Icon name={icons.message_circle_off}/>
      if thread.seat is :painter {
        "You can reply once the silence ends."
      } else {
        "Words and comments wait until the crit begins."
      }
    </p>
  }
}
