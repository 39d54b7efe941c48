// What's said in a thread. The painter joins in only once the silence has ended.
import calls
import time
import server/backend { Tx, User }
import ../share/limits { most_comments_in_day, most_comments_in_thread }
import ./access
import ./account
import ./pins
import ./roles
import ./state { CommentText, Seat, State }

pub type Spot = state.Spot

pub data Pin { number: Int, spot: Spot }

// `reply_to` is the id of an earlier comment, which may have been removed since.
pub data Comment {
  key id: Text,
  author: Text,
  seat: Seat,
  text: Text,
  posted_at: Moment,
  is_before_reveal: Bool,
  reply_to: Text?,
  pin: Pin?,
  may_remove: Bool,
}

// The oldest comes first.
export query list(user: User, db: State, thread_id: Text) -> List<Comment> {
  thread = access.thread(db, user, thread_id, :read)
  db.comments.all().under(thread_id).map(row => {
    saved = row.value()
    Comment {
      id: row.key().1,
      author: account.name_of(db, saved.author_id),
      seat: saved.seat,
      text: saved.text,
      posted_at: saved.posted_at,
      is_before_reveal: saved.is_before_reveal,
      reply_to: saved.reply_to,
      pin: saved.spot.map(spot => Pin { number: pins.number(db, row.key()), spot }),
      may_remove: access.may_remove_comment(user, thread, saved),
    }
  })
}

export mutation post(
  user: User,
  edit db: State,
  edit tx: Tx,
  thread_id: Text,
  reply_to: Text?,
  spot: Spot?,
  text: CommentText,
) {
  // The silence binds only the painter, and only until it ends. Everyone waits for a crit to begin.
  claim if reply_to is none and spot is none {
    succeeds
      == (roles.is_let_in(user.role)
        and (old db).threads.row(thread_id) is some(saved)
        and not (saved.painter_id == user.id and saved.is_silent())
        and not (old db).is_waiting_to_begin(saved)
        and (old db).comments.count_by(it => it.in_thread, (user.id, thread_id))
          < most_comments_in_thread
        and (old db).comments.count_by(it => it.on_day, (user.id, time.date((old tx).now)))
          < most_comments_in_day)
  }

  claim if succeeds {
    any id: Text {
      not (old db).comments.has((thread_id, id))
        and db.comments.row((thread_id, id)) is some(posted)
        and posted.text == text
        and posted.reply_to == reply_to
        and posted.spot == spot
    }
  }

  thread = access.thread(db, user, thread_id, :comment)
  if reply_to is some(id) and not db.comments.has((thread_id, id)) {
    fail calls.invalid("The comment that you're replying to has been removed.")
  }

  if spot is not none and thread.photo is none {
    fail calls.invalid("This thread has no photo to point to.")
  }

  check_quotas(db, user, thread_id, tx.now)

  comment = state.Comment {
    author_id: user.id,
    seat: access.seat(user, thread),
    text,
    posted_at: tx.now,
    is_before_reveal: thread.is_silent(),
    reply_to,
    spot,
  }

  key = (thread_id, tx.new_id())
  db.comments.insert(key, comment)
  if spot is not none { pins.add(edit db, key) }
}

fn check_quotas(db: State, user: User, thread_id: Text, now: Moment) {
  if db.comments.count_by(it => it.in_thread, (user.id, thread_id)) >= most_comments_in_thread {
    fail calls.invalid("You have {most_comments_in_thread} comments here. Remove one to make room.")
  }

  if db.comments.count_by(it => it.on_day, (user.id, time.date(now))) >= most_comments_in_day {
    fail calls.invalid(
      "You've posted {most_comments_in_day.with_commas()} comments today. Try again tomorrow."
    )
  }
}

// A comment never changes, so its id is enough to say what the person saw.
export mutation remove(user: User, edit db: State, thread_id: Text, id: Text) {
  access.check_may_remove_comment(db, user, thread_id, id)
  if not db.comments.has((thread_id, id)) { return }

  db.comments.remove((thread_id, id))
  db.pins.remove((thread_id, id))
  _ = db.threads.update(thread_id, thread => { thread.has_lost_comment = true })
}
