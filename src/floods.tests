// One student mustn't be able to make a thread or the wall too large to open, or fill the server.
// Each scene also does as much as anyone could mean to, which has to be accepted.
import server/scenarios { wait }
import ./discussion
import ./main { play }
import ./studio { Studio, opening, saying }
import ./threads

test "one person's comments in a thread stop at 200, and the others can go on" with scenarios {
  set_time_limit(5m)
  play(() => {
    Studio { tess, ann, bo, id } = Studio()
    for _ in 0..200 { bo.send(saying(id, "Hm.")) }
    wait(48h)
    expect bo.send(saying(id, "Hm.")) fails e and e.message.starts_with("You have 200 comments")

    tess.send(saying(id, "That's enough."))
    bo.send(saying(ann.send(opening("Field")), "Hm."))
    bo.send(Server.discussion.remove(id, bo.send(Server.discussion.list(id))[0].id))
    bo.send(saying(id, "One more thing."))
  })
}

test "one person's comments stop at 1,000 in a day, however many threads there are" with scenarios {
  set_time_limit(5m)
  play(() => {
    Studio { tess, ann, bo, id } = Studio()
    for _ in 0..25 {
      study = ann.send(opening("Study"))
      for _ in 0..40 { tess.send(saying(study, "Look again.")) }
    }

    expect tess.send(saying(id, "Hm.")) fails e and e.message.contains("1,000 comments today")
    bo.send(saying(id, "Hm."))
    wait(24h)
    tess.send(saying(id, "Hm."))
  })
}

test "a painter's silent threads stop at 30, until one is revealed or withdrawn" with scenarios {
  set_time_limit(5m)
  play(() => {
    Studio { tess, ann, bo, id } = Studio()
    for _ in 1..30 { _ = ann.send(opening("Study")) }
    expect ann.send(opening("Study")) fails e and e.message.starts_with("You have 30 paintings")

    _ = bo.send(opening("Field"))
    if each(true, false) {
      tess.send(Server.threads.end_silence(id))
    } else {
      ann.send(Server.threads.take_down(id))
    }

    _ = ann.send(opening("Study"))
  })
}
