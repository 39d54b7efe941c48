// What happens between people, and when the network or the server fails them.
import test_tabs { css, wait }
import server/scenarios { kill, start }
import ./account { signed_in }
import ./discussion
import ./impressions
import ./main { play }
import ./requests { race }
import ./results
import ./studio { Studio, meant, opening, saying, statement, student }
import ./tabs { fill_in }
import ./threads
import ./wall

test "of classmates who choose as the silence ends, just those who were told so are counted"
    with scenarios {
  play(() => {
    simulate(only: [], () => {
      Studio { tess, ann, bo, id } = Studio()
      classmates = [bo, student("cy"), student("di")]
      choices = classmates.map(it => it.new_call(Server.impressions.choose(id, meant)))
      statuses = race(choices + [tess.new_call(Server.threads.end_silence(id))])
      accepted = statuses[..3].count(it => it == 200)
      expect accepted + statuses.count(it => it == 403) == 3
      expect ann.send(Server.results.of_thread(id))?.chooser_count == accepted
    })
  })
}

test "of two tutors who end a silence at once, one does" with scenarios {
  play(() => {
    simulate(only: [], () => {
      Studio { tess, id, .. } = Studio()
      tutors = [tess, signed_in("admin")]
      statuses = race(tutors.map(it => it.new_call(Server.threads.end_silence(id))))
      expect statuses.sorted() == [200, 403]
    })
  })
}

test "a painter can't withdraw a thread from under a classmate's words" with scenarios {
  play(() => {
    simulate(only: [], () => {
      Studio { ann, bo, id, .. } = Studio()
      statuses = race([
        ann.new_call(Server.threads.take_down(id)),
        bo.new_call(Server.impressions.choose(id, meant)),
      ])
      expect statuses.count(it => it == 200) == 1
    })
  })
}

test "a painter can't slip a withdrawal in as a comment is removed" with scenarios {
  play(() => {
    simulate(only: [], () => {
      Studio { ann, bo, id, .. } = Studio()
      bo.send(saying(id, "Hm."))
      comment_id = copy ann.send(Server.discussion.list(id))[0].id
      statuses = race([
        bo.new_call(Server.discussion.remove(id, comment_id)),
        ann.new_call(Server.threads.take_down(id)),
      ])
      expect statuses == [200, 403]
    })
  })
}

test "a thread is opened once, whatever the network does" with scenarios, test_tabs {
  play(() => {
    Studio { bo, .. } = Studio()
    tab = bo.open_tab("/open")
    fill_in(tab, "Field", "June.", meant)
    tab.set_network(each(:lost_request(1), :lost_reply(1), :repeat(5s)))
    tab.click("Seal and fall silent")
    tab.click("Seal without a photo")
    wait(45s)
    expect tab.is_visible("You're keeping silent")
    expect bo.send(Server.wall.cards(none)).silent.count(card => card.is_mine) == 1
  })
}

test "a comment is posted once, whatever the network does" with scenarios, test_tabs {
  play(() => {
    Studio { tess, id, .. } = Studio()
    tab = tess.open_tab("/threads/{id}")
    tab.type("Your comment", "Look again.")
    tab.set_network(each(:lost_request(1), :lost_reply(1), :repeat(5s)))
    tab.click("Post")
    wait(45s)
    expect tab.texts(css(".comment .text")) == ["Look again."] and tab.value("Your comment") == ""
  })
}

test "a comment that's being typed outlasts the reveal" with scenarios, test_tabs {
  play(() => {
    Studio { tess, bo, id, .. } = Studio()
    bo.send(Server.impressions.choose(id, meant))
    tab = bo.open_tab("/threads/{id}")
    tab.type("Your comment", "I was about to say")
    tess.send(Server.threads.end_silence(id))
    wait(2s)
    expect tab.is_visible("All three came across")
    expect tab.value("Your comment") == "I was about to say"
  })
}

test "a silence outlasts a restart and a week, since only a tutor ends it"
    with test_tabs, scenarios {
  play(() => {
    Studio { tess, ann, bo, id } = Studio()
    bo.send(Server.impressions.choose(id, meant))
    kill()
    wait(168h)
    start([])
    expect bo.send(Server.threads.one(id)).seal is none
    expect ann.send(saying(id, "Hello?")) fails e and e.kind is :forbidden

    tess.send(Server.threads.end_silence(id))
    expect bo.send(Server.threads.one(id)).seal?.statement == statement
    expect bo.send(Server.results.of_thread(id))?.came_across.size == 3
  })
}

test "a thread is saved once and with its seal, even if the server crashes or its disk fails"
    with scenarios {
  play(() => {
    Studio { bo, .. } = Studio()
    same_call = bo.with_header("idempotency-key", "first-thread")
    _ = simulate(() => same_call.post_call(opening("Field")))
    id = same_call.send(opening("Field"))
    expect bo.send(Server.wall.cards(none)).silent.count(card => card.is_mine) == 1
    expect bo.send(Server.threads.one(id)).seal?.words == meant
  })
}
