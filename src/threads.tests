import test_tabs { becomes_true, css, wait }
import server/scenarios { anonymous }
import ./account { joined, signed_in }
import ./main { play, restart }
import ./people { give_role }
import ./studio { Studio, meant, opening, saying, statement, student }
import ./tabs { fill_in }
import ./word_list
import ./impressions
import ./discussion

test "only the painter sees a seal until the silence ends, and then the whole studio does"
    with scenarios {
  play(() => {
    Studio { tess, ann, bo, id } = Studio()
    (others, sealed) = ([copy tess, bo, signed_in("admin")], Seal { statement, words: meant })
    expect ann.send(Server.threads.one(id)).seal == sealed
    for other in others { expect other.send(Server.threads.one(id)).seal is none }

    tess.send(Server.threads.end_silence(id))
    for other in others { expect other.send(Server.threads.one(id)).seal == sealed }
    expect joined("mal").send(Server.threads.one(id)) fails e and e.kind is :forbidden
    expect anonymous().send(Server.threads.one(id)) fails e and e.kind is :signed_out
  })
}

test "only a tutor ends a silence, once, and not on their own painting" with scenarios {
  play(() => {
    Studio { tess, ann, bo, id } = Studio()
    ending = Server.threads.end_silence(id)
    expect bo.send(ending) fails e and e.message == "Only a tutor can end the silence."
    expect ann.send(ending) fails e and e.kind is :forbidden

    give_role("ann", :admin)
    expect ann.send(ending) fails e and e.message.contains("your own painting")

    tess.send(ending)
    expect signed_in("admin").send(ending) fails e
      and e.message == "The silence has already been ended."
  })
}

test "only a student opens a thread, with words from a list that's long enough" with scenarios {
  play(() => {
    (tutor, ann) = (signed_in("admin"), student("ann"))
    for word in ["lonely", "restless", "tender", "warm", "raw"] {
      tutor.send(Server.word_list.add(word, ""))
    }

    expect ann.send(opening("Harbor")) fails e and e.message.contains("too short")
    tutor.send(Server.word_list.add("still", ""))
    expect ann.send(opening("Harbor", words: ["warm", "raw", "loud"])) fails e
      and e.message.starts_with("“loud” isn't on the tutor's list")
    expect tutor.send(opening("Harbor")) fails e
      and e.message == "Only a student can open a thread."
    expect joined("mal").send(opening("Harbor")) fails e and e.kind is :forbidden
    _ = ann.send(opening("Harbor"))
  })
}

test "a thread keeps the list that it opened with" with scenarios {
  play(() => {
    Studio { tess, bo, id, .. } = Studio()
    listed = bo.send(Server.word_list.list())
    tess.send(Server.word_list.remove("tender"))
    tess.send(Server.word_list.add("loud", ""))
    expect bo.send(Server.threads.one(id)).terms == listed
  })
}

test "three words are three different ones" {
  expect ThreeWords.of(["raw", "warm", "still"]) is not none
  expect ThreeWords.of(["raw", "warm"]) is none
  expect ThreeWords.of(["raw", "warm", "still", "bold"]) is none
  expect ThreeWords.of(["raw", "warm", each("raw", "warm")]) is none
  expect ThreeWords.of(["raw", "raw", "warm"]) is none
}

test "a painter can't withdraw once anyone has responded, or after the reveal" with scenarios {
  play(() => {
    Studio { tess, ann, bo, id } = Studio()
    taking_down = Server.threads.take_down(id)
    expect bo.send(taking_down) fails e and e.kind is :forbidden
    match each(0..3) {
      0 => bo.send(Server.impressions.choose(id, meant))
      1 => bo.send(saying(id, "Hm."))
      else => tess.send(Server.threads.end_silence(id))
    }

    expect not ann.send(Server.threads.one(id)).may_take_down
    expect ann.send(taking_down) fails e and e.message.starts_with("The critique has begun")
    tess.send(taking_down)
    expect bo.send(saying(id, "Hm.")) fails e and e.message == "That thread has been taken down."
  })
}

test "a painter can't withdraw after reading a comment that's then removed" with scenarios {
  play(() => {
    Studio { tess, ann, bo, id } = Studio()
    bo.send(saying(id, "It's so cheerful."))
    comment_id = copy ann.send(Server.discussion.list(id))[0].id
    each(copy bo, copy tess).send(Server.discussion.remove(id, comment_id))
    restart()

    expect ann.send(Server.discussion.list(id)).is_empty()
    expect not ann.send(Server.threads.one(id)).may_take_down
    expect ann.send(Server.threads.take_down(id)) fails e
      and e.message.starts_with("The critique has begun")
    tess.send(Server.threads.take_down(id))
  })
}

test "removing a comment that was never there doesn't stop a withdrawal" with scenarios {
  play(() => {
    Studio { ann, bo, id, .. } = Studio()
    bo.send(Server.discussion.remove(id, "made-up"))
    ann.send(Server.threads.take_down(id))
    expect bo.send(Server.threads.one(id)) fails e and e.kind is :not_found
  })
}

// ## Through the page

test "a painter withdraws a thread, and a classmate who was looking is told"
    with scenarios, test_tabs {
  play(() => {
    Studio { ann, bo, id, .. } = Studio()
    (painter, classmate) = (ann.open_tab("/threads/{id}"), bo.open_tab("/threads/{id}"))
    expect not classmate.is_visible("Take this thread down")
    painter.click("Withdraw this thread")
    painter.click("Delete")
    expect painter.is_visible("No painting is waiting to be looked at.")
    expect becomes_true(2s, () => classmate.is_visible("That thread has been taken down."))
  })
}

test "a painter seals a statement, which a classmate reads as soon as the tutor ends the silence"
    with scenarios, test_tabs {
  play(() => {
    Studio { tess, ann, bo, .. } = Studio()
    painter = ann.open_tab("/open")
    fill_in(painter, "Field", "It's always June there.", ["warm", "airy"])
    painter.click("Seal and fall silent")
    expect painter.is_visible("Choose three different words.")
    painter.click("joyful")
    expect painter.is_disabled("tense")
    painter.click("Seal and fall silent")
    painter.click("Seal without a photo")
    expect painter.is_visible("You're keeping silent")

    (classmate, tutor) = (bo.open_tab(painter.address()), tess.open_tab(painter.address()))
    expect classmate.is_visible("ann is keeping silent")
      and not classmate.is_visible("End the silence")
    for tab in [classmate, tutor] { expect not tab.received_text().contains("June") }

    tutor.click("End the silence")
    tutor.click("Break the seal")
    expect becomes_true(2s, () => classmate.is_visible("It's always June there."))
    expect classmate.texts(css(".opened .word")) == ["airy", "joyful", "warm"]
  })
}

test "a painter chooses again if the tutor takes one of their words off the list meanwhile"
    with scenarios, test_tabs {
  play(() => {
    Studio { tess, ann, .. } = Studio()
    tab = ann.open_tab("/open")
    for word in meant { tab.click(word) }
    tess.send(Server.word_list.remove("tender"))
    wait(2s)
    expect tab.is_visible("2 of 3 chosen") and tab.is_enabled("warm")
  })
}

test "a half-written statement and its words come back after a reload" with scenarios, test_tabs {
  play(() => {
    Studio { bo, .. } = Studio()
    tab = bo.open_tab("/open")
    tab.type("Your statement", "June.")
    for word in ["warm", "airy"] { tab.click(word) }
    wait(2s)
    tab.reload()
    expect tab.is_checked("warm") and tab.is_checked("airy")
    expect tab.value("Your statement") == "June." and tab.is_visible("2 of 3 chosen")
  })
}
