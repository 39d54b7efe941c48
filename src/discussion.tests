import test_tabs { becomes_true, css, wait }
import server/scenarios
import ./account { joined }
import ./impressions
import ./main { play }
import ./people { give_role }
import ./photos { picture, upload }
import ./studio { Studio, meant, opening, saying, student }
import ./threads

test "the painter can't post or reply until the silence ends, even as an admin" with scenarios {
  play(() => {
    Studio { tess, ann, bo, id } = Studio()
    give_role("ann", each(:student, :admin))
    bo.send(saying(id, "Is that a boat?"))
    bos = ann.send(Server.discussion.list(id))[0].id
    for reply_to in [none, some(copy bos)] {
      expect ann.send(Server.discussion.post(id, reply_to, none, "No!")) fails e
        and e.message == "You can't post until the tutor ends your silence."
    }

    expect ann.send(Server.discussion.remove(id, bos)) fails e and e.kind is :forbidden
    tess.send(Server.threads.end_silence(id))
    ann.send(Server.discussion.post(id, bos, none, "It's a bed."))
    expect bo.send(Server.discussion.list(id)).map(it => it.text)
      == ["Is that a boat?", "It's a bed."]
  })
}

test "a comment keeps the seat that its author had when they posted it" with scenarios {
  play(() => {
    Studio { tess, ann, bo, id } = Studio()
    tess.send(Server.threads.end_silence(id))
    bo.send(saying(id, "Hm."))
    for name in ["ann", "bo"] { give_role(name, :tutor) }
    bo.send(saying(id, "Look again."))
    ann.send(saying(id, "I have."))
    expect tess.send(Server.discussion.list(id)).map(it => "{it.author} {it.seat.name}")
      == ["bo classmate", "bo tutor", "ann painter"]
  })
}

test "a painter's silence is only in their own thread" with scenarios {
  play(() => {
    Studio { ann, bo, id, .. } = Studio()
    field = bo.send(opening("Field"))
    ann.send(saying(field, "So green."))
    expect bo.send(Server.discussion.list(id)).is_empty()
  })
}

test "only its author or a tutor removes a comment, and a stranger does nothing" with scenarios {
  play(() => {
    Studio { tess, bo, id, .. } = Studio()
    (cy, stranger) = (student("cy"), joined("mal"))
    bo.send(saying(id, "Hm."))
    listed = copy cy.send(Server.discussion.list(id))[0]
    removing = Server.discussion.remove(id, listed.id)
    expect not listed.may_remove
    for other in [copy cy, copy stranger] {
      expect other.send(removing) fails e and e.kind is :forbidden
    }

    expect stranger.send(saying(id, "Hello")) fails e and e.kind is :forbidden

    each(bo, tess).send(removing)
    expect cy.send(Server.discussion.post(id, listed.id, none, "Yes.")) fails e
      and e.message.contains("has been removed")
  })
}

// ## Through the page

test "the painter reads in silence, and replies below the line where it ended"
    with scenarios, test_tabs {
  play(() => {
    Studio { tess, ann, bo, id } = Studio()
    bo.send(Server.impressions.choose(id, meant))
    (painter, classmate) = (ann.open_tab("/threads/{id}"), bo.open_tab("/threads/{id}"))
    classmate.type("Your comment", "Is that a boat?")
    classmate.click("Post")
    tess.send(saying(id, "Stay with the color."))
    expect becomes_true(2s, () => painter.is_visible("Stay with the color."))
    expect painter.is_visible("You can reply once the silence ends.")
    expect painter.count(css("[aria-label=Discussion] :is(button, textarea)")) == 0

    tess.send(Server.threads.end_silence(id))
    wait(2s)
    painter.click("Reply to bo: Is that a boat?")
    painter.type("Your comment", "It's a bed.")
    painter.click("Post")
    wait(2s)
    expect classmate.texts(css(".comment .text, .comment .quote, .turning-point")) == [
      "Is that a boat?",
      "Stay with the color.",
      "The silence ended on Mar 1, 2027, 9:00 AM",
      "bo: Is that a boat?",
      "It's a bed.",
    ]
    expect classmate.texts(css(".comment .badge")) == ["tutor", "painter"]

    classmate.click("Remove bo: Is that a boat?")
    classmate.click("Remove")
    expect classmate.texts(css(".comment .quote")) == ["A comment that has been removed"]
  })
}

test "the discussion is folded until a classmate has chosen, or asks" with scenarios, test_tabs {
  play(() => {
    Studio { tess, bo, id, .. } = Studio()
    tess.send(saying(id, "Stay with the color."))
    tab = bo.open_tab("/threads/{id}")
    expect not tab.is_visible("Stay with the color.")
    if each(true, false) {
      tab.click("Show the discussion anyway")
    } else {
      for word in meant { tab.click(word) }
      tab.click("These are my words")
    }

    expect tab.is_visible("Stay with the color.")
  })
}

test "a comment points to a spot, which gets a numbered pin" with scenarios, test_tabs {
  play(() => {
    Studio { tess, ann, bo, id } = Studio()
    corner = Spot { across: 0, down: 100 }
    expect tess.send(Server.discussion.post(id, none, corner, "Here.")) fails e
      and e.message == "This thread has no photo to point to."

    field = ann.send(opening("Field", photo: upload(picture())))
    tess.send(saying(field, "Take your time."))
    tess.send(Server.discussion.post(field, none, corner, "Here."))
    tab = bo.open_tab("/threads/{field}")
    expect tab.count(css(".hung .pin"), showing: "Field") == 0
    tab.click("Show the discussion anyway")
    tab.click("Point to a spot")
    tab.type("Across", "25")
    tab.type("Down", "70")
    tab.click("Point here")
    tab.type("Your comment", "That red.")
    tab.click("Post")

    expect tab.texts(css(".hung .pin")) == ["1", "2"]
    expect tab.texts(css(".comment .pin")) == ["1", "2"]
    place = tab.attribute("Pin 2, by bo", "style") else ""
    expect place.contains("left: 25%") and place.contains("top: 70%")
    tab.click("Hide pins")
    expect tab.count(css(".hung .pin"), showing: "Field") == 0
  })
}
