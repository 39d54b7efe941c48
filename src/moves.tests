import calls { Edit }
import test_tabs { becomes_true, css, wait }
import server/scenarios
import ./account { signed_in }
import ./crits
import ./discussion
import ./impressions
import ./main { play, restart }
import ./moves
import ./people { give_role, id_of }
import ./requests { race, refused }
import ./results
import ./studio { Class, meant, opening, roll_of, saying, setting_up }
import ./threads
import ./word_list

test "a moved thread goes last, and stays ahead of what's hung or moved later" with scenarios {
  play(() => {
    class = Class()
    (cats, bens) = (class.cat.send(opening("Sink")), class.ben.send(opening("Depot")))
    _ = class.ann.send(class.hanging("Harbor"))
    class.ben.send(class.moving(bens))
    _ = class.dev.send(class.hanging("Late"))
    restart()
    class.tess.send(class.moving(cats))
    _ = class.eve.send(class.hanging("Later"))
    expect class.order() == ["Harbor", "Depot", "Late", "Sink", "Later"]
  })
}

test "a moved thread waits for its crit, and is withdrawn, like one that was hung" with scenarios {
  play(() => {
    class = Class()
    Class { tess, ann, ben, .. } = class
    (harbor, depot) = (ann.send(opening("Harbor")), ben.send(opening("Depot")))
    for id in [harbor, depot] { tess.send(class.moving(id)) }
    expect refused(ben, Server.impressions.choose(harbor, meant)) == "The crit hasn't begun yet."
    expect ann.send(class.hanging("Field")) fails e and e.kind is :forbidden
    ann.send(Server.threads.take_down(harbor))

    tess.send(Server.crits.begin(class.id))
    expect refused(ben, Server.threads.take_down(depot)).starts_with("The critique has begun")
    expect refused(class.fay, Server.impressions.choose(depot, meant)).contains("roll")
  })
}

test "only its painter or a tutor moves a thread, once, and while it's silent" with scenarios {
  play(() => {
    class = Class()
    Class { tess, ann, .. } = class
    (harbor, over) = (ann.send(opening("Harbor")), ann.send(opening("Over")))
    tess.send(Server.threads.end_silence(over))
    mover = each(copy ann, copy tess)
    expect refused(class.ben, class.moving(harbor))
      == "Only its painter or a tutor can move a thread."
    expect refused(mover, class.moving(over)).starts_with("The silence has ended")
    expect mover.send(class.moving("made-up")) fails e
      and e.kind is :not_found
      and e.message == "That thread has been taken down."
    expect mover.send(Server.moves.move_in(harbor, "made-up")) fails e
      and e.kind is :not_found
      and e.message == "That crit has been deleted."
    expect class.order().is_empty()

    mover.send(class.moving(harbor))
    expect refused(mover, class.moving(harbor)) == "This thread is already in a crit."
  })
}

test "a move gives no second seal to a painter who has one up, or was taken down" with scenarios {
  play(() => {
    class = Class()
    Class { tess, ann, .. } = class
    spare = ann.send(opening("Spare"))
    (harbor, _, _) = class.begin()
    expect refused(ann, class.moving(spare)) == "You already have a painting in this crit."
    expect refused(tess, class.moving(spare)) == "The painter already has a painting in this crit."
    tess.send(Server.threads.take_down(harbor, was_warned: true))
    expect refused(ann, class.moving(spare)).starts_with("Your painting was taken down")
    expect refused(tess, class.moving(spare)).starts_with("The painter's last painting was taken")
    expect class.order() == ["Depot", "Sink"]
    expect ann.send(Server.moves.destinations(spare)).is_empty()
  })
}

test "a thread isn't moved if its painter is no longer a student, but is if they're disabled"
    with scenarios {
  play(() => {
    class = Class()
    Class { tess, ann, ben, .. } = class
    (anns, bens) = (ann.send(opening("Harbor")), ben.send(opening("Depot")))
    give_role("ann", each(:tutor, :waiting))
    expect refused(tess, class.moving(anns)) == "Only students on this crit's roll hang a painting."
    _ = refused(ann, class.moving(anns))
    expect tess.send(Server.moves.destinations(anns)).is_empty()

    signed_in("admin").send(Server.people.set_disabled(id_of(tess, "ben"), true))
    tess.send(class.moving(bens))
    expect class.order() == ["Depot"]
  })
}

test "a thread whose list isn't the crit's stays out, whatever its seal has" with scenarios {
  play(() => {
    class = Class()
    Class { tess, ann, .. } = class
    match each(0..3) {
      0 => tess.send(Server.word_list.add("warm", ""))
      1 => tess.send(Server.word_list.remove("airy"))
      else => _ = tess.send(Server.word_list.set_meaning("raw", Edit.of("", "Uncooked")))
    }

    harbor = ann.send(opening("Harbor"))
    for mover in [copy ann, copy tess] {
      expect refused(mover, class.moving(harbor)).contains("a different word list")
    }
  })
}

test "a later change to the studio's list doesn't stop a move" with scenarios {
  play(() => {
    class = Class()
    harbor = class.ann.send(opening("Harbor"))
    class.tess.send(Server.word_list.remove("tender"))
    class.ann.send(class.moving(harbor))
  })
}

test "a thread that has words or a comment waits for the crit to begin, and then brings them"
    with scenarios {
  play(() => {
    class = Class()
    Class { tess, dev, eve, fay, .. } = class
    late = dev.send(opening("Late"))
    has_words = each(true, false)
    if has_words {
      eve.send(Server.impressions.choose(late, meant))
    } else {
      fay.send(saying(late, "Hm."))
    }

    expect refused(each(copy dev, copy tess), class.moving(late)).contains("until the crit begins")

    _ = class.begin()
    (words, comments) =
      (eve.send(Server.impressions.list(late)), eve.send(Server.discussion.list(late)))
    dev.send(class.moving(late))
    expect eve.send(Server.impressions.list(late)) == words
    expect eve.send(Server.discussion.list(late)) == comments
    expect eve.send(Server.crits.one(class.id)).walk?.left == if has_words { 3 } else { 4 }
    tess.send(Server.crits.close(class.id))
    expect dev.send(Server.results.of_thread(late))?.chooser_count == if has_words { 1 } else { 0 }
  })
}

test "a comment that was removed doesn't stop a move, and still stops a withdrawal" with scenarios {
  play(() => {
    class = Class()
    Class { ann, ben, .. } = class
    harbor = ann.send(opening("Harbor"))
    ben.send(saying(harbor, "Hm."))
    ben.send(Server.discussion.remove(harbor, ben.send(Server.discussion.list(harbor))[0].id))
    ann.send(class.moving(harbor))
    expect refused(ann, Server.threads.take_down(harbor)).starts_with("The critique has begun")
  })
}

test "a thread that has words from off the roll stays out until their chooser is on it"
    with scenarios {
  play(() => {
    class = Class()
    Class { tess, dev, .. } = class
    _ = class.begin()
    late = dev.send(opening("Late"))
    for chooser in [copy class.eve, copy class.fay] {
      chooser.send(Server.impressions.choose(late, meant))
    }

    expect refused(each(copy dev, copy tess), class.moving(late))
      == "Someone who isn't on the crit's roll has chosen words for this thread."
    _ = tess.send(class.changing_roll(["dev", "eve", "fay"]))
    dev.send(class.moving(late))
    expect tess.send(Server.crits.one(class.id)).cards.last()?.chooser_count == 2
  })
}

test "a thread that's moved into two crits at once ends up in one" with scenarios {
  play(() => {
    simulate(only: [], () => {
      class = Class()
      late = class.dev.send(opening("Late"))
      dawn = class.tess.send(setting_up("Dawn", roll_of(class.tess, ["dev", "fay"])))
      statuses = race([
        class.dev.new_call(class.moving(late)),
        class.tess.new_call(Server.moves.move_in(late, dawn)),
      ])
      expect (statuses, class.dev.send(Server.threads.one(late)).crit?.title) is (
        [200, 403],
        some("Night"),
      ) | ([403, 200], some("Dawn"))
    })
  })
}

test "a painter who moves one thread as they hang another gets one painting" with scenarios {
  play(() => {
    simulate(only: [], () => {
      class = Class()
      (late, phone) = (class.dev.send(opening("Late")), signed_in("dev"))
      statuses =
        race([class.dev.new_call(class.moving(late)), phone.new_call(class.hanging("Later"))])
      expect (statuses, class.order()) is ([200, 403], ["Late"]) | ([403, 200], ["Later"])
    })
  })
}

test "a thread that's moved as its crit closes stays silent outside, or is revealed with the rest"
    with scenarios {
  play(() => {
    simulate(only: [], () => {
      class = Class()
      _ = class.begin()
      late = class.dev.send(opening("Late"))
      statuses = race([
        class.dev.new_call(class.moving(late)),
        class.tess.new_call(Server.crits.close(class.id)),
      ])
      thread = class.fay.send(Server.threads.one(late))
      expect (statuses, thread.crit, thread.revealed_at) is ([200, 200], some(_), some(_))
        | ([403, 200], none, none)
    })
  })
}

test "words that are chosen as a thread is moved don't get into a crit that hasn't begun"
    with scenarios {
  play(() => {
    simulate(only: [], () => {
      class = Class()
      late = class.dev.send(opening("Late"))
      choosing = Server.impressions.choose(late, meant)
      statuses = race([class.dev.new_call(class.moving(late)), class.eve.new_call(choosing)])
      expect statuses.sorted() == [200, 403]
    })
  })
}

test "a thread is moved whole or not at all, even if the server crashes or its disk fails"
    with scenarios {
  play(() => {
    class = Class()
    depot = class.ben.send(opening("Depot"))
    _ = class.ann.send(class.hanging("Harbor"))
    _ = simulate(() => class.ben.post_call(class.moving(depot)))
    thread = class.ben.send(Server.threads.one(depot))
    expect thread.seal?.words == meant
    expect (thread.crit, class.order()) is (none, ["Harbor"]) | (some(_), ["Harbor", "Depot"])
  })
}

// ## The page

const button = "Move into a crit"

test "a thread is moved only once a crit has been picked and confirmed" with scenarios, test_tabs {
  play(() => {
    class = Class()
    Class { tess, ann, .. } = class
    harbor = ann.send(opening("Harbor"))
    _ = tess.send(setting_up("Dawn", roll_of(tess, ["ann", "fay"])))
    _ = tess.send(setting_up("Noon", roll_of(tess, ["ben", "fay"])))
    tab = each(copy ann, copy tess).open_tab("/threads/{harbor}")
    tab.click(button)
    expect tab.texts(css("dialog .title")) == ["Dawn", "Night"]
    tab.click("Move it")
    expect tab.count(css("dialog .field-error")) == 1
    tab.click(css("dialog .title", text: "Night"))
    tab.click("Cancel")
    expect ann.send(Server.threads.one(harbor)).crit is none

    tab.click(button)
    tab.click(css("dialog .title", text: "Night"))
    tab.click("Move it")
    expect class.order() == ["Harbor"] and tab.address() == "/threads/{harbor}"
    expect not tab.screen().contains("already in a crit")
    expect tab.is_visible("In Night")
      and not tab.is_visible(button)
      and not tab.is_visible("Move it")
  })
}

test "a move is made once, whatever the network does" with scenarios, test_tabs {
  play(() => {
    class = Class()
    tab = class.ann.open_tab("/threads/{class.ann.send(opening("Harbor"))}")
    tab.click(button)
    tab.set_network(each(:lost_request(1), :lost_reply(1), :repeat(5s)))
    tab.click("Move it")
    wait(45s)
    expect tab.is_visible("In Night") and not tab.is_visible("Move it")
    expect class.order() == ["Harbor"]
  })
}

test "a thread that fits none of its painter's crits has no button, and says why"
    with scenarios, test_tabs {
  play(() => {
    class = Class()
    late = class.dev.send(opening("Late"))
    class.fay.send(saying(late, "Hm."))
    tab = each(copy class.dev, copy class.tess).open_tab("/threads/{late}")
    expect not tab.is_visible(button)
      and tab.texts(css(".misfit")) == [
        "Can't move into Night. This thread already has words or comments, so it has to wait until the crit begins.",
      ]

    expect class.eve.send(Server.moves.destinations(late)) fails e and e.kind is :forbidden
    _ = class.begin()
    expect becomes_true(2s, () => tab.is_visible(button)) and tab.count(css(".misfit")) == 0
    class.tess.send(Server.threads.end_silence(late))
    expect becomes_true(2s, () => not tab.is_visible(button))
    expect not tab.screen().contains("can't be moved")
  })
}

test "someone whose move is overtaken while they decide is told why" with scenarios, test_tabs {
  play(() => {
    class = Class()
    _ = class.begin()
    late = class.dev.send(opening("Late"))
    tab = class.dev.open_tab("/threads/{late}")
    tab.click(button)
    (overtaking, reason) = each(
      (Server.crits.close(class.id), "The crit has closed"),
      (class.moving(late), "already in a crit"),
      (Server.threads.end_silence(late), "The silence has ended"),
    )

    class.tess.send(overtaking)
    wait(5s)
    tab.click("Move it")
    expect tab.has_text(css("dialog"), reason)
  })
}
