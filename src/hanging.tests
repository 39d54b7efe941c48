// A crit's first stage, in which students hang their paintings and nobody responds.
import calls { Edit }
import test_tabs { becomes_true, css, wait }
import server/scenarios
import ./crits
import ./impressions
import ./main { play }
import ./notebook
import ./people { give_role }
import ./requests { race }
import ./studio { Class, class_of_four, meant, opening, roll_of, saying, setting_up }
import ./tabs { fill_in }
import ./threads
import ./word_list
import ./wall

test "each student on the roll hangs one painting, and may hang again once it's gone"
    with scenarios {
  play(() => {
    class = Class()
    harbor = class.ann.send(class.hanging("Harbor"))
    _ = class.ben.send(class.hanging("Depot"))
    expect class.ann.send(class.hanging("Field")) fails e
      and e.message == "You already have a painting in this crit."
    for other in [copy class.fay, copy class.tess] {
      expect other.send(class.hanging("Field")) fails e and e.kind is :forbidden
    }

    expect class.ann.send(opening("Field", crit_id: "made-up")) fails e and e.kind is :not_found
    _ = class.ann.send(opening("Outside"))
    each(copy class.ann, copy class.tess).send(Server.threads.take_down(harbor))
    _ = class.ann.send(class.hanging("Field"))
    expect class.fay.send(Server.crits.one(class.id)).cards.map(it => it.label.title)
      == ["Depot", "Field"]
  })
}

test "a painting has its crit's list, however short the studio's has become" with scenarios {
  play(() => {
    class = Class()
    listed = class.ann.send(Server.word_list.list())
    for term in listed { class.tess.send(Server.word_list.remove(term.word)) }
    class.tess.send(Server.word_list.add("warm", ""))
    expect class.ann.send(class.hanging("Harbor", words: ["bold", "raw", "warm"])) fails e
      and e.message.starts_with("“warm” isn't on the tutor's list")
    harbor = class.ann.send(class.hanging("Harbor"))
    expect class.ben.send(Server.threads.one(harbor)).terms == listed
  })
}

test "nobody responds before the crit begins, though the painter may keep notes" with scenarios {
  play(() => {
    class = Class()
    harbor = class.ann.send(class.hanging("Harbor"))
    for (person, call) in [
      (copy class.ben, Server.impressions.choose(harbor, meant)),
      (copy class.ben, saying(harbor, "Hm.")),
      (copy class.fay, saying(harbor, "Hm.")),
      (copy class.tess, saying(harbor, "Hm.")),
      (copy class.tess, Server.threads.end_silence(harbor)),
    ] {
      expect person.send(call) fails e and e.message == "The crit hasn't begun yet."
    }

    _ = class.ann.send(Server.notebook.save(harbor, Edit.of("", "Too blue?")))
  })
}

test "a crit can be deleted only while it has no paintings" with scenarios {
  play(() => {
    class = Class()
    harbor = class.ann.send(class.hanging("Harbor"))
    expect class.tess.send(Server.crits.delete(class.id)) fails e
      and e.message == "A crit that has paintings can't be deleted."
    class.ann.send(Server.threads.take_down(harbor))
    class.tess.send(Server.crits.delete(class.id))
  })
}

test "a painting that's hung as its crit is deleted isn't left without one" with scenarios {
  play(() => {
    simulate(only: [], () => {
      class = Class()
      statuses = race([
        class.ann.new_call(class.hanging("Harbor")),
        class.tess.new_call(Server.crits.delete(class.id)),
      ])
      expect statuses is [200, 403] | [404, 200]
    })
  })
}

test "a tutor who is silent in one crit can't change its roll, but can another's" with scenarios {
  play(() => {
    class = Class()
    _ = class.ben.send(class.hanging("Depot"))
    give_role("ben", :tutor)
    expect class.ben.send(class.changing_roll(["ann", "ben"])) fails e
      and e.message.contains("your own painting is silent")

    (was, now) = (roll_of(class.tess, ["ann", "cat"]), roll_of(class.tess, ["ann", "fay"]))
    dawn = class.ben.send(setting_up("Dawn", was))
    _ = class.ben.send(Server.crits.change_roll(dawn, Edit.of(was, now)))
  })
}

test "a student hangs a painting from the crit's page, and it links back"
    with scenarios, test_tabs {
  play(() => {
    Class { tess, ann, ben, fay, id, .. } = Class()
    tess.send(Server.word_list.remove("airy"))
    expect not fay.open_tab("/crits/{id}").is_visible("Hang your painting")
    tab = ann.open_tab("/crits/{id}")
    tab.click("Hang your painting")
    fill_in(tab, "Harbor", "June.", ["airy", "bold", "raw"])
    tab.click("Seal and fall silent")
    tab.click("Seal without a photo")
    expect tab.is_visible("You're keeping silent")
    tab.click("Night")
    expect tab.texts(css("h1, .cards h3")) == ["Night", "Harbor"]
    expect not tab.is_visible("Hang your painting")

    wall = ben.open_tab("/")
    expect wall.texts(css(".in-crit")) == ["In Night"] and not wall.is_visible("Needs your words")
    expect wall.attribute(css(".in-crit a"), "href") == "/crits/{id}"
    wall.click("Harbor")
    expect wall.is_visible("Words and comments wait until the crit begins.")
    expect not wall.is_visible("These are my words")
  })
}

test "a student who hangs is taken to their thread, whatever the network does"
    with scenarios, test_tabs {
  play(() => {
    Class { ann, id, .. } = Class()
    tab = ann.open_tab("/crits/{id}/hang")
    fill_in(tab, "Harbor", "June.", meant)
    tab.set_network(each(:lost_request(1), :lost_reply(1), :repeat(5s)))
    tab.click("Seal and fall silent")
    tab.click("Seal without a photo")
    wait(45s)
    expect tab.is_visible("You're keeping silent")
    expect ann.send(Server.crits.one(id)).cards.size == 1
  })
}

test "a painter who's off the roll is told that withdrawing leaves them no painting"
    with scenarios, test_tabs {
  play(() => {
    class = class_of_four()
    tab = class.ann.open_tab("/threads/{class.ann.send(class.hanging("Harbor"))}")
    tab.click("Withdraw this thread")
    expect tab.is_visible("Nobody has responded yet, so you can still start again.")
    tab.click("Cancel")

    _ = class.tess.send(class.changing_roll(["ben", "cat", "dev"]))
    wait(2s)
    tab.click("Withdraw this thread")
    expect tab.is_visible("You're off this crit's roll, so you can't hang another.")
    tab.click("Delete")
    expect class.order().is_empty()
    expect class.ann.send(class.hanging("Again")) fails e
      and e.message == "Only students on this crit's roll hang a painting."
  })
}

test "the form that opens a thread links to each crit in which the student can still hang"
    with scenarios, test_tabs {
  play(() => {
    class = Class()
    Class { tess, dev, fay, .. } = class
    dawn = tess.send(setting_up("Dawn", roll_of(tess, ["ann", "dev"])))
    links = css(".can-hang a")
    (tab, bens) = (dev.open_tab("/open"), class.ben.open_tab("/open"))
    expect tab.texts(links) == ["Hang it in Dawn", "Hang it in Night"]
    expect tab.attribute(css("a", text: "Hang it in Dawn"), "href") == "/crits/{dawn}/hang"
    expect tab.is_visible("Seal and fall silent") and bens.texts(links) == ["Hang it in Night"]
    for other in [copy fay, copy tess] { expect other.open_tab("/open").count(links) == 0 }

    // Ben has hung, and Dev would be a latecomer.
    (_, depot, _) = class.begin()
    expect becomes_true(2s, () => bens.count(links) == 0) and tab.count(links) == 2
    tess.send(Server.threads.take_down(depot, was_warned: true))
    expect class.ben.send(Server.wall.crits_to_hang_in()).is_empty()
    tess.send(Server.crits.close(class.id))
    expect becomes_true(2s, () => tab.texts(links) == ["Hang it in Dawn"])
    tab.click("Hang it in Dawn")
    expect tab.is_visible("Hang your painting") and tab.is_visible("Seal and fall silent")
  })
}
