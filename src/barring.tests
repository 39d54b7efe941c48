// No painter is barred from a crit by a tutor who wasn't told so.
import test_tabs { BrowserTab, css, wait }
import server/scenarios
import ./crits
import ./main { play }
import ./people { invited }
import ./requests { race }
import ./studio { Class, class_of_four, meant, opening, saying }
import ./discussion
import ./threads

fn warns(tab: BrowserTab, painter: Str) -> Bool {
  tab.has_text(css("dialog"), "{painter} can't hang another in this crit.")
}

fn is_told_why(tab: BrowserTab) -> Bool {
  tab.screen().contains("Nothing was deleted. This painting is now in a crit that has begun")
}

test "a thread that moves into a begun crit as the tutor accepts stays, until she's been warned"
    with scenarios, test_tabs {
  play(() => {
    class = Class()
    Class { tess, ann, ben, .. } = class
    _ = ann.send(class.hanging("Lamp"))
    tess.send(Server.crits.begin(class.id))
    bridge = ben.send(opening("Bridge"))
    ann.send(saying(bridge, "So cold."))
    tab = tess.open_tab("/threads/{bridge}")
    tab.click("Take this thread down")
    expect not warns(tab, "ben")

    // The move comes while she reads, or once her acceptance is already on its way.
    if each(true, false) {
      ben.send(class.moving(bridge))
      wait(2s)
      tab.click("Delete")
    } else {
      tab.set_network(:late_request(1s))
      tab.click("Delete")
      ben.send(class.moving(bridge))
      wait(2s)
    }

    expect class.order() == ["Lamp", "Bridge"] and is_told_why(tab)
    expect ben.send(Server.threads.one(bridge)).seal?.words == meant
    expect ben.send(Server.discussion.list(bridge)).size == 1

    tab.click("Take this thread down")
    expect warns(tab, "ben")
    tab.click("Delete")
    expect class.order() == ["Lamp"]
    expect ben.send(class.hanging("Again")) fails e
      and e.message.starts_with("Your painting was taken down")
  })
}

test "a painting stays if its crit begins as the tutor accepts, and otherwise goes at once"
    with scenarios, test_tabs {
  play(() => {
    class = Class()
    uma = invited("uma", :tutor).0
    lamp = class.ann.send(class.hanging("Lamp"))
    _ = class.ben.send(class.hanging("Depot"))
    tab = class.tess.open_tab("/threads/{lamp}")
    tab.click("Take this thread down")
    expect not warns(tab, "ann")

    begins = each(true, false)
    if begins { uma.send(Server.crits.begin(class.id)) }
    tab.click("Delete")
    expect is_told_why(tab) == begins and class.order().has("Lamp") == begins
    if not begins { _ = class.ann.send(class.hanging("Again")) }
  })
}

test "a take-down with no warning bars nobody, whether a move or the beginning comes with it"
    with scenarios {
  play(() => {
    is_move = each(true, false)
    simulate(only: [], () => {
      class = Class()
      Class { tess, dev, .. } = class
      uma = invited("uma", :tutor).0
      _ = class.ann.send(class.hanging("Lamp"))
      if is_move { uma.send(Server.crits.begin(class.id)) }
      id = dev.send(if is_move { opening("Stairs") } else { class.hanging("Stairs") })
      rival = if is_move {
        dev.new_call(class.moving(id))
      } else {
        uma.new_call(Server.crits.begin(class.id))
      }

      statuses = race([tess.new_call(Server.threads.take_down(id)), rival])
      if statuses[0] == 200 {
        _ = dev.send(class.hanging("Again"))
      } else {
        expect statuses == [400, 200] and class.order() == ["Lamp", "Stairs"]
      }
    })
  })
}

test "nobody can hang in a closed crit anyway, so a take-down there needs no warning"
    with scenarios, test_tabs {
  play(() => {
    class = Class()
    (harbor, _, _) = class.begin()
    class.tess.send(Server.crits.close(class.id))
    tab = class.tess.open_tab("/threads/{harbor}")
    tab.click("Take this thread down")
    expect not warns(tab, "ann")
    tab.click("Delete")
    expect class.order() == ["Depot", "Sink"]
  })
}

test "a painter who's taken down in a closed crit is listed for the tutor, and isn't told"
    with scenarios, test_tabs {
  play(() => {
    class = class_of_four()
    Class { tess, ann, ben, id, .. } = class
    _ = ann.send(class.hanging("Harbor"))
    depot = ben.send(class.hanging("Depot"))
    tess.send(Server.crits.begin(id))
    tess.send(Server.crits.close(id))
    tab = tess.open_tab("/threads/{depot}")
    tab.click("Take this thread down")
    expect not warns(tab, "ben")
    tab.click("Delete")

    tab.visit("/crits/{id}")
    expect tab.texts(css(".unhung")) == ["Not hung: cat, dev", "Taken down: ben"]
    bens = ben.open_tab("/crits/{id}")
    expect bens.texts(css("h1, .cards h3")) == ["Night", "Harbor"]
    expect not bens.screen().lower_ascii().contains("taken down")
  })
}
