// "Hang it in …" brings what was entered in "Open a thread" to that crit's form.
import test_tabs { BrowserTab, becomes_true, css, wait }
import server/scenarios
import ./crits
import ./main { play }
import ./photos { choose_photo }
import ./state { Label }
import ./studio { Class }
import ./tabs { fill_in, ticked }
import ./threads { Seal }
import ./word_list

fn expect_blank(tab: BrowserTab) {
  for field in ["Title", "Medium and size", "Where it hangs", "Your statement"] {
    expect tab.value(field) == ""
  }

  expect ticked(tab).is_empty() and not tab.is_visible("Remove the photo")
  expect not tab.screen().contains("You typed this earlier")
}

test "all that was entered comes along, and once it's sealed no form offers it"
    with scenarios, test_tabs {
  play(() => {
    Class { ann, id, .. } = Class()
    tab = ann.open_tab("/open")
    fill_in(tab, "Lamp", "It was left on for me.", ["airy", "bold", "raw"])
    tab.type("Medium and size", "Oil")
    tab.type("Where it hangs", "By the door")
    choose_photo(tab)
    tab.click("Hang it in Night")
    expect tab.is_visible("Hang your painting") and tab.is_visible("Remove the photo")
    expect tab.value("Title") == "Lamp" and ticked(tab) == ["airy", "bold", "raw"]
    tab.click("Seal and fall silent")
    expect becomes_true(5s, () => tab.is_visible("You're keeping silent"))

    lamp = ann.send(Server.threads.one(ann.send(Server.crits.one(id)).cards[0].id))
    expect lamp.label == Label { title: "Lamp", medium: "Oil", place: "By the door" }
    expect lamp.seal == Seal { statement: "It was left on for me.", words: ["airy", "bold", "raw"] }
    expect lamp.has_photo

    tab.click("Wall")
    tab.click("Open a thread")
    expect_blank(tab)
    tab.reload()
    expect_blank(tab)
  })
}

test "a word that isn't on the crit's list is left out" with scenarios, test_tabs {
  play(() => {
    Class { tess, ben, .. } = Class()
    tess.send(Server.word_list.add("warm", ""))
    tab = ben.open_tab("/open")
    fill_in(tab, "Depot", "The last bus.", ["airy", "bold", "warm"])
    tab.click("Hang it in Night")
    expect tab.value("Your statement") == "The last bus."
    expect ticked(tab) == ["airy", "bold"] and tab.is_visible("2 of 3 chosen")
  })
}

test "other typing in the hanging form is kept beside what's brought" with scenarios, test_tabs {
  play(() => {
    Class { dev, id, .. } = Class()
    tab = dev.open_tab("/crits/{id}/hang")
    tab.type("Your statement", "First")
    tab.click("Wall")
    tab.click("Open a thread")
    tab.type("Your statement", "Second")
    tab.click("Hang it in Night")
    if each(true, false) { tab.reload() }
    expect tab.value("Your statement") == "Second" and tab.is_visible("First")
    tab.click("Continue here")
    expect tab.value("Your statement") == "First" and tab.is_visible("Second")
  })
}

test "there's a gap between the buttons under other typing" with scenarios, test_tabs {
  play(() => {
    Class { dev, id, .. } = Class()
    tab = dev.open_tab("/crits/{id}/hang")
    tab.type("Your statement", "First")
    tab.visit("/open")
    tab.type("Your statement", "Second")
    tab.click("Hang it in Night")
    (left, right) = (tab.bounding_box("Continue here"), tab.bounding_box("Discard"))
    expect right.y == left.y and right.x - (left.x + left.width) >= 4.0
  })
}

test "a link that's followed from a blank form leaves the hanging form's typing in place"
    with scenarios, test_tabs {
  play(() => {
    Class { dev, id, .. } = Class()
    tab = dev.open_tab("/crits/{id}/hang")
    tab.type("Your statement", "First")
    tab.visit("/open")
    tab.click("Hang it in Night")
    expect tab.value("Your statement") == "First"
  })
}

test "nothing is brought by any other way to the hanging form" with scenarios, test_tabs {
  play(() => {
    Class { dev, .. } = Class()
    tab = dev.open_tab("/open")
    tab.click("Hang it in Night")
    tab.back()
    tab.type("Your statement", "For later.")
    if each(true, false) {
      tab.forward()
    } else {
      for link in ["Wall", "Night", "Hang your painting"] { tab.click(link) }
    }

    expect_blank(tab)
    tab.visit("/open")
    expect tab.value("Your statement") == "For later."
  })
}

test "the typing stays where it was if the crit closes as the link is followed"
    with scenarios, test_tabs {
  play(() => {
    class = Class()
    _ = class.begin()
    tab = class.dev.open_tab("/open")
    tab.type("Your statement", "Too late.")
    tab.set_network(:late_request(1s), only: "/_calls/crits/one")
    tab.click("Hang it in Night")
    class.tess.send(Server.crits.close(class.id))
    wait(2s)
    expect tab.is_visible("You can't hang a painting in this crit now.")
    tab.back()
    expect tab.value("Your statement") == "Too late."
  })
}

test "what's typed while the hanging form loads comes along too" with scenarios, test_tabs {
  play(() => {
    tab = Class().dev.open_tab("/open")
    tab.type("Title", "Stairs")
    tab.set_network(:late_reply(1s), only: "/_calls/crits/one")
    tab.click("Hang it in Night")
    expect tab.texts(css("h1")) == ["Open a thread"]
    tab.type("Your statement", "Up.")
    wait(2s)
    expect tab.texts(css("h1")) == ["Hang your painting"]
    expect tab.value("Title") == "Stairs" and tab.value("Your statement") == "Up."
  })
}

test "a reload before the seal's reply asks whether it was saved, and no form offers it"
    with scenarios, test_tabs {
  play(() => {
    Class { ann, id, .. } = Class()
    tab = ann.open_tab("/open")
    fill_in(tab, "Lamp", "It was left on for me.", ["airy", "bold", "raw"])
    tab.click("Hang it in Night")
    tab.set_network(:lost_reply(1))
    tab.click("Seal and fall silent")
    tab.click("Seal without a photo")
    tab.reload()
    expect ann.send(Server.crits.one(id)).cards.size == 1
    tab.click("It was saved")
    expect not tab.screen().contains("left on")
    tab.visit("/open")
    expect_blank(tab)
  })
}
