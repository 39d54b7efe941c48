// A photo can't be added once a painting is sealed, so the page asks before it seals without one.
import test_tabs { BrowserTab, becomes_true, css }
import server/scenarios
import ./crits
import ./main { play }
import ./photos { choose_photo }
import ./studio { Class }
import ./tabs { fill_in, ticked }
import ./wall

fn is_asking(tab: BrowserTab) -> Bool {
  tab.count(css("dialog"), showing: "can't add one later") == 1
}

test "a painter whose photo was lost in a reload is asked, and can still choose it again"
    with scenarios, test_tabs {
  play(() => {
    class = Class()
    _ = class.ann.send(class.hanging("Harbor"))
    class.tess.send(Server.crits.begin(class.id))
    tab = class.cat.open_tab("/crits/{class.id}/hang")
    fill_in(tab, "Sink", "It drips.", ["heavy", "lonely", "still"])
    choose_photo(tab)
    tab.reload()
    tab.type("Medium and size", "Gouache")
    tab.press("enter")
    expect is_asking(tab)
    tab.click("Go back")
    expect class.order() == ["Harbor"]
    expect tab.value("Title") == "Sink" and tab.value("Medium and size") == "Gouache"
    expect tab.value("Your statement") == "It drips."
    expect ticked(tab) == ["heavy", "lonely", "still"]

    choose_photo(tab)
    tab.click("Seal and fall silent")
    expect becomes_true(5s, () => tab.is_visible("You're keeping silent"))
    expect class.tess.send(Server.crits.one(class.id)).cards.map(it => it.has_photo)
      == [false, true]
  })
}

test "either form asks before it seals without a photo, by its button or by Enter"
    with scenarios, test_tabs {
  play(() => {
    Class { dev, id, .. } = Class()
    tab = dev.open_tab(each("/open", "/crits/{id}/hang"))
    fill_in(tab, "Stairs", "Up.", ["airy", "bold", "raw"])
    if each(true, false) {
      tab.click("Seal and fall silent")
    } else {
      tab.press_in("Title", "enter")
    }

    expect is_asking(tab) and dev.send(Server.wall.cards(none)).silent.is_empty()
    tab.click("Seal without a photo")
    expect tab.is_visible("You're keeping silent")
    expect dev.send(Server.wall.cards(none)).silent.map(it => it.has_photo) == [false]
  })
}

test "a photo that was removed doesn't come along to the hanging form, which then asks"
    with scenarios, test_tabs {
  play(() => {
    tab = Class().ben.open_tab("/open")
    fill_in(tab, "Depot", "The last bus.", ["airy", "bold", "raw"])
    choose_photo(tab)
    tab.click("Remove the photo")
    tab.click("Hang it in Night")
    expect tab.texts(css("h1")) == ["Hang your painting"]
    tab.click("Seal and fall silent")
    expect is_asking(tab)
  })
}

test "a second Enter or an Escape declines, and the typing is still kept"
    with scenarios, test_tabs {
  play(() => {
    Class { dev, .. } = Class()
    tab = dev.open_tab("/open")
    fill_in(tab, "Stairs", "Up.", ["airy", "bold", "raw"])
    tab.press_in("Title", "enter")
    expect is_asking(tab)
    tab.press(each("enter", "escape"))
    expect not is_asking(tab) and tab.value("Your statement") == "Up."
    expect dev.send(Server.wall.cards(none)).silent.is_empty()
    tab.reload()
    expect tab.value("Your statement") == "Up." and ticked(tab) == ["airy", "bold", "raw"]
  })
}
