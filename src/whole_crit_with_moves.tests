// The owner's cases for moving a thread into its crit. Each part goes on from the one before.
import calls { Edit }
import test_tabs { becomes_true, css }
import server/scenarios { TestClient }
import ./crits
import ./impressions
import ./main { play, restart }
import ./moves
import ./notebook
import ./photos { picture, upload }
import ./requests { race }
import ./studio { Class, class_of_four, opening, roll_of, setting_up }
import ./threads

const button = "Move into a crit"

test "Bridge and other threads are moved into their crits" with scenarios, test_tabs {
  set_time_limit(5m)
  play(() => {
    class = class_of_four()
    bridge = opening_outside(class)
    moving_bridge(class, bridge)
    anns_second = staying_outside(class)
    moving_a_latecomer(class)
    racing(class, bridge, anns_second)
    closing(class, bridge)
  })
}

// Returns Bridge's id.
fn opening_outside(class: Class) -> Text {
  Class { ann, ben, fay, id, .. } = class
  expect ben.open_tab("/open").attribute(css("a", text: "Hang it in Night"), "href")
    == "/crits/{id}/hang"
  expect not fay.open_tab("/open").screen().contains("Night")
  bridge = ben.send(opening("Bridge", words: ["airy", "bold", "raw"], photo: upload(picture())))
  _ = ben.send(Server.notebook.save(bridge, Edit.of("", "Too blue?")))

  form = ann.open_tab("/open")
  expect form.screen().contains("Night")
  _ = ann.send(class.hanging("Field"))
  expect becomes_true(2s, () => not form.screen().contains("Night"))
  expect unhung(class) == ["Not hung: ben, cat, dev"]
  bridge
}

fn moving_bridge(class: Class, bridge: Text) {
  Class { ann, ben, id, .. } = class
  expect not ann.open_tab("/threads/{bridge}").is_visible(button)
  expect ann.send(class.moving(bridge)) fails e and e.kind is :forbidden
  was = ben.send(Server.threads.one(bridge))
  move_on_page(ben, bridge, "Night")

  for is_restarted in [false, true] {
    if is_restarted { restart() }

    expect class.order() == ["Field", "Bridge"] and unhung(class) == ["Not hung: cat, dev"]
    now = ben.send(Server.threads.one(bridge))
    expect (now.label, now.seal, now.opened_at) == (was.label, was.seal, was.opened_at)
    expect now.seal?.words is some(["airy", "bold", "raw"])
    expect ann.get("/photos/{bridge}").bytes() == picture()
    expect ben.send(Server.notebook.notes(bridge)) == "Too blue?"
    link = css(".cards li:has(a[href='/threads/{bridge}']) .in-crit a")
    expect ann.open_tab("/").attribute(link, "href") == "/crits/{id}"
  }
}

// Returns the id of Ann's second thread.
fn staying_outside(class: Class) -> Text {
  Class { tess, ann, fay, .. } = class
  (fays, anns) = (fay.send(opening("Window")), ann.send(opening("Orchard")))
  for (painter, id, reason) in [
    (copy fay, fays, "on this crit's roll"),
    (copy ann, anns, "a painting in this crit"),
  ] {
    was = painter.send(Server.threads.one(id))
    for mover in [copy painter, copy tess] {
      expect not mover.open_tab("/threads/{id}").is_visible(button)
      expect mover.send(class.moving(id)) fails e and e.message.contains(reason)
    }

    expect painter.send(Server.threads.one(id)) == was
  }

  anns
}

fn moving_a_latecomer(class: Class) {
  Class { tess, ben, cat, id, .. } = class
  tess.send(Server.crits.begin(id))
  cats = cat.send(opening("Sink"))
  move_on_page(tess, cats, "Night")
  tab = ben.open_tab("/crits/{id}")
  expect tab.texts(css(".cards h3")) == ["Field", "Bridge", "Sink"]
  expect tab.is_visible("2 paintings still need your words.")
  tab.click("Start looking")
  expect tab.address() == "/threads/{cats}"
}

fn racing(class: Class, bridge: Text, anns: Text) {
  Class { tess, ann, ben, .. } = class
  day = tess.send(setting_up("Day", roll_of(tess, ["ann", "ben"])))
  dusk = tess.send(setting_up("Dusk", roll_of(tess, ["ann", "ben"])))
  for mover in [copy ben, copy tess] {
    expect mover.send(Server.moves.move_in(bridge, day)) fails e and e.kind is :forbidden
  }

  tab = ann.open_tab("/threads/{anns}")
  tab.click(button)
  expect tab.texts(css("dialog .title")) == ["Dusk", "Day"]
  statuses = race([
    ann.new_call(Server.moves.move_in(anns, day)),
    tess.new_call(Server.moves.move_in(anns, dusk)),
  ])
  sizes = [day, dusk].map(id => ann.send(Server.crits.one(id)).cards.size)
  expect (statuses, sizes) is ([200, 403], [1, 0]) | ([403, 200], [0, 1])
}

fn closing(class: Class, bridge: Text) {
  Class { tess, ann, dev, id, .. } = class
  ann.send(Server.impressions.choose(bridge, ["airy", "bold", "still"]))
  dev.send(Server.impressions.choose(bridge, ["bold", "heavy", "still"]))
  devs = dev.send(opening("Late"))
  tess.send(Server.crits.close(id))
  expect dev.open_tab("/crits/{id}").is_visible("2 of 3 intentions came across")
  expect dev.send(class.moving(devs)) fails e and e.message.starts_with("The crit has closed")
  expect dev.send(Server.threads.one(devs)).revealed_at is none
}

fn move_on_page(mover: TestClient, thread_id: Text, crit: Str) {
  tab = mover.open_tab("/threads/{thread_id}")
  tab.click(button)
  tab.click(css("dialog .title", text: crit))
  tab.click("Move it")
  expect tab.is_visible("In {crit}") and tab.address() == "/threads/{thread_id}"
  tab.close()
}

fn unhung(class: Class) -> List<Text> {
  class.tess.open_tab("/crits/{class.id}").texts(css(".unhung"))
}
