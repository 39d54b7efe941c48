import calls { Edit }
import test_tabs { becomes_true, css }
import server/scenarios
import ./account { joined, signed_in }
import ./main { play }
import ./people { give_role, id_of, invited }
import ./studio { Class, class_of_four, roll_of, setting_up }
import ./word_list

test "only a tutor sets up a crit, of students, once the list has six words" with scenarios {
  play(() => {
    ((tess, tess_id), (ann, ann_id)) = (invited("tess", :tutor), invited("ann"))
    ((_, ben_id), (_, left_id), _) = (invited("ben"), invited("left"), joined("wes"))
    tess.send(Server.people.set_disabled(left_id, true))
    for word in ["lonely", "restless", "tender", "warm", "raw"] {
      tess.send(Server.word_list.add(word, ""))
    }

    night = setting_up("Night", [ann_id, ben_id])
    expect tess.send(night) fails e and e.message.starts_with("A crit needs 6 words")
    tess.send(Server.word_list.add("still", ""))
    expect ann.send(night) fails e and e.kind is :forbidden
    for other in [tess_id, left_id, id_of(tess, "wes"), "made-up"] {
      expect tess.send(setting_up("Night", [ann_id, other])) fails e and e.kind is :invalid
    }

    id = tess.send(night)
    expect tess.send(Server.crits.one(id)).roll == Roll.of([ann_id, ben_id])
    shown = ann.send(Server.crits.one(id))
    expect shown.title == "Night" and shown.stage is :hanging and shown.roll is none
  })
}

test "a roll has 2 to 60 different people, and a brief up to 2,000 characters" {
  (size, fits) = each((0, false), (1, false), (2, true), (60, true), (61, false))
  expect (Roll.of(List.filled_by(size, i => "{i}")) is not none) == fits
  expect Roll.of(["ann", "ben", "ann"]) is none
  expect Brief.of("") is not none and Brief.of("é".repeat(2_000)) is not none
  expect Brief.of("é".repeat(2_001)) is none
}

test "a crit keeps the list that it was set up with" with scenarios {
  play(() => {
    Class { tess, ann, id, .. } = Class()
    listed = ann.send(Server.word_list.list())
    tess.send(Server.word_list.remove("airy"))
    tess.send(Server.word_list.add("warm", ""))
    expect ann.send(Server.crits.one(id)).terms == listed
  })
}

test "only a tutor changes a roll, on which a leaver may stay but not be put" with scenarios {
  play(() => {
    class = Class()
    (tess, id) = (copy class.tess, copy class.id)
    expect class.ann.send(class.changing_roll(["ann", "ben"])) fails e and e.kind is :forbidden

    give_role("eve", :tutor)
    _ = tess.send(class.changing_roll(["ann", "eve", "fay"]))
    expect tess.send(Server.crits.one(id)).roll == roll_of(tess, ["ann", "eve", "fay"])
    _ = tess.send(class.changing_roll(["ann", "fay"]))
    expect tess.send(class.changing_roll(["ann", "eve"])) fails e and e.kind is :invalid
  })
}

test "a change to a roll doesn't undo another tutor's" with scenarios {
  play(() => {
    class = Class()
    stale = class.changing_roll(["ann", "ben"])
    _ = signed_in("admin").send(class.changing_roll(["cat", "fay"]))
    expect class.tess.send(stale) fails _
    expect class.tess.send(Server.crits.one(class.id)).roll == roll_of(class.tess, ["cat", "fay"])
  })
}

test "only a tutor deletes a crit" with scenarios {
  play(() => {
    Class { tess, ann, id, .. } = Class()
    expect ann.send(Server.crits.delete(id)) fails e and e.kind is :forbidden
    tess.send(Server.crits.delete(id))
    expect ann.send(Server.crits.one(id)) fails e and e.message == "That crit has been deleted."
  })
}

// ## Through the page

test "a tutor sets up a crit, which the wall lists first" with scenarios, test_tabs {
  play(() => {
    Class { tess, fay, .. } = Class()
    (tab, wall) = (tess.open_tab("/"), fay.open_tab("/"))
    expect not wall.is_visible("Set up a crit")
    tab.click("Set up a crit")
    tab.type("Title", "Dawn")
    tab.type("Brief (optional)", "Be there by five.")
    tab.type("Roll", "fa")
    tab.click(css("[role=option] small", text: "fay@example.com"))
    tab.click("Set it up")
    expect tab.is_visible("Put 2 to 60 different students on the roll.")
    tab.click("Add every student")
    expect tab.is_visible("6 on the roll")
    tab.click("Set it up")
    expect tab.texts(css("h1, .brief")) == ["Dawn", "Be there by five."]

    listed = css(".crits a, .crits .badge")
    expect becomes_true(2s, () => wall.texts(listed) == ["Dawn", "Hanging", "Night", "Hanging"])
    wall.click("Dawn")
    expect wall.is_visible("Be there by five.") and not wall.is_visible("Change the roll")
  })
}

test "a tutor takes a withdrawn invitation off a roll, and deletes the crit"
    with scenarios, test_tabs {
  play(() => {
    class = Class()
    tess = copy class.tess
    tess.send(Server.people.invite("Gus", "gus@example.com", :student))
    _ = tess.send(class.changing_roll(["ann", "ben", "gus"]))
    tess.send(Server.people.withdraw(id_of(tess, "gus")))

    tab = tess.open_tab("/crits/{class.id}")
    tab.click("Change the roll")
    expect tab.has_text(css("dialog"), "A withdrawn invitation")
    tab.press_in("Roll", "backspace")
    tab.type("Roll", "fa")
    tab.click(css("[role=option] small", text: "fay@example.com"))
    tab.click("Save")
    expect tess.send(Server.crits.one(class.id)).roll == roll_of(tess, ["ann", "ben", "fay"])

    tab.click("Delete this crit")
    tab.click("Delete")
    expect tab.is_visible("The studio wall") and not tab.is_visible("Night")
  })
}

test "a disabled student is still listed and counted on the roll" with scenarios, test_tabs {
  play(() => {
    Class { tess, id, .. } = class_of_four()
    tess.send(Server.people.set_disabled(id_of(tess, "dev"), true))
    tab = tess.open_tab("/crits/{id}")
    tab.click("Change the roll")
    expect tab.has_text(css("dialog"), "dev (no longer a student)")
    expect tab.is_visible("4 on the roll")
  })
}
