// A crit's second stage, in which the students on its roll choose words.
import test_tabs { becomes_true, css }
import server/scenarios
import ./account { signed_in }
import ./crits
import ./impressions
import ./main { play, restart }
import ./people { give_role }
import ./requests { race }
import ./results
import ./studio { Class, meant, saying }
import ./threads

test "a tutor who isn't silent in a crit begins it, once, when it has a painting" with scenarios {
  play(() => {
    class = Class()
    beginning = Server.crits.begin(class.id)
    expect class.tess.send(beginning) fails e and e.message.contains("until it has a painting")
    _ = class.ben.send(class.hanging("Depot"))
    expect class.ann.send(beginning) fails e and e.message == "Only a tutor runs a crit."
    give_role("ben", :admin)
    expect class.ben.send(beginning) fails e and e.message.contains("your own painting is silent")

    class.tess.send(beginning)
    expect class.ann.send(Server.crits.one(class.id)).stage is :looking
    expect class.tess.send(beginning) fails e and e.message == "The crit has already begun."
  })
}

test "only those on the roll choose, and someone who's taken off keeps their painting and words"
    with scenarios {
  play(() => {
    class = Class()
    (harbor, depot, _) = class.begin()
    choosing = Server.impressions.choose(harbor, meant)
    expect class.fay.send(choosing) fails e
      and e.message == "Only students on this crit's roll choose words."
    class.fay.send(saying(harbor, "Hm."))
    class.ben.send(choosing)

    _ = class.tess.send(class.changing_roll(["ann", "fay"]))
    expect class.ben.send(choosing) fails e and e.kind is :forbidden
    class.fay.send(choosing)
    class.fay.send(Server.impressions.choose(depot, meant))
    class.tess.send(Server.threads.end_silence(harbor))
    expect class.ann.send(Server.results.of_thread(harbor))?.chooser_count == 2
  })
}

test "once a crit has begun nobody withdraws, and a painter who's taken down hangs no other"
    with scenarios {
  play(() => {
    class = Class()
    class.tess.send(Server.threads.take_down(class.eve.send(class.hanging("Too soon"))))
    _ = class.begin()
    late = class.dev.send(class.hanging("Late"))
    expect class.dev.send(Server.threads.take_down(late)) fails e
      and e.message.starts_with("The critique has begun")

    class.tess.send(Server.threads.take_down(late, was_warned: true))
    _ = class.tess.send(class.changing_roll(["ann", "eve"]))
    _ = class.tess.send(class.changing_roll(["ann", "dev", "eve"]))
    restart()
    expect class.dev.send(class.hanging("Later")) fails e
      and e.message.starts_with("Your painting was taken down")
    _ = class.eve.send(class.hanging("Again"))
  })
}

test "a latecomer who hangs from two devices at once gets one painting" with scenarios {
  play(() => {
    simulate(only: [], () => {
      class = Class()
      _ = class.begin()
      devices = [copy class.dev, signed_in("dev")]
      statuses = race(devices.map(it => it.new_call(class.hanging("Late"))))
      expect statuses.sorted() == [200, 403]
      expect class.tess.send(Server.crits.one(class.id)).cards.map(it => it.painter)
        == ["ann", "ben", "cat", "dev"]
    })
  })
}

test "of a withdrawal and the beginning of its crit, only one happens" with scenarios {
  play(() => {
    simulate(only: [], () => {
      class = Class()
      harbor = class.ann.send(class.hanging("Harbor"))
      statuses = race([
        class.ann.new_call(Server.threads.take_down(harbor)),
        class.tess.new_call(Server.crits.begin(class.id)),
      ])
      expect statuses.sorted() == [200, 403]
    })
  })
}

// ## Through the page

test "a tutor begins a crit, and only its roll is then asked for words" with scenarios, test_tabs {
  play(() => {
    class = Class()
    office = class.tess.open_tab("/crits/{class.id}")
    expect not office.is_visible("Begin the crit")
    harbor = class.ann.send(class.hanging("Harbor"))
    (wall, painter) = (class.ben.open_tab("/"), class.ann.open_tab("/threads/{harbor}"))
    expect painter.is_visible("Withdraw this thread")
    expect becomes_true(2s, () => office.is_visible("Begin the crit"))
    office.click("Begin the crit")
    office.click("Begin")
    expect becomes_true(
      2s,
      () => wall.is_visible("Needs your words") and wall.is_visible("Looking"),
    )
    expect becomes_true(2s, () => not painter.is_visible("Withdraw this thread"))

    outsider = class.fay.open_tab("/")
    expect not outsider.is_visible("Needs your words")
    outsider.click("Harbor")
    expect outsider.is_visible("You aren't on this crit's roll, so you don't choose words in it.")
    expect outsider.is_visible("Post") and not outsider.is_visible("These are my words")
  })
}

test "who is still to choose follows the roll" with scenarios, test_tabs {
  play(() => {
    class = Class()
    (harbor, _, _) = class.begin()
    class.ben.send(Server.impressions.choose(harbor, meant))
    tab = class.tess.open_tab("/threads/{harbor}")
    expect tab.texts(css(".turnout")) == ["1 of 4 chosen. Still to choose: cat, dev, and eve."]
    _ = class.tess.send(class.changing_roll(["ann", "eve", "fay"]))
    expect becomes_true(2s, () => {
      tab.texts(css(".turnout")) == ["1 of 3 chosen. Still to choose: eve and fay."]
    })

    expect class.ben.open_tab("/threads/{harbor}").texts(css(".card li.word"))
      == ["lonely", "restless", "tender"]
    tab.click("Take this thread down")
    expect tab.has_text(css("dialog"), "ann can't hang another in this crit.")
  })
}

test "a painter who's taken down is told why they can't hang, and can still choose"
    with scenarios, test_tabs {
  play(() => {
    class = Class()
    class.tess.send(Server.threads.take_down(class.begin().1, was_warned: true))
    notice = "Your painting was taken down, so you can't hang another in this crit."
    expect not class.ann.open_tab("/crits/{class.id}").is_visible(notice)
    tab = class.ben.open_tab("/crits/{class.id}")
    expect tab.is_visible(notice) and not tab.is_visible("Hang your painting")
    tab.click("Start looking")
    expect tab.texts(css("h1")) == ["Harbor"] and tab.is_visible("These are my words")
  })
}
