import test_tabs { becomes_true, css }
import server/scenarios
import ./impressions
import ./main { play }
import ./people { id_of }
import ./studio { Class, meant }
import ./tabs { table_rows }
import ./threads

test "only a tutor sees a crit's progress" with scenarios, test_tabs {
  play(() => {
    class = Class()
    _ = class.begin()
    expect class.ann.send(Server.progress.of_crit(class.id)) fails e and e.kind is :forbidden
    expect not class.ann.open_tab("/crits/{class.id}").is_visible("For the tutor")
  })
}

test "a tutor sees who on the roll hasn't hung, and whose painting was taken down"
    with scenarios, test_tabs {
  play(() => {
    class = Class()
    tess = copy class.tess
    tab = tess.open_tab("/crits/{class.id}")
    expect tab.texts(css(".unhung")) == ["Not hung: ann, ben, cat, dev, eve"]

    (_, depot, _) = class.begin()
    tess.send(Server.threads.take_down(depot, was_warned: true))
    tess.send(Server.people.set_disabled(id_of(tess, "eve"), true))
    expect becomes_true(2s, () => tab.texts(css(".unhung")) == ["Not hung: dev", "Taken down: ben"])
    tab.click(css(".unhung a", text: "dev"))
    expect tab.address() == "/painters/{id_of(tess, "dev")}"
  })
}

test "the grid marks who has chosen as they do, and keeps someone who chose and was taken off"
    with scenarios, test_tabs {
  play(() => {
    class = Class()
    (harbor, depot, sink) = class.begin()
    tab = class.tess.open_tab("/crits/{class.id}")
    expect tab.texts(css("thead a")) == ["Harbor", "ann", "Depot", "ben", "Sink", "cat"]

    class.ben.send(Server.impressions.choose(harbor, meant))
    class.ben.send(Server.impressions.choose(sink, meant))
    class.eve.send(Server.impressions.choose(depot, meant))
    _ = class.tess.send(class.changing_roll(["ann", "ben", "cat", "fay"]))
    class.tess.send(Server.threads.end_silence(sink))
    expected: List<Text> = [
      "ann 1 ■ ○ –", "ben 0 ✓ ■ ✓", "cat 2 ○ ○ ■", "eve off – ✓ –", "fay 2 ○ ○ –",
    ]
    expect becomes_true(2s, () => table_rows(tab, ".choices", 5) == expected)

    tab.click(css(".choices tbody a", text: "cat"))
    expect tab.address() == "/painters/{id_of(class.tess, "cat")}"
  })
}

test "the grid's columns follow a take-down and a latecomer" with scenarios, test_tabs {
  play(() => {
    class = Class()
    (_, depot, _) = class.begin()
    tab = class.tess.open_tab("/crits/{class.id}")
    class.tess.send(Server.threads.take_down(depot, was_warned: true))
    class.ann.send(Server.impressions.choose(class.dev.send(class.hanging("Late")), meant))
    expect becomes_true(2s, () => tab.count(css(".choices .chosen")) == 1)
    expect tab.texts(css("thead a")) == ["Harbor", "ann", "Sink", "cat", "Late", "dev"]
    expect table_rows(tab, ".choices", 5)[0] == "ann 1 ■ ○ ✓"
  })
}
