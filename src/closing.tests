// Closing a crit, which ends all its silences together.
import test_tabs { becomes_true, css, wait }
import server/scenarios
import ./account { signed_in }
import ./crits
import ./impressions
import ./main { play }
import ./people { give_role, invited }
import ./requests { race }
import ./studio { Class, meant, opening, roll_of, saying, setting_up }
import ./threads
import ./wall
import ./word_list

test "closing ends the crit's remaining silences together, and no others"
    with test_tabs, scenarios {
  play(() => {
    class = Class()
    (tess, ann) = (copy class.tess, copy class.ann)
    dawn = tess.send(setting_up("Dawn", roll_of(tess, ["ann", "fay"])))
    elsewhere = [ann.send(opening("Outside")), ann.send(opening("Field", crit_id: dawn))]
    (harbor, depot, sink) = class.begin()
    tess.send(Server.threads.end_silence(harbor))
    first_reveal = tess.send(Server.threads.one(harbor)).revealed_at else never
    wait(1h)

    tess.send(Server.crits.close(class.id))
    times = tess.send(Server.crits.one(class.id)).cards.filter_map(card => card.revealed_at)
    expect times.size == 3 and times[0] == first_reveal
    expect times[1] == times[2] and times[1] >= first_reveal + 1h
    for id in elsewhere { expect tess.send(Server.threads.one(id)).seal is none }

    class.cat.send(saying(sink, "It's my mother's."))
    expect class.dev.send(Server.impressions.choose(depot, meant)) fails e and e.kind is :forbidden
    expect class.dev.send(class.hanging("Late")) fails e
      and e.message.starts_with("The crit has closed")
    expect tess.send(class.changing_roll(["ann", "fay"])) fails e
      and e.message == "The crit has closed."
    for call in [Server.crits.begin(class.id), Server.crits.close(class.id)] {
      expect tess.send(call) fails e and e.message == "The crit has closed."
    }
  })
}

test "a crit is closed only once it has begun, by a tutor who isn't silent in it" with scenarios {
  play(() => {
    class = Class()
    closing = Server.crits.close(class.id)
    expect class.tess.send(closing) fails e and e.message == "The crit hasn't begun yet."
    (_, depot, _) = class.begin()
    expect class.eve.send(closing) fails e and e.message == "Only a tutor runs a crit."
    give_role("ben", each(:tutor, :admin))
    expect class.ben.send(closing) fails e and e.message.contains("your own painting is silent")

    class.tess.send(Server.threads.end_silence(depot))
    class.ben.send(closing)
  })
}

test "a painting that's hung as its crit closes is refused, or is revealed with the rest"
    with scenarios {
  play(() => {
    simulate(only: [], () => {
      class = Class()
      _ = class.begin()
      statuses = race([
        class.dev.new_call(class.hanging("Late")),
        class.tess.new_call(Server.crits.close(class.id)),
      ])
      cards = class.fay.send(Server.crits.one(class.id)).cards
      expect (statuses, cards.size) is ([200, 200], 4) | ([403, 200], 3)
      expect cards.all(it => it.revealed_at is not none and it.revealed_at == cards[0].revealed_at)
    })
  })
}

test "a crit closes whole or not at all, even if the server crashes or its disk fails"
    with scenarios {
  play(() => {
    class = Class()
    _ = class.begin()
    _ = simulate(() => class.tess.post_call(Server.crits.close(class.id)))
    crit = class.fay.send(Server.crits.one(class.id))
    expect crit.cards.count(it => it.revealed_at is none)
      == if crit.stage is :closed { 0 } else { 3 }
  })
}

test "the confirmation names the paintings that have no words, for as long as it's open"
    with scenarios, test_tabs {
  play(() => {
    class = Class()
    (harbor, depot, _) = class.begin()
    class.eve.send(Server.impressions.choose(harbor, meant))
    tab = class.tess.open_tab("/crits/{class.id}")
    tab.click("Close the crit")
    expect tab.texts(css("dialog li")) == ["“Depot”, by ben", "“Sink”, by cat"]
    class.eve.send(Server.impressions.choose(depot, meant))
    _ = class.dev.send(class.hanging("Late"))
    expect becomes_true(
      2s,
      () => tab.texts(css("dialog li")) == ["“Sink”, by cat", "“Late”, by dev"],
    )

    tab.click("Cancel")
    expect tab.is_visible("Looking")
    tab.click("Close the crit")
    tab.click("Break the seals")
    expect tab.is_visible("Closed") and tab.count(css(".cards .verdicts")) == 4
    expect not tab.is_visible("Close the crit") and not tab.is_visible("Change the roll")
  })
}

test "the wall's pages miss none of a full roll's paintings, though all were revealed at once"
    with scenarios {
  set_time_limit(5m)
  play(() => {
    students = List.filled_by(60, number => invited("student-{number}"))
    tutor = signed_in("admin")
    tutor.send(Server.word_list.add_suggested())
    id = tutor.send(setting_up("Everyone", students.map(it => it.1)))
    hung = students.map(it => it.0.send(opening("Study", crit_id: id)))
    tutor.send(Server.crits.begin(id))
    tutor.send(Server.crits.close(id))
    expect tutor.send(Server.crits.one(id)).cards.map(card => card.id) == hung

    var listed = List<Text>(), before: Text? = none
    for _ in 0..3 {
      page = tutor.send(Server.wall.cards(before))
      listed += page.revealed.map(card => card.id)
      before = page.earlier
    }

    expect before is none and listed == hung.reversed()
  })
}
