import test_tabs { css }
import server/scenarios
import ./impressions
import ./main { play }
import ./studio { Studio, meant, opening }
import ./tabs { table_rows }
import ./threads

test "a painter's page adds up their revealed threads, word by word" with scenarios, test_tabs {
  play(() => {
    Studio { tess, ann, bo, id } = Studio()
    field = ann.send(opening("Field", words: ["airy", "tender", "warm"]))
    bo.send(Server.impressions.choose(id, ["lonely", "still", "warm"]))
    bo.send(Server.impressions.choose(field, ["still", "tender", "warm"]))

    // None of these counts: one is still silent, nobody chose for one, and one is someone else's.
    (silent, unread) = (ann.send(opening("Sink")), ann.send(opening("Window")))
    bos = bo.send(opening("Depot"))
    bo.send(Server.impressions.choose(silent, meant))
    ann.send(Server.impressions.choose(bos, meant))
    for ended in [id, field, unread, bos] { tess.send(Server.threads.end_silence(ended)) }

    tab = ann.open_tab("/")
    tab.click("My work")
    expect tab.texts(css(".cards h3")) == ["Window", "Sink", "Field", "Harbor"]
    expect tab.is_visible("3 of 6 intentions came across")
    expect table_rows(tab, "table", 4) == [
      "tender 2 1 0",
      "warm 1 1 1",
      "airy 1 0 0",
      "lonely 1 1 0",
      "restless 1 0 0",
      "still 0 0 2",
    ]
  })
}

test "a painter's page is reached from their thread, and starts out empty"
    with scenarios, test_tabs {
  play(() => {
    Studio { bo, id, .. } = Studio()
    tab = bo.open_tab("/threads/{id}")
    tab.click("ann")
    expect tab.texts(css("h1, h3")) == ["ann", "Harbor"]
    tab.click("My work")
    expect tab.is_visible("There are no paintings here yet.")
  })
}
