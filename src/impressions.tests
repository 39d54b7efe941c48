import test_tabs { becomes_true, css, wait }
import server/scenarios { TestClient }
import ./account { joined }
import ./main { play }
import ./people { id_of }
import ./studio { Studio, meant, student }
import ./word_list

fn words_shown(reader: TestClient, id: Str) -> List<ThreeWords?> {
  reader.send(Server.impressions.list(id)).map(it => it.words)
}

test "a classmate's words are theirs alone until the reveal, and the last three count"
    with scenarios {
  play(() => {
    Studio { tess, ann, bo, id } = Studio()
    others = [copy tess, ann, student("cy")]
    bo.send(Server.impressions.choose(id, ["bold", "raw", "warm"]))
    bo.send(Server.impressions.choose(id, meant))
    expect words_shown(bo, id) == [some(meant)]
    for other in others { expect words_shown(other, id) == [none] }

    tess.send(Server.threads.end_silence(id))
    for other in others { expect words_shown(other, id) == [some(meant)] }
  })
}

test "only a classmate chooses words, from the thread's list, before the reveal" with scenarios {
  play(() => {
    Studio { tess, ann, bo, id } = Studio()
    choosing = Server.impressions.choose(id, meant)
    expect ann.send(choosing) fails e
      and e.message == "You can't choose words for your own painting."
    expect tess.send(choosing) fails e and e.message == "Only classmates choose words."
    expect joined("mal").send(choosing) fails e and e.kind is :forbidden

    tess.send(Server.word_list.add("loud", ""))
    tess.send(Server.word_list.remove("tender"))
    expect bo.send(Server.impressions.choose(id, ["bold", "raw", "loud"])) fails e
      and e.kind is :invalid
    bo.send(choosing)

    tess.send(Server.threads.end_silence(id))
    for late in [copy bo, student("cy")] {
      expect late.send(Server.impressions.choose(id, ["bold", "raw", "warm"])) fails e
        and e.message.starts_with("The silence has ended")
    }

    expect words_shown(bo, id) == [some(meant)]
  })
}

// ## Through the page

test "a classmate chooses three words, and then changes one" with scenarios, test_tabs {
  play(() => {
    Studio { ann, bo, id, .. } = Studio()
    (painter, tab) = (ann.open_tab("/threads/{id}"), bo.open_tab("/threads/{id}"))
    expect painter.is_visible("Nobody has chosen words yet.")
    expect not painter.is_visible("These are my words")
    for word in ["warm", "bold", "raw"] { tab.click(word) }
    tab.click("These are my words")
    expect tab.texts(css(".card li.word")) == ["bold", "raw", "warm"]

    tab.click("Change my words")
    for word in ["raw", "still"] { tab.click(word) }
    tab.click("These are my words")
    expect tab.texts(css(".card li.word")) == ["bold", "still", "warm"]
    expect becomes_true(2s, () => painter.is_visible("bo has chosen words."))
  })
}

test "the tutor sees who has yet to choose, but not the painter or anyone who isn't in the class"
    with scenarios, test_tabs {
  play(() => {
    Studio { tess, bo, id, .. } = Studio()
    for name in ["di", "cy", "left"] { _ = student(name) }
    _ = joined("newcomer")
    tess.send(Server.people.set_disabled(id_of(tess, "left"), true))
    bo.send(Server.impressions.choose(id, meant))
    tab = tess.open_tab("/threads/{id}")
    expect tab.texts(css(".turnout")) == ["1 of 3 chosen. Still to choose: cy and di."]
  })
}

test "words that arrive just after the reveal aren't counted, and their sender is told"
    with scenarios, test_tabs {
  play(() => {
    Studio { tess, bo, id, .. } = Studio()
    tab = bo.open_tab("/threads/{id}")
    for word in meant { tab.click(word) }
    tab.set_network(:late_request(3s))
    tab.click("These are my words")
    tess.send(Server.threads.end_silence(id))
    wait(10s)
    expect tab.has_text(css("body"), "The silence has ended, so those words weren't counted.")
    expect words_shown(tess, id).is_empty()
  })
}
