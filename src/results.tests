import test_tabs { css }
import server/scenarios
import ./impressions
import ./main { play }
import ./people { id_of }
import ./studio { Studio, meant, student }
import ./threads

test "the reveal shows what came across, what was missed and what was seen unprompted"
    with scenarios, test_tabs {
  play(() => {
    Studio { tess, ann, bo, id } = Studio()
    bo.send(Server.impressions.choose(id, ["restless", "tender", "warm"]))
    student("cy").send(Server.impressions.choose(id, ["restless", "tender", "warm"]))
    student("di").send(Server.impressions.choose(id, ["still", "tender", "warm"]))
    student("ed").send(Server.impressions.choose(id, ["bold", "lonely", "warm"]))

    // Flo chooses nothing, so isn't counted. Cy leaves, and still is.
    _ = student("flo")
    tess.send(Server.people.set_disabled(id_of(tess, "cy"), true))
    expect ann.send(Server.results.of_thread(id)) is none
    tess.send(Server.threads.end_silence(id))

    tab = ann.open_tab("/threads/{id}")
    expect tab.is_visible("Two of the three came across")
    expect tab.has_text(
      css(".results"),
      "4 classmates chose words, so an intention needed 2 of them.",
    )
    expect tab.texts(css(".across .word")) == ["tender", "restless"]
    expect tab.texts(css(".across .number")) == ["3 of 4", "2 of 4"]
    expect tab.texts(css(".across small")) == ["bo, cy, and di", "bo and cy"]
    expect tab.texts(css(".missed .word")) == ["lonely"]
    expect tab.texts(css(".unprompted .word")) == ["warm", "bold", "still"]
    expect tab.texts(css(".unprompted .number")) == ["4 of 4", "1 of 4", "1 of 4"]
    expect tab.attribute(css(".missed .bar > div"), "style")?.contains("25%") == true

    tab.visit("/")
    expect tab.texts(css(".cards .across")) == ["tender", "restless"]
    expect tab.texts(css(".cards .missed")) == ["lonely"]
  })
}

test "with three classmates an intention needs two" with scenarios, test_tabs {
  play(() => {
    Studio { tess, ann, bo, id } = Studio()
    bo.send(Server.impressions.choose(id, meant))
    for name in ["cy", "di"] {
      student(name).send(Server.impressions.choose(id, ["bold", "raw", "warm"]))
    }

    tess.send(Server.threads.end_silence(id))
    tab = ann.open_tab("/threads/{id}")
    expect tab.is_visible("None of the three came across")
    expect tab.has_text(css(".results"), "needed 2 of them")
    expect tab.texts(css(".missed .number")) == ["1 of 3", "1 of 3", "1 of 3"]
  })
}

test "the tutor is warned before ending a silence in which nobody chose" with scenarios, test_tabs {
  play(() => {
    Studio { tess, id, .. } = Studio()
    tab = tess.open_tab("/threads/{id}")
    tab.click("End the silence")
    expect tab.has_text(css("dialog"), "Nobody has chosen words")
    tab.click("Break the seal")
    expect tab.is_visible("Nobody chose words before the reveal, so there's nothing to compare.")
    tab.visit("/")
    expect tab.is_visible("Nobody chose words")
      and tab.count(css(".verdicts .word"), showing: "Harbor") == 0
  })
}

test "one of two classmates is enough" with scenarios, test_tabs {
  play(() => {
    Studio { tess, ann, bo, id } = Studio()
    bo.send(Server.impressions.choose(id, ["bold", "raw", "tender"]))
    student("cy").send(Server.impressions.choose(id, ["bold", "raw", "warm"]))
    tess.send(Server.threads.end_silence(id))
    tab = ann.open_tab("/threads/{id}")
    expect tab.is_visible("One of the three came across")
    expect tab.texts(css(".across .word, .across .number")) == ["tender", "1 of 2"]
    expect tab.texts(css(".missed small")) == ["Nobody", "Nobody"]
  })
}
