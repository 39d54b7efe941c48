import test_tabs { css, wait }
import server/scenarios
import ./account { joined, signed_in }
import ./main { play }
import ./studio { Studio, meant, opening, student }
import ./threads
import ./impressions

test "the wall has the silent threads, newest first, and then those revealed, latest first"
    with scenarios, test_tabs {
  play(() => {
    Studio { tess, ann, bo, id } = Studio()
    field = bo.send(opening("Field"))
    for title in ["Window", "Sink"] {
      wait(1m)
      _ = ann.send(opening(title))
    }

    for ended in [field, id] {
      wait(1m)
      tess.send(Server.threads.end_silence(ended))
    }

    tab = bo.open_tab("/")
    expect tab.texts(css(`[aria-label="In silence"] h3`)) == ["Sink", "Window"]
    expect tab.texts(css(`[aria-label="Revealed"] h3`)) == ["Harbor", "Field"]
    expect tab.is_visible("Open a thread") and not tess.open_tab("/").is_visible("Open a thread")
  })
}

test "a new studio's wall says that it's empty" with scenarios, test_tabs {
  play(() => {
    tab = student("ann").open_tab("/")
    expect tab.is_visible("No painting is waiting to be looked at.")
    tab.click("Open a thread")
    expect tab.has_text(css("main"), "The word list is too short")
  })
}

test "earlier critiques start where the first page ends" with scenarios, test_tabs {
  play(() => {
    Studio { tess, ann, .. } = Studio()
    for number in 1..=26 {
      tess.send(Server.threads.end_silence(ann.send(opening("Study {number}"))))
    }

    tab = ann.open_tab("/")
    expect tab.texts(css("h3")).last() == "Study 3"
    tab.click("Earlier critiques")
    expect tab.texts(css("h3")) == ["Study 2", "Study 1"]
  })
}

test "a card says who is being waited for, and how many have chosen" with scenarios, test_tabs {
  play(() => {
    Studio { tess, ann, bo, id } = Studio()
    bo.send(Server.impressions.choose(id, meant))
    badges = css(".turnout span")
    expect student("cy").open_tab("/").texts(badges) == ["Needs your words", "1 has chosen"]
    expect ann.open_tab("/").texts(badges) == ["You're silent", "1 has chosen"]
    for other in [bo, tess] { expect other.open_tab("/").texts(badges) == ["1 has chosen"] }
  })
}

test "a tutor is reminded to write the list and to let people in" with scenarios, test_tabs {
  play(() => {
    _ = (joined("ann"), joined("bo"), student("cy"))
    tab = signed_in("admin").open_tab("/")
    expect tab.has_text(css("main"), "2 people are waiting at the door.")
    tab.click("Write the list")
    tab.click("Start with suggested words")
    tab.click("Wall")
    expect tab.count(css(".alert")) == 1
  })
}
