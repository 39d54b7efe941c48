import test_tabs { becomes_true, css }
import server/scenarios { TestClient }
import ./crits
import ./impressions
import ./main { play }
import ./studio { Class, meant, opening }
import ./threads

test "the next painting is the first that's needed after this one, wrapping round" {
  needs = [true, false, true, false]
  expect [0, 1, 2, 3].map(place => next_needed(needs, Size(place)) else -1) == [2, 2, 0, 0]
  expect next_needed(needs, none) == 0 and next_needed([false, true], none) == 1
  expect next_needed([false, false], each(none, some(0), some(1))) is none
  expect next_needed([], none) is none
}

fn start_for(student: TestClient, crit_id: Text) -> Walk? {
  student.send(Server.crits.one(crit_id)).walk
}

test "a walk starts after the student's own painting, and skips those that don't need them"
    with scenarios {
  play(() => {
    class = Class()
    expect start_for(class.ann, class.id) is none
    (harbor, depot, sink) = class.begin()
    expect start_for(class.ben, class.id) == Walk { left: 2, next_id: sink }
    expect start_for(class.cat, class.id) == Walk { left: 2, next_id: harbor }
    expect start_for(class.eve, class.id) == Walk { left: 3, next_id: harbor }
    for other in [copy class.fay, copy class.tess] { expect start_for(other, class.id) is none }

    class.eve.send(Server.impressions.choose(depot, meant))
    expect class.eve.send(Server.walk.onward(depot)) == Walk { left: 2, next_id: sink }
    class.tess.send(Server.threads.end_silence(sink))
    expect class.eve.send(Server.walk.onward(depot)) == Walk { left: 1, next_id: harbor }
    expect class.eve.send(Server.walk.onward(class.fay.send(opening("Outside")))) is none

    class.tess.send(Server.crits.close(class.id))
    expect class.eve.send(Server.walk.onward(depot)) is none
  })
}

test "a student walks round on a phone, and goes on if a latecomer hangs"
    with scenarios, test_tabs {
  play(() => {
    class = Class()
    _ = class.begin()
    tab = class.ben.open_tab("/crits/{class.id}")
    tab.resize(390, 800)
    expect tab.is_visible("2 paintings still need your words.")
    tab.click("Start looking")
    expect tab.texts(css("h1")) == ["Sink"] and not tab.is_visible("Next painting")
    for word in meant { tab.click(word) }
    tab.click("These are my words")
    expect tab.is_visible("1 painting still needs your words.")

    tab.click("Next painting")
    expect tab.texts(css("h1")) == ["Harbor"] and tab.is_visible("0 of 3 chosen")
    for word in meant { tab.click(word) }
    tab.click("These are my words")
    expect tab.is_visible("You've finished. No painting needs your words.")
    expect not tab.is_visible("Next painting")

    _ = class.dev.send(class.hanging("Late"))
    expect becomes_true(2s, () => tab.is_visible("Next painting"))
  })
}

test "a student isn't stranded at a painting that's revealed while they look"
    with scenarios, test_tabs {
  play(() => {
    class = Class()
    (harbor, _, _) = class.begin()
    tab = class.eve.open_tab("/threads/{harbor}")
    class.tess.send(Server.threads.end_silence(harbor))
    expect becomes_true(2s, () => tab.is_visible("Next painting"))
    tab.click("Next painting")
    expect tab.texts(css("h1")) == ["Depot"]
  })
}
