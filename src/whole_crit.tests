// One crit from start to finish, as the owner's cases for crits tell it. Each part goes on from the
// one before. The last case, a painting that's hung as its crit closes, is in closing.tests.
import test_tabs { BrowserTab, becomes_true, css, wait }
import server/scenarios { TestClient }
import ./account { signed_in }
import ./crits
import ./impressions
import ./main { play, restart }
import ./people { give_role, id_of }
import ./requests { race, refused }
import ./results
import ./state { ThreeWords }
import ./studio { Class, meant, opening, saying }
import ./tabs { table_rows }
import ./threads
import ./word_list

// Each is the id of that student's thread. Fay's is outside the crit.
data Hung { anns: Text, bens: Text, cats: Text, fays: Text }

test "a class goes through the crit called Night" with scenarios, test_tabs {
  set_time_limit(5m)
  play(() => {
    class = Class()
    hung = hanging(class)
    devs = beginning(class, hung)
    taking_down(class, devs)
    choosing(class, hung)
    ending_one_silence(class, hung)
    promoting_ben(class)
    closing(class, hung)
  })
}

fn hanging(class: Class) -> Hung {
  Class { tess, ann, ben, cat, fay, id, .. } = class
  fays = fay.send(opening("Window"))
  expect refused(tess, Server.crits.begin(id)).contains("until it has a painting")
  tess.send(Server.word_list.add("warm", ""))
  tess.send(Server.word_list.remove("airy"))

  anns = ann.send(class.hanging("Harbor", words: ["lonely", "restless", "tender"]))
  expect refused(ann, class.hanging("Field")).contains("already have a painting")
  expect refused(fay, class.hanging("Field")).contains("on this crit's roll")
  expect ben.send(class.hanging("Depot", words: ["bold", "raw", "warm"])) fails e
    and e.kind is :invalid
  bens = ben.send(class.hanging("Depot", words: ["airy", "bold", "raw"]))
  cat.send(Server.threads.take_down(cat.send(class.hanging("Tap"))))
  cats = cat.send(class.hanging("Sink", words: ["heavy", "lonely", "still"]))

  expect refused(ben, Server.impressions.choose(anns, meant)).contains("hasn't begun")
  expect refused(tess, saying(anns, "Hm.")).contains("hasn't begun")
  expect refused(tess, Server.threads.end_silence(anns)).contains("hasn't begun")
  expect tess.open_tab("/crits/{id}").texts(css(".unhung")) == ["Not hung: dev, eve"]
  Hung { anns, bens, cats, fays }
}

// Returns the id of Dev's thread.
fn beginning(class: Class, hung: Hung) -> Text {
  Class { tess, cat, dev, eve, fay, id, .. } = class
  tess.send(Server.crits.begin(id))
  expect refused(cat, Server.threads.take_down(hung.cats)).contains("has begun")
  devices = [copy dev, signed_in("dev")]
  statuses = race(devices.map(it => it.new_call(class.hanging("Late"))))
  expect statuses.sorted() == [200, 403]

  for (student, left, first) in [
    (copy cat, 3, "Late"),
    (copy dev, 3, "Harbor"),
    (copy eve, 4, "Harbor"),
  ] {
    tab = student.open_tab("/crits/{id}")
    expect tab.texts(css(".cards h3")) == ["Harbor", "Depot", "Sink", "Late"]
    expect tab.is_visible("{left} paintings still need your words.")
    tab.click("Start looking")
    expect tab.texts(css("h1")) == [first]
    tab.close()
  }

  fay.send(saying(hung.anns, "Is that a boat?"))
  expect refused(fay, Server.impressions.choose(hung.anns, meant)).contains("on this crit's roll")
  expect not fay.open_tab("/crits/{id}").is_visible("Needs your words")
  tess.send(Server.crits.one(id)).cards[3].id
}

fn taking_down(class: Class, devs: Text) {
  class.ann.send(saying(devs, "Hm."))
  class.tess.send(Server.threads.take_down(devs, was_warned: true))
  expect refused(class.dev, class.hanging("Later")).contains("taken down")
  _ = class.tess.send(class.changing_roll(["ann", "ben", "cat", "eve"]))
  _ = class.tess.send(class.changing_roll(["ann", "ben", "cat", "dev", "eve"]))
  expect refused(class.dev, class.hanging("Later")).contains("taken down")
  restart()
  expect refused(class.dev, class.hanging("Later")).contains("taken down")
}

fn choosing(class: Class, hung: Hung) {
  Class { tess, ann, ben, cat, dev, eve, id, .. } = class
  grid = tess.open_tab("/crits/{id}")
  tab = choose_on_page(ben, hung.anns, ["heavy", "lonely", "tender"])
  tab.click("Next painting")
  expect tab.address() == "/threads/{hung.cats}"
  cat.send(Server.impressions.choose(hung.anns, ["heavy", "lonely", "raw"]))
  dev.send(Server.impressions.choose(hung.anns, ["heavy", "restless", "still"]))
  expect tess.open_tab("/threads/{hung.anns}").texts(css(".turnout"))
    == ["3 of 4 chosen. Still to choose: eve."]
  expect becomes_true(2s, () => {
    table_rows(grid, ".choices", 5)
      == ["ann 2 ■ ○ ○", "ben 1 ✓ ■ ○", "cat 1 ✓ ○ ■", "dev 2 ✓ ○ ○", "eve 3 ○ ○ ○"]
  })

  eve.send(Server.impressions.choose(hung.anns, ["airy", "bold", "still"]))
  _ = tess.send(class.changing_roll(["ann", "ben", "cat", "dev"]))
  expect refused(eve, Server.impressions.choose(hung.anns, meant)).contains("on this crit's roll")

  ann.send(Server.impressions.choose(hung.bens, ["bold", "heavy", "raw"]))
  last = choose_on_page(cat, hung.bens, ["bold", "lonely", "still"])
  dev.send(Server.impressions.choose(hung.bens, ["heavy", "raw", "tender"]))
  expect last.is_visible("You've finished. No painting needs your words.")
}

fn ending_one_silence(class: Class, hung: Hung) {
  Class { tess, ben, fay, id, .. } = class
  expect ben.send(Server.crits.one(id)).summary.is_empty()
  tess.send(Server.threads.end_silence(hung.anns))
  for (reader, path) in [
    (copy ben, "/crits/{id}"),
    (copy fay, "/crits/{id}"),
    (copy ben, "/painters/{id_of(tess, "ann")}"),
  ] {
    tab = reader.open_tab(path)
    expect tab.is_visible("1 of 3 intentions came across")
    expect summary(tab)
      == ["heavy 0 0 1", "lonely 1 1 0", "restless 1 0 0", "still 0 0 1", "tender 1 0 0"]
    tab.close()
  }

  found = ben.send(Server.results.of_thread(hung.anns)) else panic("it's revealed")
  expect found.chooser_count == 4
  expect found.unprompted.map(it => "{it.word} {it.picks}")
    == ["heavy 3", "still 2", "airy 1", "bold 1", "raw 1"]
}

fn promoting_ben(class: Class) {
  Class { tess, ben, id, .. } = class
  give_role("ben", :tutor)
  expect refused(ben, Server.crits.close(id)).contains("your own painting is silent")
  expect refused(ben, class.changing_roll(["ann", "eve"])).contains("your own painting is silent")
  expect tess.send(Server.crits.one(id)).cards.map(it => it.revealed_at is none)
    == [false, true, true]
  expect refused(tess, Server.crits.delete(id)).contains("has paintings")
}

fn closing(class: Class, hung: Hung) {
  Class { tess, cat, eve, id, .. } = class
  first_reveal = tess.send(Server.threads.one(hung.anns)).revealed_at
  wait(1m)
  tab = tess.open_tab("/crits/{id}")
  tab.click("Close the crit")
  expect tab.texts(css("dialog li")) == ["“Sink”, by cat"]
  tab.click("Break the seals")
  cards = tess.send(Server.crits.one(id)).cards
  expect cards.all(it => it.revealed_at is not none) and cards[0].revealed_at == first_reveal

  expect tab.is_visible("3 of 6 intentions came across")
  expect summary(tab) == [
    "airy 1 0 0",
    "bold 1 1 0",
    "heavy 0 0 2",
    "lonely 1 1 0",
    "raw 1 1 0",
    "restless 1 0 0",
    "still 0 0 1",
    "tender 1 0 0",
  ]

  cat.send(saying(hung.cats, "It's my mother's."))
  expect refused(tess, class.changing_roll(["ann", "eve"])) == "The crit has closed."
  expect eve.send(Server.threads.one(hung.fays)).revealed_at is none
  eve.send(Server.impressions.choose(hung.fays, meant))
}

fn choose_on_page(student: TestClient, thread_id: Text, words: ThreeWords) -> BrowserTab {
  tab = student.open_tab("/threads/{thread_id}")
  for word in words { tab.click(word) }
  tab.click("These are my words")
  tab
}

fn summary(tab: BrowserTab) -> List<Text> {
  table_rows(tab, `[aria-label="Word by word"]`, 4).sorted()
}
