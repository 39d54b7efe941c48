// A pin's number never changes, and never passes to another pin.
import calls { ExportCall }
import test_tabs { BrowserTab, css }
import server/scenarios { TestClient, kill, start }
import ./discussion { Spot }
import ./main { play }
import ./photos { picture, upload }
import ./studio { Class, opening, saying, student }

fn pinning(thread_id: Text) -> ExportCall<()> {
  Server.discussion.post(thread_id, none, Spot { across: 10, down: 20 }, "Here.")
}

fn remove_own(author: TestClient, thread_id: Text) {
  own = author.send(Server.discussion.list(thread_id)).first_where(it => it.may_remove)
  author.send(Server.discussion.remove(thread_id, own?.id else panic("they have a comment")))
}

// `pins` has each one's number and author, in the order of the comments.
fn expect_pins(tab: BrowserTab, pins: [(Int, Text)]) {
  tab.reload()
  numbers = pins.map(pin => "{pin.0}")
  expect tab.texts(css(".hung .pin")) == numbers and tab.texts(css(".comment .pin")) == numbers
  expect tab.texts(css(".comment:has(.pin) strong")) == pins.map(pin => pin.1)
  for (number, author) in pins { expect tab.is_visible("Pin {number}, by {author}") }
}

test "pins keep their numbers when others are removed, and a number isn't used again"
    with scenarios, test_tabs {
  play(() => {
    Class { tess, ann, ben, cat, dev, .. } = Class()
    id = ann.send(opening("Field", photo: upload(picture())))
    for author in [copy ben, cat, copy dev] { author.send(pinning(id)) }
    tab = tess.open_tab("/threads/{id}")
    remove_own(ben, id)
    expect_pins(tab, [(2, "cat"), (3, "dev")])

    remove_own(dev, id)
    kill()
    start([])
    student("bo").send(pinning(id))
    expect_pins(tab, [(2, "cat"), (4, "bo")])
    kill()
    start([])
    expect_pins(tab, [(2, "cat"), (4, "bo")])
  })
}
