// A pin's number never changes, and never passes to another pin.
import calls { ExportCall }
import test_tabs { BrowserTab, css }
import server/scenarios { TestClient }
import ./discussion { Spot }
import ./main { play, restart }
import ./photos { picture, upload }
import ./requests { race }
import ./studio { Class, opening, saying, student }

fn pinning(thread_id: Text) -> ExportCall<()> {
  Server.discussion.post(thread_id, none, Spot { across: 10, down: 20 }, "Here.")
}

fn remove_own(author: TestClient, thread_id: Text) {
  own = author.send(Server.discussion.list(thread_id)).first_where(it => it.may_remove)
  author.send(Server.discussion.remove(thread_id, own?.id else panic("they have a comment")))
}

// `pins` has each one's number and author, in the order of the comments.
fn expect_pins(tab: BrowserTab, pins: [(Int, Text)]) {
  tab.reload()
  numbers = pins.map(pin => "{pin.0}")
  expect tab.texts(css(".hung .pin")) == numbers and tab.texts(css(".comment .pin")) == numbers
  expect tab.texts(css(".comment:has(.pin) strong")) == pins.map(pin => pin.1)
  for (number, author) in pins { expect tab.is_visible("Pin {number}, by {author}") }
}

test "pins keep their numbers when others are removed, and a number isn't used again"
    with scenarios, test_tabs {
  play(() => {
    Class { tess, ann, ben, cat, dev, .. } = Class()
    id = ann.send(opening("Field", photo: upload(picture())))
    for author in [copy ben, cat, copy dev] { author.send(pinning(id)) }
    tab = tess.open_tab("/threads/{id}")
    remove_own(ben, id)
    expect_pins(tab, [(2, "cat"), (3, "dev")])

    remove_own(dev, id)
    restart()
    student("bo").send(pinning(id))
    expect_pins(tab, [(2, "cat"), (4, "bo")])
    restart()
    expect_pins(tab, [(2, "cat"), (4, "bo")])
  })
}

test "each thread numbers its own pins, and one that's refused takes no number"
    with scenarios, test_tabs {
  play(() => {
    Class { tess, ann, ben, cat, .. } = Class()
    field = ann.send(opening("Field", photo: upload(picture())))
    window = ann.send(opening("Window", photo: upload(picture())))
    ben.send(pinning(field))
    expect ann.send(pinning(field)) fails e
      and e.message == "You can't post until the tutor ends your silence."
    for id in [window, field] { cat.send(pinning(id)) }
    expect_pins(tess.open_tab("/threads/{field}"), [(1, "ben"), (2, "cat")])
    expect_pins(tess.open_tab("/threads/{window}"), [(1, "cat")])
  })
}

test "pins that are posted as the last one is removed each get a new number" with scenarios {
  play(() => {
    simulate(only: [], () => {
      Class { ann, ben, cat, dev, .. } = Class()
      id = ann.send(opening("Field", photo: upload(picture())))
      ben.send(pinning(id))
      removing = Server.discussion.remove(id, ben.send(Server.discussion.list(id))[0].id)
      statuses =
        race([ben.new_call(removing), cat.new_call(pinning(id)), dev.new_call(pinning(id))])
      expect statuses == [200, 200, 200]
      expect ann.send(Server.discussion.list(id)).filter_map(it => it.pin?.number).sorted()
        == [2, 3]
    })
  })
}

// ## A plain model

type Picture = field | window
type Author = ben | cat
type Place = Int where 0 <= it <= 3

// A removal counts back from the newest comment, going round if there are too few.
type Step = pin(Picture, Author) | say(Picture) | remove(Picture, Place) | restart
type Steps = List<Step> where it.size <= 20

// Each comment has its pin's number and author, or none.
data Discussion { id: Text, comments: List<(Int, Text)?> = [], pins_so_far: Int = 0 }

test "a thread's nth pin is shown as n for as long as it's there" (steps: Steps)
    with scenarios, test_tabs {
  set_time_limit(10m)
  play(() => {
    Class { tess, ann, ben, cat, .. } = Class()
    var threads =
      Picture.all.map(_ => Discussion { id: ann.send(opening("Field", photo: upload(picture()))) })

    for step in [Step.pin(:field, :ben), :pin(:field, :cat)] + steps {
      match step {
        :pin(picture, author) => {
          edit thread = threads[Int(picture)]
          (if author is :ben { ben } else { cat }).send(pinning(thread.id))
          thread.pins_so_far += 1
          thread.comments.push((thread.pins_so_far, author.name))
        }
        :say(picture) => {
          edit thread = threads[Int(picture)]
          ben.send(saying(thread.id, "Hm."))
          thread.comments.push(none)
        }
        :remove(picture, place) => {
          edit thread = threads[Int(picture)]
          if thread.comments.is_empty() { continue }
          at = thread.comments.size - 1 - place % thread.comments.size
          comment_id = copy tess.send(Server.discussion.list(thread.id))[at].id
          tess.send(Server.discussion.remove(thread.id, comment_id))
          _ = thread.comments.remove(at)
        }
        :restart => restart()
      }
    }

    for thread in threads {
      expect_pins(tess.open_tab("/threads/{thread.id}"), thread.comments.filter_map(it => it))
    }
  })
}
