import calls { Edit }
import server/access_test { Customer }
import server/request_search
import server/scenarios { Reply, TestClient, anonymous }
import server/two_worlds
import ./account { joined, signed_in }
import ./crits
import ./state { ThreeWords, Title }
import ./discussion { Spot }
import ./main { play }
import ./moves
import ./notebook { Notes }
import ./people { give_role, id_of, invited }
import ./photos { picture, upload }
import ./studio { Class, Studio, meant, opening, roll_of, saying, setting_up, student }
import ./word_list
import ./threads
import ./impressions
import ./walk
import ./wall
import ./portfolio

// This fails if a user can see or change what's another's, or use what's only for tutors. It finds
// each export by itself. Whatever the whole studio is meant to share is listed here.
test "each route keeps users apart" with scenarios {
  set_time_limit(5m)
  access_test.run(play_with_words, set_up_users, [
    :shared("/_calls/account/join"),
    :shared("/_calls/reset/*"),
    :shared("/_calls/word_list/list"),
    :shared("/_calls/threads/one"),
    :shared("/_calls/wall/cards"),
    :shared("/_calls/portfolio/of_painter"),
    :shared("/photos/*"),
    :shared("/_calls/discussion/list"),
    :shared("/_calls/discussion/post"),
    :shared_input("/_calls/discussion/remove", "thread_id"),
    :shared("/_calls/results/of_thread"),
    :shared("/_calls/impressions/*"),
    :shared("/_calls/crits/one"),
    :shared("/_calls/walk/onward"),

    // These list only crits, as the wall does.
    :shared_reply("/_calls/wall/crits_to_hang_in"),
    :shared_reply("/_calls/moves/destinations"),
  ])
}

// The first test doesn't try a leaver on their own notebook, or on a route that's `:shared`.
test "someone who's disabled or sent back to wait loses even their own thread" with scenarios {
  play_with_words(() => {
    ((ann, ann_id), admin) = (painter_with_notes("ann"), signed_in("admin"))
    id = copy ann.send(Server.wall.cards(none)).silent[0].id
    classmates_thread = student("bo").send(opening("Window", photo: upload(picture())))
    crit_id = admin.send(setting_up("Night", roll_of(admin, ["ann", "bo"])))
    (leaving, refusal) = each(
      (Server.people.set_disabled(ann_id, true), 401),
      (Server.people.set_role(ann_id, :waiting), 403),
    )

    admin.send(leaving)
    replies = [
      ann.post_call(Server.threads.one(id)),
      ann.post_call(Server.notebook.notes(id)),
      ann.post_call(Server.notebook.save(id, Edit.of("Notes by ann", "Goodbye."))),
      ann.post_call(Server.threads.take_down(id)),
      ann.post_call(Server.portfolio.of_painter(ann_id)),
      ann.post_call(Server.impressions.choose(classmates_thread, meant)),
      ann.post_call(saying(classmates_thread, "I'm still here.")),
      ann.get("/photos/{classmates_thread}"),
      ann.post_call(Server.crits.one(crit_id)),
      ann.post_call(Server.walk.onward(classmates_thread)),
      ann.post_call(opening("Field", crit_id: crit_id)),
      ann.post_call(Server.wall.crits_to_hang_in()),
      ann.post_call(Server.moves.destinations(id)),
      ann.post_call(Server.moves.move_in(id, crit_id)),
    ]

    for reply in replies { expect reply.status() == refusal }
  })
}

// The first test lets a `:shared` route send anything. The next five play a scene twice, changing
// only a secret, and fail if any route then sends an outsider something different.
test "only a tutor can tell what a member's email address is" with scenarios {
  set_time_limit(5m)
  two_worlds.run(play, worlds => {
    (admin, (bo, _)) = (signed_in("admin"), invited("bo"))
    admin.send(Server.word_list.add_suggested())
    classmates_thread = student("cy").send(opening("Window"))
    _ = worlds.secretly_either(
      owner: admin,
      outsiders: [bo, anonymous()],
      () => admin.post_call(Server.people.invite("Ann", "ann@example.com", :student)),
      () => admin.post_call(Server.people.invite("Ann", "amy@example.com", :student)),
    )
    _ = bo.send(opening("Harbor"))
    bo.send(Server.impressions.choose(classmates_thread, meant))
    expect bo.send(Server.word_list.add_suggested()) fails e and e.kind is :forbidden
    roll = roll_of(admin, ["bo", "cy"])
    expect bo.send(setting_up("Night", roll)) fails e and e.kind is :forbidden
    night = admin.send(setting_up("Night", roll))
    expect bo.send(Server.crits.change_roll(night, Edit.of(roll, roll))) fails e
      and e.kind is :forbidden
  })
}

test "nobody can tell what a painter has sealed, not even a tutor or an admin" with scenarios {
  set_time_limit(5m)
  two_worlds.run(
    play,
    worlds => {
      Studio { tess, ann, bo, .. } = Studio()
      admin = signed_in("admin")
      _ = worlds.secretly_either(
        owner: ann,
        outsiders: [copy tess, copy admin, copy bo, anonymous()],
        () => ann.post_call(opening("Field", words: ["airy", "bold", "warm"], text: "It's June.")),
        () => ann.post_call(
          opening("Field", words: ["heavy", "raw", "tense"], text: "It's a grave.")
        ),
      )
      field = copy bo.send(Server.wall.cards(none)).silent[0].id
      bo.send(Server.impressions.choose(field, ["airy", "bold", "warm"]))
      _ = bo.send(opening("Window"))
      tess.send(Server.word_list.remove("airy"))

      // This crit's list has the words of one seal, and lacks a word of the other.
      night = tess.send(setting_up("Night", roll_of(tess, ["ann", "bo"])))
      _ = bo.send(opening("Sink", crit_id: night))
      tess.send(Server.crits.begin(night))
      expect tess.send(Server.moves.move_in(field, night)) fails e and e.kind is :forbidden
      set_up_and_change_roll([copy tess, copy admin], ["ann", "bo"])
      invite_and_withdraw([tess, admin])
    },
    except: ["POST /_calls/threads/end_silence"],
  )
}

test "nobody can tell which words a classmate has chosen, not even the painter or an admin"
    with scenarios {
  set_time_limit(5m)
  two_worlds.run(
    play,
    worlds => {
      Studio { tess, ann, bo, id } = Studio()
      (cy, admin) = (student("cy"), signed_in("admin"))
      _ = worlds.secretly_either(
        owner: bo,
        outsiders: [copy tess, copy admin, copy ann, copy cy, anonymous()],
        () => bo.post_call(Server.impressions.choose(id, meant)),
        () => bo.post_call(Server.impressions.choose(id, ["bold", "raw", "warm"])),
      )
      cy.send(Server.impressions.choose(id, meant))
      set_up_and_change_roll([copy tess, copy admin], ["ann", "bo"])
      invite_and_withdraw([tess, admin])
    },
    except: ["POST /_calls/threads/end_silence"],
  )
}

test "nothing about a crit tells what's sealed or chosen for a silent painting, even to a tutor"
    with scenarios {
  set_time_limit(15m)
  is_about_seal = each(true, false)
  two_worlds.run(
    play,
    worlds => {
      class = Class()
      Class { tess, ann, dev, eve, fay, .. } = class
      (harbor, depot, _) = class.begin()
      admin = signed_in("admin")
      _ = worlds.secretly_either(
        owner: dev,
        outsiders: [copy tess, copy admin, copy ann, copy eve, copy fay, anonymous()],
        () => seal_or_choose(class, is_about_seal, harbor, meant),
        () => seal_or_choose(class, is_about_seal, harbor, ["airy", "bold", "raw"]),
      )

      // The crit then has a summary, to which the silent paintings would add.
      for card in eve.send(Server.crits.one(class.id)).cards {
        eve.send(Server.impressions.choose(card.id, meant))
      }

      tess.send(Server.threads.end_silence(depot))
      for term in tess.send(Server.word_list.list()) {
        tess.send(Server.word_list.remove(term.word))
      }

      tess.send(Server.word_list.add_suggested())
      invite_and_withdraw([tess, admin])
    },
    except: ["POST /_calls/threads/end_silence", "POST /_calls/crits/close"],
  )
}

fn seal_or_choose(class: Class, is_seal: Bool, thread_id: Text, words: ThreeWords) -> Reply {
  if is_seal {
    return class.dev.post_call(class.hanging("Late", words: words))
  }

  class.dev.post_call(Server.impressions.choose(thread_id, words))
}

test "nobody can tell that a painter has kept notes, not even an admin after the reveal"
    with scenarios {
  set_time_limit(5m)
  two_worlds.run(play, worlds => {
    Studio { tess, ann, bo, id } = Studio()
    admin = signed_in("admin")
    _ = worlds.secretly(
      owner: ann,
      outsiders: [copy tess, copy admin, copy bo, anonymous()],
      () => {
        ann.post_call(Server.notebook.save(id, Edit.of("", "Bo has missed the point.")))
      },
    )

    bo.send(Server.impressions.choose(id, meant))
    tess.send(Server.threads.end_silence(id))
    bo.send(saying(id, "Now I see it."))
    set_up_and_change_roll([copy tess, copy admin], ["ann", "bo"])
    invite_and_withdraw([tess, admin])
  })
}

// The tests can't make up a withdrawal, which needs an invitation that's still open.
fn invite_and_withdraw(staff: [TestClient]) {
  for tutor in staff {
    tutor.send(Server.people.invite("Di", "di@example.com", :student))
    tutor.send(Server.people.withdraw(id_of(tutor, "di")))
  }
}

// Nor can they make up a roll.
fn set_up_and_change_roll(staff: [TestClient], names: [Str]) {
  for tutor in staff {
    (roll, reversed) = (roll_of(tutor, names), roll_of(tutor, names.reversed()))
    id = tutor.send(setting_up("Dawn", roll))
    _ = tutor.send(Server.crits.change_roll(id, Edit.of(roll, reversed)))
  }
}

test "no request, however odd, breaks a rule or panics" (seed: request_search.Seed) with scenarios {
  set_time_limit(60m)
  request_search.run(play_with_words, seed, set_up_users)
}

// List what a lower role may use after `except`, so that a route that's added later is refused too.
const only_for_admins = """
  /_calls/people/* except /_calls/people/list /_calls/people/invite /_calls/people/withdraw
  /_calls/people/set_disabled /_calls/people/let_in /_calls/people/rename
  """

const only_once_let_in = """
  /photos/* /_calls/* except /_calls/account/* /_calls/reset/* /_calls/session /_calls/sign_out
  """

fn play_with_words(scene: fn()) {
  play(() => {
    signed_in("admin").send(Server.word_list.add_suggested())
    scene()
  })
}

// This is called for each of two users, on one server. If the test can't make an export work, it
// prints a line to add here, and a release waits for that.
fn set_up_users(name: Str) -> Customer {
  (user, signed_out, admin) = (student(name), joined("old-{name}"), signed_in("admin"))
  expect signed_out.post("/_calls/sign_out", "").status() == 204
  (clerk, _) = invited("clerk-{name}", :tutor)

  // Each of these has records of their own, so has something to lose.
  (leaver, leaver_id) = painter_with_notes("left-{name}")
  give_role("left-{name}", :tutor, by: admin)
  (sent_out, sent_out_id) = painter_with_notes("out-{name}")
  (disabled, disabled_id) = painter_with_notes("gone-{name}")
  admin.send(Server.people.set_disabled(disabled_id, true))

  own_thread = user.send(opening("Harbor by {name}", photo: upload(picture())))
  _ = user.send(
    Server.notebook.save(own_thread, Edit.of("", Notes.of("Notes by {name}") else never))
  )
  mate = student("mate-{name}")
  classmates_thread = mate.send(opening("Window by {name}", photo: upload(picture())))
  user.send(Server.impressions.choose(classmates_thread, meant))
  spot = Spot { across: 10, down: 20 }
  user.send(Server.discussion.post(classmates_thread, none, spot, "Hello from {name}"))
  hello = copy user.send(Server.discussion.list(classmates_thread))[0].id
  user.send(Server.discussion.post(classmates_thread, hello, none, "More from {name}"))
  user.send(saying(classmates_thread, "Oops from {name}"))
  oops = copy user.send(Server.discussion.list(classmates_thread))[2].id
  user.send(Server.discussion.remove(classmates_thread, oops))
  clerk.send(Server.threads.end_silence(user.send(opening("Field by {name}"))))
  run_crits(clerk, user, mate, name)
  newcomer = joined("new-{name}")
  invite_and_withdraw([copy clerk])
  Customer {
    people: [user],
    staff: [copy admin, copy clerk],  // They may see every user's data.
    staff_only: [
      "/_calls/people/*",
      "/_calls/threads/end_silence",
      "/_calls/crits/* except /_calls/crits/one",
      "/_calls/progress/*",
      "/_calls/word_list/* except /_calls/word_list/list",
    ],
    refused: [
      (signed_out, "/_calls/account/me"),
      (newcomer, only_once_let_in),
      (disabled, only_once_let_in),
      (clerk, only_for_admins),
    ],
    leavers: [
      (leaver, admin.new_call(Server.people.set_disabled(leaver_id, true))),
      (sent_out, admin.new_call(Server.people.set_role(sent_out_id, :waiting))),
    ],
  }
}

// Leaves a crit at each stage and an empty one, and deletes another.
fn run_crits(tutor: TestClient, user: TestClient, mate: TestClient, name: Str) {
  roll = roll_of(tutor, [name, "mate-{name}"])
  [closed, looking, hanging, empty, deleted] = [1, 2, 3, 4, 5].map(number => {
    tutor.send(setting_up(Title.of("Crit {number} of {name}") else never, roll))
  }) else never

  for id in [closed, looking] {
    hung = mate.send(opening("Hung for {name}", crit_id: id))
    tutor.send(Server.crits.begin(id))
    user.send(Server.impressions.choose(hung, meant))
  }

  tutor.send(Server.crits.close(closed))
  _ = user.send(opening("Hung by {name}", crit_id: hanging))
  user.send(Server.moves.move_in(user.send(opening("Moved by {name}")), looking))
  _ = tutor.send(Server.crits.change_roll(empty, Edit.of(roll, roll_of(tutor, [
    name,
    "out-{name}",
  ]))))
  tutor.send(Server.crits.delete(deleted))
}

// Returns them, and their account's id.
fn painter_with_notes(name: Str) -> (TestClient, Text) {
  (painter, painter_id) = invited(name)
  id = painter.send(opening("Sketch by {name}"))
  _ = painter.send(Server.notebook.save(id, Edit.of("", Notes.of("Notes by {name}") else never)))
  (painter, painter_id)
}
