import calls { Edit }
import test_tabs { becomes_true, css, open_tab, wait }
import server/scenarios { TestClient, anonymous, checkpoint }
import ./account { join_by_form, mailed_code, signed_in }
import ./main { play }
import ./people
import ./reset
import ./roles { Role }
import ./studio { Studio, saying }
import ./threads

// Returns someone whom the admin has invited, and their account's id.
pub fn invited(name: Str, role: Role = :student) -> (TestClient, Text) {
  (admin, since) = (signed_in("admin"), checkpoint())
  admin.send(Server.people.invite(name, "{name}@example.com", role))
  anonymous().send(Server.reset.set_password(mailed_code(name, since), "a-password"))
  (signed_in(name), id_of(admin, name))
}

// An admin signs in to do this, unless one is given. An account has only 20 sessions, so a scene
// that keeps an admin's through many changes has to pass it.
pub fn give_role(name: Str, role: Role, by: TestClient? = none) {
  admin = by else signed_in("admin")
  admin.send(Server.people.set_role(id_of(admin, name), role))
}

pub fn id_of(staff: TestClient, name: Str) -> Text {
  everyone = staff.send(Server.people.list())
  copy (everyone.first_where(it => it.email == "{name}@example.com") else panic("not listed")).id
}

test "an admin invites someone as a tutor, demotes them, and disables them"
    with scenarios, test_tabs {
  play(() => {
    (office, since) = (signed_in("admin").open_tab("/account"), checkpoint())
    office.click("People")
    office.type("Their name", "ann")
    office.type("Their email", "ann@example.com")
    office.type("Their role", "tutor")
    office.click("Invite")
    anonymous().send(Server.reset.set_password(mailed_code("ann", since), "a-password"))

    ann = signed_in("ann")
    expect ann.send(Server.people.list()).size == 2
    office.click("Change ann@example.com")
    office.click("Make student")
    expect ann.send(Server.people.list()) fails e and e.kind is :forbidden
    wait(1s)
    office.click("Change ann@example.com")
    office.click("Disable")
    expect ann.send(Server.people.list()) fails e and e.kind is :signed_out
  })
}

test "a tutor can't give a role, or change their equals or an admin" with scenarios {
  play(() => {
    ((ann, _), _) = (invited("ann", :tutor), invited("bo", :tutor))
    inviting = Server.people.invite("cy", "cy@example.com", :tutor)
    expect ann.send(inviting) fails e and e.kind is :forbidden
    for person in ann.send(Server.people.list()) {
      expect ann.send(Server.people.set_disabled(person.id, true)) fails e and e.kind is :forbidden
    }
  })
}

test "an admin can disable another, even the first, but not themselves" with scenarios {
  play(() => {
    ((ann, ann_id), first) = (invited("ann", :admin), signed_in("admin"))
    ann.send(Server.people.set_disabled(id_of(ann, "admin"), true))
    expect first.send(Server.people.list()) fails e and e.kind is :signed_out
    expect ann.send(Server.people.set_disabled(ann_id, true)) fails e and e.kind is :forbidden
  })
}

test "a newcomer waits at the door until a tutor lets them in" with scenarios, test_tabs {
  play(() => {
    newcomer = open_tab("/words")
    join_by_form(newcomer, "bo")
    expect newcomer.is_visible("You're at the studio door")
    invited("tess", :tutor).0.open_tab("/people").click("Let bo@example.com in")
    expect becomes_true(10s, () => newcomer.is_visible("The word list"))
  })
}

test "letting someone in a second time doesn't demote them" with scenarios {
  play(() => {
    (tess, tess_id) = invited("tess", :tutor)
    signed_in("admin").send(Server.people.let_in(tess_id))
    expect tess.send(Server.account.me()).role is :tutor
  })
}

test "a tutor renames someone, and the list shows everyone by role" with scenarios, test_tabs {
  play(() => {
    _ = invited("zed")
    office = signed_in("admin").open_tab("/people")
    office.click("Change zed@example.com")
    office.click("Rename")
    office.type("New name", "Zed Okafor")
    office.click("Save")
    expect office.texts(css("tbody .badge")) == ["student", "admin"]
    expect office.is_visible("Zed Okafor")
  })
}

test "a painter who has become a tutor can't speak through a name until their silence ends"
    with scenarios {
  play(() => {
    Studio { tess, ann, bo, id } = Studio()
    give_role("ann", each(:tutor, :admin))
    bo.send(saying(id, "Is that a boat?"))

    // The thread shows both names: one on its label, and the other over the comment.
    name: UserName = each("ann", "bo")
    renaming = Server.people.rename(id_of(tess, name), Edit.of(name, "It's a bed. Pick lonely"))
    expect ann.send(renaming) fails e and e.kind is :forbidden

    tess.send(Server.threads.end_silence(id))
    _ = ann.send(renaming)
  })
}

test "a silent painter who is a tutor can still invite someone, but not again by a new name"
    with scenarios {
  play(() => {
    Studio { ann, .. } = Studio()
    give_role("ann", :tutor)
    for _ in 0..2 {
      ann.send(Server.people.invite("Di", "di@example.com", :student))
    }

    expect ann.send(Server.people.invite("Pick lonely", "di@example.com", :student)) fails e
      and e.kind is :forbidden
    ann.send(Server.people.withdraw(id_of(ann, "di")))
  })
}
