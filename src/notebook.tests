import test_tabs { css }
import server/scenarios
import ./account { signed_in }
import ./main { play }
import ./studio { Studio }
import ./threads

test "a notebook is the painter's alone, even after the reveal" with scenarios {
  play(() => {
    Studio { tess, ann, bo, id } = Studio()
    _ = ann.send(Server.notebook.save(id, Edit.of("", "Ask Bo about the boat.")))
    tess.send(Server.threads.end_silence(id))
    expect ann.send(Server.notebook.notes(id)) == "Ask Bo about the boat."
    for other in [tess, bo, signed_in("admin")] {
      expect other.send(Server.notebook.notes(id)) fails e and e.kind is :forbidden
      expect other.send(Server.notebook.save(id, Edit.of("", "Hi"))) fails e
        and e.kind is :forbidden
    }
  })
}

test "notes from a second device don't overwrite the first's unasked" with scenarios, test_tabs {
  play(() => {
    Studio { ann, id, .. } = Studio()
    laptop = ann.open_tab("/threads/{id}")
    phone = ann.open_tab("/threads/{id}", browser: "phone")
    laptop.type("Your notes", "It isn't a boat.")
    phone.type("Your notes", "Too blue?")
    expect laptop.is_visible("Not saved yet")
    laptop.click("Save notes")
    expect laptop.is_visible("Saved")

    phone.click("Save notes")
    expect phone.has_text(css("body"), "while you were editing")
    laptop.reload()
    expect laptop.value("Your notes") == "It isn't a boat."
  })
}
