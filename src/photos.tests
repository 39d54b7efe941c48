import calls
import calls { Edit }
import codec
import test_tabs { BrowserTab, becomes_true, css }
import server/scenarios { StoredRow, anonymous, count_files_containing, stored_rows, wait }
import ./account { joined }
import ./discussion { Spot }
import ./main { play }
import ./studio { Studio, meant, opening, saying }
import ./tabs { fill_in }
import ./threads { Photo }
import ./wall
import ./impressions
import ./notebook

// This is a PNG of one pixel.
pub fn picture() -> List<u8> {
  codec.from_base64(
    "iVBORw0KGgoAAAANSUhEUgAAAAEAAAABCAYAAAAfFcSJAAAADUlEQVR42mP8z8BQDwAEhQGAhKmMIQAAAABJRU5ErkJggg=="
  ) else panic("that's base64")
}

pub fn upload(bytes: [u8]) -> Photo {
  Photo { client_file_name: "a.png", client_content_type: "image/png", bytes }
}

pub fn choose_photo(tab: BrowserTab) {
  tab.add_file("field.png", "image/png", picture())
  tab.drop_files(css(".drop-zone"), ["field.png"])
  expect becomes_true(5s, () => tab.is_visible("Remove the photo"))
}

test "a photo is sent to the studio, and to nobody else" with scenarios {
  play(() => {
    Studio { ann, bo, id, .. } = Studio()
    field = ann.send(opening("Field", photo: upload(picture())))
    expect bo.get("/photos/{field}").status() == 200
    expect bo.get("/photos/{id}").status() == 404
    expect joined("mal").get("/photos/{field}").status() == 403
    expect anonymous().get("/photos/{field}").status() == 401
  })
}

test "a thread that's taken down leaves nothing behind, not even its photo" with scenarios {
  play(() => {
    Studio { tess, ann, bo, id } = Studio()
    bo.send(Server.impressions.choose(id, meant))
    bo.send(saying(id, "This one stays."))
    before = studio_rows()

    field = ann.send(opening("Field", text: "It's June.", photo: upload(concat([
      picture(), "a marked photo",
    ]))))
    _ = ann.send(Server.notebook.save(field, Edit.of("", "Too green?")))
    for text in ["a marked photo", "It's June.", "Too green?"] {
      expect count_files_containing(text) > 0
    }

    if each(true, false) {
      ann.send(Server.threads.take_down(field))
    } else {
      bo.send(Server.impressions.choose(field, meant))
      bo.send(Server.discussion.post(field, none, Spot { across: 10, down: 20 }, "So green."))
      tess.send(Server.threads.end_silence(field))
      tess.send(Server.threads.take_down(field))
    }

    for member in [ann, bo, tess] { expect member.get("/photos/{field}").status() == 404 }
    expect studio_rows() == before
    expect count_files_containing("a marked photo") == 0

    // Stet keeps the reply to a save for a day, and may take another to erase it from its files.
    texts = ["It's June.", "Too green?", "So green."]
    wait(49h)
    for text in texts { expect count_files_containing(text) == 0 }
  })
}

// This has every table of State, including any that's added later, and none of Stet's own.
fn studio_rows() -> List<StoredRow> {
  stored_rows().filter(row => not row.table.starts_with("kit_"))
}

test "a file that isn't a picture opens no thread" with scenarios {
  play(() => {
    Studio { ann, .. } = Studio()
    expect ann.send(opening("Field", photo: upload("<script>".bytes))) fails e
      and e.message == "Choose a photo that's a JPEG, PNG, GIF or WebP."
    expect ann.send(Server.wall.cards(none)).silent.size == 1
  })
}

test "a painter adds a photo, which a classmate looks at closely" with scenarios, test_tabs {
  play(() => {
    Studio { ann, bo, .. } = Studio()
    tab = ann.open_tab("/open")
    tab.add_file("notes.txt", "text/plain", "not a picture")
    tab.drop_files(css(".drop-zone"), ["notes.txt"])
    expect becomes_true(5s, () => tab.has_text(css(".drop-zone"), "isn't a picture"))
    choose_photo(tab)

    fill_in(tab, "Field", "June.", meant)
    tab.click("Seal and fall silent")

    classmate = bo.open_tab(tab.address())
    classmate.click("Look closer")
    expect classmate.attribute(css("dialog img"), "alt") == "Field, by ann"
  })
}
