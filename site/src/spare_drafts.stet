// `erase_unsent_at_sign_out` also erases an account's drafts when its session merely ends. So this
// keeps a spare copy in the device's own storage, and puts that back at the account's next sign-in.
// Stet never erases that storage, so this file does, at a sign-out and at anyone else's sign-in.
//
// A comment that begins "Undocumented" is about something that Stet's drafts do but don't promise.
// src/half_written.tests and src/typing_model.tests should notice if a new Stet does otherwise.
import drafts
import editing { Draft }
import ../../src/threads { NewThread }

const prefix = "spare-drafts/"

// This key marks the device as claimed, and has the id of the account whose drafts are on it. Stet
// erases it along with them, so while it's there they're the originals.
const owner_key = "drafts-owner"

// Draw this on every screen of whoever is signed in.
pub view SpareDrafts(user_id: Text) {
  task take_over_device {
    run while not Server.session_ended

    if Storage.get(:local, owner_key) is not none { return }

    own_spares = spares_of(user_id)
    erase_spares()  // Any that are someone else's are now gone for good.
    put_back(own_spares)
    is_claimed = claim_device(user_id)
    copy_drafts()

    // Undocumented: Autosave reads what's stored as the page loads. If the claim wasn't stored, the
    // next load would come here again, and so reload for ever.
    if is_claimed and not own_spares.is_empty() { Nav.reload() }
  }

  task follow_drafts {
    restart on drafts.all

    copy_drafts()
  }
}

// Draw this beside the form that autosaves `draft`. Undocumented: `drafts.all` doesn't change with
// the text, so `follow_drafts` would miss an edit.
pub view SpareOf(draft: Draft<NewThread>) {
  task follow_edits {
    restart on draft

    await sleep(0ms)  // Undocumented: Autosave has stored the edit by then.
    copy_drafts()
  }
}

fn claim_device(user_id: Str) -> Bool { Storage.set(:local, owner_key, user_id) }

fn copy_drafts() {
  owner_id = Storage.get(:local, owner_key) else return
  erase_spares()
  for key in Storage.keys(:unsent) {
    _ = Storage.set(:device, "{prefix}{owner_id}/{key}", Storage.get(:unsent, key))
  }
}

// Returns each one's key in `:unsent`, and its text.
fn spares_of(user_id: Str) -> List<(Text, Text)> {
  spare_keys().filter_map(spare => {
    (Text(try spare.strip_prefix("{prefix}{user_id}/")), try Storage.get(:device, spare))
  })
}

// Undocumented: a draft is no more than its texts in `:unsent`, so copying those back restores it,
// even in a later session.
fn put_back(spares: [(Text, Text)]) {
  for (key, text) in spares { _ = Storage.set(:unsent, key, text) }
}

fn spare_keys() -> List<Text> { Storage.keys(:device).filter(key => key.starts_with(prefix)) }

// This erases every account's.
pub fn erase_spares() {
  for key in spare_keys() { _ = Storage.set(:device, key, none) }
}

pub fn sign_out() {
  _ = Storage.set(:local, owner_key, none)  // so that no tab makes another copy
  erase_spares()
  Server.sign_out("/")
}
