// `erase_unsent_at_sign_out` also erases an account's drafts when its session merely ends. So this
// keeps a spare copy in the device's own storage, and puts that back at the account's next sign-in.
// Stet never erases that storage, so this file does, at a sign-out and at anyone else's sign-in.
import drafts

const prefix = "spare-drafts/"

// Stet erases this key along with the drafts. While it's there they're the originals, and it has
// their owner's id.
const owner_key = "drafts-owner"

// Draw this on every screen of whoever is signed in.
pub view SpareDrafts(user_id: Text) {
  task put_back {
    run while not Server.session_ended

    if Storage.get(:local, owner_key) is not none { return }
    lost = spare_keys().filter_map(spare => {
      (Text(try spare.strip_prefix("{prefix}{user_id}/")), try Storage.get(:device, spare))
    })

    erase_spares()
    for (key, text) in lost { _ = Storage.set(:unsent, key, text) }
    is_marked = Storage.set(:local, owner_key, user_id)
    copy_drafts()

    // Autosave reads what's stored as the page loads.
    if is_marked and not lost.is_empty() { Nav.reload() }
  }

  task follow {
    restart on drafts.all

    copy_drafts()
  }
}

// Call this after each edit too, since `drafts.all` doesn't change with the text.
pub fn copy_drafts() {
  owner_id = Storage.get(:local, owner_key) else return
  erase_spares()
  for key in Storage.keys(:unsent) {
    _ = Storage.set(:device, "{prefix}{owner_id}/{key}", Storage.get(:unsent, key))
  }
}

fn spare_keys() -> List<Text> { Storage.keys(:device).filter(key => key.starts_with(prefix)) }

pub fn erase_spares() {
  for key in spare_keys() { _ = Storage.set(:device, key, none) }
}

pub fn sign_out() {
  _ = Storage.set(:local, owner_key, none)  // so that no tab makes another copy
  erase_spares()
  Server.sign_out("/")
}
