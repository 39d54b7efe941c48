// Helpers with which the other files' scenes fill in a page, and read it back.
import test_tabs { BrowserTab, TabStorageArea, css }

// Fills in "Open a thread", or a crit's hanging form.
pub fn fill_in(tab: BrowserTab, title: Str, text: Str, words: [Text]) {
  tab.type("Title", title)
  tab.type("Your statement", text)
  for word in words { tab.click(word) }
}

pub fn ticked(tab: BrowserTab) -> List<Text> {
  tab.texts(css(".choices .word")).filter(word => tab.is_checked(word))
}

// Returns each row of a table's body, with a space between its cells. `table` is a CSS selector.
pub fn table_rows(tab: BrowserTab, table: Str, columns: Int) -> List<Text> {
  tab.texts(css("{table} tbody td, {table} tbody th")).chunks(columns).map(row => row.join(" "))
}

// This sees what everyone at the device shares, and the storage of whoever is signed in.
pub fn is_on_device(tab: BrowserTab, sought: Str) -> Bool {
  TabStorageArea.all.any(area => {
    tab.stored_keys(area).any(key => tab.stored(area, key)?.contains(sought) == true)
  })
}
