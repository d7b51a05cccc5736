// Reading and using the page.
import test_tabs { BrowserTab, css }

// Returns each row of the table on the screen, with a bar between its cells. A player's name
// follows the initial that's in their avatar.
pub fn table_rows(tab: BrowserTab) -> List<Text> {
  tab.texts(css("tbody td")).chunks(tab.count(css("thead th"))).map(cells => cells.join(" | "))
}

// What the history says was done, and by whom.
pub fn deeds(tab: BrowserTab) -> List<Text> {
  table_rows(tab).map(row => Text(row.cut_text(" | Mar").0))
}

// The headline and the detail at the top of a pool's screen.
pub fn banner(tab: BrowserTab) -> List<Text> { tab.texts(css(".news > *")) }

pub fn sign_in_by_form(tab: BrowserTab, name: Str, password: Str) {
  tab.type("Email", "{name}@example.com")
  tab.type("Password", password)
  tab.click("Sign in")
}

pub fn move_by_page(tab: BrowserTab, day: Str) {
  tab.click(day)
  tab.click("Move my guess")
}

pub fn preview_by_page(tab: BrowserTab, text: Str) {
  tab.type("Sheet", "")
  tab.paste("Sheet", text)
  tab.click("Preview")
}
