// Working the screens that more than one file of scenes uses, and reading them back.
import csv
import test_tabs { BrowserTab, css }
import server/scenarios { TestClient }

pub fn sign_in_by_form(tab: BrowserTab, name: Str, password: Str) {
  tab.type("Email", "{name}@example.com")
  tab.type("Password", password)
  tab.click("Sign in")
}

// ## Decisions

// The Approved total, and then the Refused one.
pub fn credit_totals(tab: BrowserTab) -> List<Text> {
  tab.visit("/decisions")
  [1, 2].map(place => tab.texts(css(".stats > :nth-child({place}) dd")).join(", "))
}

// Downloads the spreadsheet from the Decisions screen, and returns its rows. The headings come
// first.
pub fn spreadsheet(tab: BrowserTab) -> List<List<Text>> {
  tab.click("Download CSV")
  sheet = tab.downloads().last() else panic("one was just downloaded")
  csv.rows(sheet.text().replace("\u{feff}", ""), ';')
}

// ## The dialog for routine cases

pub const close_ticked_button = "Close the ticked cases"

pub const followed_heading = "Closed as “Followed precedent”"

pub fn open_routine_dialog(manager: TestClient, count: Int) -> BrowserTab {
  tab = manager.open_tab("/")
  tab.click("Close routine cases ({count})")
  tab
}

// All that the dialog says of the case in this place, counting from 1.
pub fn routine_row(tab: BrowserTab, place: Int) -> Text {
  tab.texts(css(".routine > li:nth-child({place}) :is(span, button)")).join(" | ")
}

// All that the result of a confirmation says.
pub fn routine_result(tab: BrowserTab) -> List<Text> {
  tab.texts(css("dialog :is(h2, h3, span, p)"))
}
