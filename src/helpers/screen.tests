// Reading the page and filling in its forms, for scenes.
import test_tabs { BrowserTab, css }
import ./users { signed_in }

// ## Reading

pub fn headline(tab: BrowserTab) -> Text {
  tab.texts(css(".outlook > div:first-child > p")).join(" | ")
}

pub fn consequences(tab: BrowserTab) -> List<Text> { tab.texts(css(".consequences li")) }
pub fn warnings(tab: BrowserTab) -> List<Text> { tab.texts(css(".consequences .warning")) }
pub fn waiting(tab: BrowserTab) -> List<Text> { tab.texts(css(".waiting .change > *")) }

// `list` is "stays", "visits", "spells" or "breaks".
pub fn listed(tab: BrowserTab, list: Str) -> List<Text> {
  tab.texts(css(".{list} li > div > *, .{list} .badge"))
}

// Opens a row's menu, and returns what it offers.
pub fn open_menu(tab: BrowserTab, label: Str) -> List<Text> {
  tab.click(label)
  tab.texts(css("[role=menuitem]"))
}

pub fn entered_days(tab: BrowserTab) -> (Text, Text) {
  (tab.value("First day"), tab.value("Last day"))
}

// Each row of the screen's table, which has that many columns.
pub fn table_rows(tab: BrowserTab, columns: Int) -> List<Text> {
  tab.texts(css("tbody td")).chunks(columns).map(row => row.join(" | "))
}

pub fn statement_rows(tab: BrowserTab) -> List<Text> {
  tab.click("Statement")
  table_rows(tab, 5)
}

// ## Filling in a form, without sending it

pub fn enter_days(tab: BrowserTab, first: Str, last: Str) {
  tab.type("First day", first)
  tab.type("Last day", last)
}

pub fn enter_stay(tab: BrowserTab, place: Str, first: Str, last: Str = "") {
  enter_at(tab, "Report a stay", place, first, last)
}

pub fn enter_visit(tab: BrowserTab, place: Str, first: Str, last: Str) {
  enter_at(tab, "Report a visit", place, first, last)
}

fn enter_at(tab: BrowserTab, button: Str, place: Str, first: Str, last: Str) {
  tab.click(button)
  tab.type("Location", place)
  enter_days(tab, first, last)
}

pub fn enter_leave(tab: BrowserTab, first: Str, last: Str) {
  tab.click("Report leave")
  enter_days(tab, first, last)
}

// ## Longer steps

// The admin confirms the one request that's waiting, and the person reloads. Returns its preview.
pub fn confirm(tab: BrowserTab) -> List<Text> {
  office = signed_in("admin").open_tab("/approvals")
  preview = consequences(office)
  office.click(css(".verdict .primary", text: "Confirm"))
  office.close()
  tab.reload()
  preview
}

// What `listed` gives for the stays of `midway`.
pub const anns_stays: List<Text> = [
  "Juba",
  "14 Feb 2027 onward",
  "Now",
  "Kabul",
  "1 Jan – 13 Feb 2027",
]

// Ann's visit to Geneva on 22–24 March has been confirmed, and she now moves to Kabul on 8 March.
pub fn check_move_before_visit(tab: BrowserTab) {
  expect listed(tab, "stays") == anns_stays
  expect listed(tab, "visits") == ["Geneva", "22–24 Mar 2027", "Ahead"]

  tab.click("Planner")
  tab.type("Moving to", "Kabul, Afghanistan")
  tab.type("Arriving on", "2027-03-08")
  expect tab.texts(css(".shifts .when")) == ["13 Mar 2027", "20 Apr 2027", "25 May 2027"]
  expect tab.texts(css(".shifts .was")) == ["was 15 Mar 2027", "was 6 May 2027", "was 24 Jun 2027"]
  expect tab.count(css(".alert")) == 0

  preview: List<Text> = [
    "The stay in Juba ends on 7 Mar 2027.",
    "Next break: 15 Mar 2027 → 13 Mar 2027",
  ]
  tab.click("Report this transfer")
  expect consequences(tab) == preview
  tab.click("Send")
  tab.click("My break")
  expect confirm(tab) == preview
  expect listed(tab, "stays")[..2] == ["Kabul", "8 Mar 2027 onward"]
  expect listed(tab, "visits") == ["Geneva", "22–24 Mar 2027", "Ahead"]
}
