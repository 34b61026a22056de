// The steps and the readings that the page's tests share.
import test_tabs { BrowserTab, css, open_tab, role }
import ../form/archive { write_archive }
import ../form/dossier { Dossier }

pub fn open_blank() -> BrowserTab {
  tab = open_tab("/")
  tab.click("Start a new record")
  tab
}

pub fn open_example() -> BrowserTab {
  tab = open_tab("/")
  tab.click("Explore this example")
  go_to(tab, "Election")
  tab
}

pub fn open_tie() -> BrowserTab {
  tab = open_tab("/")
  tab.click("See a tie")
  tab
}

pub fn open_signed() -> BrowserTab {
  tab = open_example()
  sign_record(tab)
  tab
}

// A man is needed for Samuel Adjei's seat, and the first two lists tie for it. He declines on
// 1 December 2026.
pub fn open_tied_decline() -> BrowserTab {
  tab = open_tie()
  go_to(tab, "Election")
  tab.type("Seats on the council", "5")
  sign_record(tab)
  tab.type("Date of the decline", "2026-12-01")
  decline(tab, ["Samuel Adjei"])
  tab
}

// Opens a saved copy in a browser that has never seen the page.
pub fn open_copy(text: Str) -> BrowserTab {
  tab = open_tab("/", browser: "another computer")
  tab.add_file("copy.json", "application/json", text.bytes)
  tab.type(css("input[type=file]"), "copy.json")
  tab
}

// Opens it from a saved copy, at this step.
pub fn open_election(dossier: Dossier, step: Str) -> BrowserTab {
  tab = open_copy(write_archive(dossier))
  go_to(tab, step)
  tab
}

pub fn go_to(tab: BrowserTab, step: Str) { tab.click(role(:tab, step)) }

pub fn paste_names(tab: BrowserTab, list: Int, people: Str) {
  tab.click("Paste names into list {list}")
  tab.type("One person to a line, in order", people)
  tab.click(css("dialog button.primary"))
}

pub fn paste_list(tab: BrowserTab, list: Int, name: Str, people: Str) {
  tab.type("Name of list {list}", name)
  paste_names(tab, list, people)
}

pub fn add_candidate(tab: BrowserTab, list: Int, name: Str, gender: Str) {
  tab.click("Add a candidate to list {list}")
  row = "no. {list_size(tab, list)} on list {list}"
  tab.type("Name of {row}", name)
  tab.type("Gender of {row}", gender)
}

// In either example, the last row of list 3 has the highest id, which would be the next to be given
// out. This removes it, and adds a woman.
pub fn replace_last_row(tab: BrowserTab, name: Str, is_pasted: Bool = false) {
  go_to(tab, "Lists")
  tab.click("Remove no. {list_size(tab, 3)} on list 3")
  if is_pasted { paste_names(tab, 3, "{name}, w") } else { add_candidate(tab, 3, name, "Woman") }
}

pub fn undo_removal(tab: BrowserTab, name: Str) {
  at = tab.texts(css("[data-kind]")).find_where(toast => toast.contains(name)) else panic("no Undo")
  tab.click(css("[data-kind]:nth-child({at + 1}) button", showing: "Undo"))
}

// Enters a recount, and goes on to the seats.
pub fn set_votes(tab: BrowserTab, votes: [Int], spoiled: Int? = none) {
  go_to(tab, "Ballots")
  for at, count in votes { tab.type("Votes for list {at + 1}", "{count}") }
  if spoiled is some(count) { tab.type("Spoiled ballots", "{count}") }
  go_to(tab, "Seats")
}

// Records that the lists with these numbers were drawn.
pub fn draw_lots(tab: BrowserTab, lists: [Int]) {
  for list in lists { tab.click(css(".lot.tint-{list - 1} input")) }
  tab.type("Who drew", "Ute Maas")
  tab.type("How", "Slips")
  tab.click("Record the drawing")
}

// `subject` is as on its button, such as "drawing 1", "decline 2" or "drawing 1 of decline 2".
pub fn withdraw(tab: BrowserTab, subject: Str, reason: Str) {
  tab.click("Withdraw {subject}")
  tab.type("Reason", reason)
  tab.click("Withdraw it")
}

pub fn sign(tab: BrowserTab, name: Str) {
  tab.click("Sign as {name}")
  tab.click("Sign the record")
}

// Signs either example from any step, and goes on to the council.
pub fn sign_record(tab: BrowserTab) {
  go_to(tab, "Record")
  for name in read(tab, ".signature b")[..2] { sign(tab, name) }
  go_to(tab, "Council")
}

pub fn reopen(tab: BrowserTab) {
  tab.click("Reopen")
  tab.click("Withdraw the signatures")
}

pub fn pick(tab: BrowserTab, name: Str) {
  tab.type("Who declines", name)
  tab.click(css("[role=option]", showing: name))
}

// Each of them declines today.
pub fn decline(tab: BrowserTab, names: [Str]) {
  for name in names {
    pick(tab, name)
    tab.click("Enter the decline")
  }
}

pub fn type_correction(tab: BrowserTab, name: Str, typed: Str) {
  tab.type("Whose name", name)
  tab.click(css("[role=option]", showing: name))
  tab.type("The right name", typed)
}

pub fn correct_name(tab: BrowserTab, name: Str, typed: Str) {
  type_correction(tab, name, typed)
  tab.click("Correct the name")
}

// The text of each element that a selector finds, with ordinary spaces.
pub fn read(tab: BrowserTab, selector: Str) -> List<Text> {
  tab.texts(css(selector)).map(text => text.replace("\u{a0}", " "))
}

// One column of a table, counting from 1.
pub fn column(tab: BrowserTab, table: Str, number: Int) -> List<Text> {
  read(tab, "{table} tbody td:nth-child({number})")
}

pub fn list_size(tab: BrowserTab, list: Int) -> Int {
  tab.count(css("[aria-label='List {list}'] .nominee"))
}

// Whoever has this seat in the present council.
pub fn holder(tab: BrowserTab, seat: Int) -> Text? {
  column(tab, ".present", 2).get(try column(tab, ".present", 1).find("{seat}"))
}

// The Council step's own list, which gives each one's gender.
pub fn present_reserves(tab: BrowserTab) -> List<Text> { read(tab, ".present .reserves li") }

pub fn paper(tab: BrowserTab) -> Text { read(tab, ".paper").join("") }

pub fn printed_members(tab: BrowserTab) -> List<Text> { column(tab, ".paper .elected", 2) }

pub fn printed_reserves(tab: BrowserTab) -> List<Text> { read(tab, ".paper .reserves li") }

// The notice and the addendum in German, and then in English.
pub fn all_papers(tab: BrowserTab) -> List<Text> {
  var papers = List<Text>()
  for language in ["Deutsch", "English"] {
    for button in [language, "Notice"] { tab.click(button) }
    papers.push(paper(tab))
    tab.click("Addendum")
    papers.push(paper(tab))
  }

  tab.click("Notice")
  papers
}
