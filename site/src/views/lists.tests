import random
import test_tabs { BrowserTab, css, open_tab }
import ../form/dossier { Dossier }
import ../form/elections { form_of }
import ./helpers {
  column, go_to, list_size, open_blank, open_election, open_example, open_tie, paste_list,
  undo_removal,
}

with test_tabs

fn names(tab: BrowserTab, list: Int) -> List<Text> {
  List.filled_by(list_size(tab, list), at => tab.value("Name of no. {at + 1} on list {list}"))
}

test "Enter goes on to a new row, but not from an empty one" {
  tab = open_blank()
  tab.click("Next: Lists")
  tab.click("Add a candidate to list 2")
  expect tab.is_focused("Name of no. 1 on list 2")
  tab.type("Name of no. 1 on list 2", "Anna Berg")
  tab.press("enter")
  expect tab.is_focused("Name of no. 2 on list 2")
  tab.press("enter")
  expect names(tab, 2) == ["Anna Berg", ""] and names(tab, 1).is_empty()
}

test "pasted names are added in order, and a missing gender isn't guessed" {
  tab = open_blank()
  go_to(tab, "Lists")
  paste_list(tab, 1, "Wir", "1. Anna Berg, w\n2. Maria Kaya")
  expect names(tab, 1) == ["Anna Berg", "Maria Kaya"]
  expect tab.value("Gender of no. 1 on list 1") == "woman"
  expect tab.value("Gender of no. 2 on list 1") == ""
}

test "someone who's entered on a second list is pointed out" {
  tab = open_example()
  go_to(tab, "Lists")
  tab.type("Name of no. 2 on list 3", "cem yıldız")
  expect tab.texts(css(".mistake"))[0].starts_with("cem yıldız already stands as no. 3 on list 1.")
}

test "a candidate can be moved down with the keys" {
  tab = open_example()
  go_to(tab, "Lists")
  tab.focus(css("[aria-label='List 3'] li:first-child > button"))
  for key in ["space", "down", "space"] { tab.press(key) }
  expect names(tab, 3) == ["Rafael Costa", "Jonas Weidner", "Miriam Okafor", "Hanna Thiele"]
}

test "Undo puts a candidate back in their place" {
  tab = open_example()
  go_to(tab, "Lists")
  tab.click("Remove no. 3 on list 3")
  expect names(tab, 3) == ["Jonas Weidner", "Rafael Costa", "Hanna Thiele"]
  tab.click("Undo")
  expect names(tab, 3) == ["Jonas Weidner", "Rafael Costa", "Miriam Okafor", "Hanna Thiele"]
  expect tab.value("Gender of no. 3 on list 3") == "woman"
}

test "a list with people on it goes only after a question" {
  tab = open_example()
  go_to(tab, "Lists")
  tab.click("Remove list 2")
  tab.click("Cancel")
  expect tab.count(css(".slate")) == 3
  tab.click("Remove list 2")
  tab.click("Remove")
  expect tab.count(css(".slate")) == 2 and tab.value("Name of list 2") == "Frischer Wind"
}

test "a reload stays on its step, and Back returns to the one before" {
  tab = open_example()
  go_to(tab, "Lists")
  tab.reload()
  expect tab.count(css(".slate")) == 3
  tab.back()
  expect tab.is_visible("The workplace")
}

test "two removals that are undone leave the ranking as it was, whichever is undone first" {
  tab = open_example()
  go_to(tab, "Lists")
  for _ in 0..2 { tab.click("Remove no. 1 on list 3") }
  for name in each(["Jonas Weidner", "Rafael Costa"], ["Rafael Costa", "Jonas Weidner"]) {
    undo_removal(tab, name)
  }

  expect names(tab, 3) == ["Jonas Weidner", "Rafael Costa", "Miriam Okafor", "Hanna Thiele"]
}

test "no run of removals and Undos changes the order of those who are on a list" {
  set_time_limit(120s)
  var rng = random.new(u64(each(0..30)))
  tab = open_example()
  go_to(tab, "Lists")

  // A row with no name goes without an Undo.
  tab.type("Name of no. 2 on list 1", "")
  nominated = [names(tab, 1), names(tab, 2)]
  var removed = List<Text>()
  for _ in 0..10 {
    list = 1 + rng.below(2)
    undoable = removed.filter(name => not name.is_empty())
    if rng.below(3) < undoable.size {
      name = undoable[rng.below(undoable.size)]
      undo_removal(tab, name)
      removed.retain(other => other != name)
    } else {
      present = names(tab, list)
      at = rng.below(present.size)
      tab.click("Remove no. {at + 1} on list {list}")
      removed.push(present[at])
    }

    for at, ranking in nominated {
      expect names(tab, at + 1) == ranking.filter(name => not removed.has(name))
    }
  }
}

test "a yes to removing a list isn't carried out on an election that this tab hadn't heard of" {
  other = open_tab("/", browser: "another computer")
  other.click("See a tie")
  tab = open_example()
  go_to(tab, "Lists")
  tab.click("Remove list 1")
  tab.store(:unsent, "election", other.stored(:unsent, "election"), is_heard: false)
  tab.click("Remove")
  expect tab.is_visible("The election changed meanwhile, so nothing was done.")
  expect tab.value("Name of list 1") == "Pflege zuerst"
}

test "typing in a row that was added before an Undo changes no other" {
  tab = open_tie()
  go_to(tab, "Lists")
  tab.click("Remove no. 2 on list 3")
  tab.click("Add a candidate to list 2")
  tab.click("Undo")
  tab.type("Name of no. 4 on list 2", "Nina Falk")
  expect names(tab, 2) == ["Agnieszka Wolny", "Nils Baumann", "Rosa Marino", "Nina Falk"]
  expect names(tab, 3) == ["Samuel Adjei", "Clara Winter"]
}

fn open_pasted(marks: [Str]) -> BrowserTab {
  tab = open_blank()
  go_to(tab, "Lists")
  tab.click("Paste names into list 1")
  tab.type(
    "One person to a line, in order",
    "{marks[0]}Anna Berg, w\n{marks[1]}Jens Kurz, m\n{marks[2]}Otto Zahn, m",
  )

  tab
}

test "a pasted list whose numbers don't rise adds nobody, and its first such line is quoted" {
  (marks, line) =
    each((["3. ", "1. ", "2. "], "1. Jens Kurz, m"), (["1. ", "2. ", "2. "], "2. Otto Zahn, m"))
  tab = open_pasted(marks)
  expect tab.is_disabled(css("dialog button.primary"))
  expect tab.texts(css("dialog .mistake")) == [
    "“{line}” is out of order. Each number has to be higher than the one before. Sort the lines, or leave the numbers out.",
  ]
}

test "a pasted list may skip numbers, or have none" {
  tab = open_pasted(each(["1. ", "2. ", "10. "], ["", "", ""]))
  expect tab.count(css("dialog .mistake")) == 0
  tab.click("Add 3 candidates")
  expect names(tab, 1) == ["Anna Berg", "Jens Kurz", "Otto Zahn"]
}

test "a sheet with a column to tick for each gender leaves the genders to be chosen" {
  form = form_of(3, 1, [("Süd", 35, "Jens Roth, m\nKarl Wolf, m"), ("Nord", 60, "")])
  tab = open_election(Dossier(form), "Lists")
  paste_list(tab, 2, "Nord", "Otto Kurz\t\tx\nUwe Lang\t\tX\nAnna Berg\tx\t")
  expect names(tab, 2) == ["Otto Kurz", "Uwe Lang", "Anna Berg"]
  for at, gender in ["Man", "Man", "Woman"] {
    expect tab.value("Gender of no. {at + 1} on list 2") == ""
    tab.type("Gender of no. {at + 1} on list 2", gender)
  }

  go_to(tab, "Seats")
  expect column(tab, ".elected", 2) == ["Otto Kurz", "Jens Roth", "Anna Berg"]
}

fn handle(list: Int, place: Int) -> Text {
  css("[aria-label='List {list}'] li:nth-child({place}) > button")
}

fn why_not_put_back(name: Str) -> Text {
  "{name} can’t be put back, since the list has been reordered meanwhile."
}

test "Undo changes nothing once its own list has been reordered, and says why" {
  set_time_limit(120s)
  tab = open_example()
  go_to(tab, "Lists")
  nominated = names(tab, 1)
  tab.click("Remove no. 4 on list 1")
  is_own_list = each(true, false)
  if is_own_list {
    tab.drag(handle(1, 6), handle(1, 2))
  } else {
    tab.drag(handle(3, 1), handle(3, 3))
  }

  expect is_own_list or names(tab, 3)[0] == "Rafael Costa"
  tab.click("Undo")
  expect names(tab, 1)
    == if is_own_list {
      ["Markus Vogel", "Fatma Aksoy", "Sabine Krüger", "Cem Yıldız", "Piotr Nowak", "Leonie Brandt"]
    } else {
      nominated
    }

  expect tab.is_visible(why_not_put_back("Jens Hartmann")) == is_own_list
}

// Who stood above and below someone when they were removed.
data Removal { name: Text, list: Int, above: List<Text>, below: List<Text>, is_stale: Bool = false }

fn remove_from(tab: BrowserTab, list: Int, at: Size) -> Removal {
  present = names(tab, list)
  tab.click("Remove no. {at + 1} on list {list}")
  Removal { name: present[at], list, above: present[..at], below: present[at + 1..] }
}

// Returns whether they're back. If so they're in their old order, and otherwise nothing has
// changed.
fn undo(tab: BrowserTab, removal: Removal) -> Bool {
  before = names(tab, removal.list)
  undo_removal(tab, removal.name)
  after = names(tab, removal.list)
  expect after.filter(name => name != removal.name) == before
  at = after.find(removal.name) else return false
  expect not after[..at].any(name => removal.below.has(name))
  expect not after[at..].any(name => removal.above.has(name))
  true
}

test "however rows are removed and moved, Undo keeps the order, or else says that it can't" {
  set_time_limit(120s)
  var rng = random.new(u64(each(0..8)))
  tab = open_example()
  go_to(tab, "Lists")
  var removals = List<Removal>()
  for _ in 0..4 {
    list = [1, 1, 2][rng.below(3)]
    removals.push(remove_from(tab, list, rng.below(names(tab, list).size)))

    // A row may be lifted and put down where it was, or moved and then moved back.
    (moved, keys) = (1 + rng.below(2), rng.below(5))
    if keys < 3 and names(tab, moved).size >= 2 {
      tab.focus(handle(moved, 1))
      for key in [
        "space space",
        "space down space",
        "space down space space up space",
      ][keys].words() {
        tab.press(key)
      }

      for edit removal in removals {
        removal.is_stale = removal.is_stale or (keys > 0 and removal.list == moved)
      }
    }

    while rng.below(3) < removals.size {
      removal = removals.remove(rng.below(removals.size))
      expect undo(tab, removal) != removal.is_stale
      expect tab.is_visible(why_not_put_back(removal.name)) == removal.is_stale
    }
  }
}

test "Undo puts nobody on another list once their own has been removed, and says why" {
  tab = open_example()
  go_to(tab, "Lists")
  removals = [remove_from(tab, 3, 3), remove_from(tab, 3, 2)]
  for button in ["Remove list 3", "Remove"] { tab.click(button) }
  if each(true, false) { tab.click("Add a list") }
  for removal in removals {
    expect not undo(tab, removal)
    expect tab.is_visible("{removal.name} can’t be put back, since the list has been removed.")
  }
}

test "Undo isn't carried out on a list that another tab reordered, and this one hadn't heard of" {
  tab = open_example()
  go_to(tab, "Lists")
  tab.click("Remove no. 4 on list 1")
  saved = tab.stored(:unsent, "election") else panic("it's saved at every change")
  swapped = saved
    .replace("Cem Yıldız", "§")
    .replace("Piotr Nowak", "Cem Yıldız")
    .replace("§", "Piotr Nowak")
  tab.store(:unsent, "election", swapped, is_heard: false)
  tab.click("Undo")
  expect names(tab, 1)[2..4] == ["Piotr Nowak", "Cem Yıldız"] and names(tab, 1).size == 6
  expect tab.is_visible("The election changed meanwhile, so nothing was done.")
}
