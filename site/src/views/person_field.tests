// Whom the keys pick in "Who declines" and "Whose name".
import test_tabs { BrowserTab, css }
import ../form/elections { form_of, signed }
import ./helpers {
  go_to, holder, open_election, open_example, printed_members, printed_reserves, read, sign_record,
}

with test_tabs

// Johanna Thiele has seat 1, and Hanna Thiele is the last reserve.
fn open_with_two_thieles() -> BrowserTab {
  tab = open_example()
  go_to(tab, "Lists")
  tab.type("Name of no. 1 on list 1", "Johanna Thiele")
  sign_record(tab)
  tab
}

test "Enter in the empty field declines for nobody" {
  tab = open_with_two_thieles()
  tab.click("Who declines")
  for _ in 0..2 { tab.press("enter") }
  expect tab.count(css(".decline")) == 0 and tab.value("Who declines") == ""
}

test "Enter corrects the person whose whole name was typed, and not one whose name contains it" {
  tab = open_with_two_thieles()
  for (name, typed) in [
    ("Hanna Thiele", "Hanna Thiele-Roth"), ("Hanna Thiele-Roth", "Hanna Thiele"),
  ] {
    tab.type("Whose name", name)
    tab.press("enter")
    tab.type("The right name", typed)
    tab.press("enter")
    expect printed_reserves(tab).last() == typed and holder(tab, 1) == "Johanna Thiele"
  }
}

test "Enter declines for the person whose whole name was typed, and then for nobody" {
  tab = open_with_two_thieles()
  elected = printed_members(tab)
  for _ in 0..2 {
    tab.type("Who declines", "Hanna Thiele")
    for _ in 0..2 { tab.press("enter") }
    expect read(tab, ".decline h3") == ["1. Hanna Thiele"] and printed_members(tab) == elected
    expect not printed_reserves(tab).has("Hanna Thiele")
  }
}

// Most of these names are within another, which stands above or below it.
const similar_names = [
  "Johanna Müller", "Hanna Müller", "Anna Müller", "Anna Müller-Roth", "Anna Müller (1971)",
  "Jo Roth",
]

// Each way to type a name, and whether the form would take it for that name.
fn spellings(name: Str) -> List<(Text, Bool)> {
  (first, rest) = (name.cut(' ').0, name.cut(' ').1 else "")
  [
    (name, true),
    (" {rest}, {first.lower_ascii()} ", true),
    (name.replace("ü", "ue"), true),
    (first, false),
    (name[..name.size - 2], false),
    ("{name} jun.", false),
    ("", false),
  ]
}

fn open_with_similar_names() -> BrowserTab {
  people = similar_names.map(name => "{name}, w")
  form = form_of(2, 0, [("Nord", 60, people[..3].join("\n")), ("Süd", 50, people[3..].join("\n"))])
  open_election(signed(form), "Council")
}

test "whatever is typed, Enter takes just the person whose whole name it is, and enters nothing" {
  set_time_limit(120s)
  tab = open_with_similar_names()
  field = each("Who declines", "Whose name")
  tab.type("The right name", "Ida Stern")
  for name in similar_names {
    for (typed, is_whole) in spellings(name) {
      tab.type(field, typed)
      tab.press("enter")
      expect tab.value(field) == if is_whole { name } else { typed }
      expect tab.count(css(".decline, .corrections")) == 0
    }
  }
}

test "Enter takes whoever the arrow keys chose, but not someone whom the pointer rests on" {
  set_time_limit(120s)
  tab = open_with_similar_names()
  field = each("Who declines", "Whose name")
  for (typed, named) in [("Müller", "Müller"), ("müller anna", "Anna Müller")] {
    tab.type(field, typed)
    for x in [5.0, 15.0, 25.0] { tab.point_at(css("[role=option]:last-child"), x, 5.0) }
    tab.press("enter")
    expect tab.value(field) == named

    tab.type(field, typed)
    for key in ["down", "down", "down", "up"] { tab.press(key) }
    active = tab.attribute(field, "aria-activedescendant") else panic("the keys chose one")
    chosen = read(tab, "[id='{active}']")[0]
    tab.press("enter")
    expect "{chosen[..2]}{tab.value(field)}" == chosen and tab.value(field) != named
  }
}
