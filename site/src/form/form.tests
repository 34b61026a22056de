import random
import ./examples { tied_example }

fn names_in(form: Form) -> List<Text> {
  form.lists.flat_map(list => list.nominees.map(nominee => nominee.name))
}

test "however rows are added, removed and put back, typing in one changes no other" {
  var rng = random.new(u64(each(0..100)))
  var form = tied_example(), removed = List<(Int, Nominee)>()
  for _ in 0..12 {
    at = rng.below(form.lists.size)
    list_id = form.lists[at].id
    match rng.below(3) {
      0 => form.add_nominee(list_id, "New", none)
      1 => if form.lists[at].nominees.pop() is some(last) { removed.push((list_id, last)) }
      else => if removed.pop() is some((home, nominee)) { form.put_back(home, nominee, 0, 0) }
    }

    for row, nominee in form.lists.flat_map(list => list.nominees) {
      var typed = copy form, expected = names_in(form)
      typed.change_nominee(nominee.id, found => found.name = "Typed")
      expected[row] = "Typed"
      expect names_in(typed) == expected
    }
  }
}
