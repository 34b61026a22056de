import random
import ./elections { revise }
import ./examples { tied_example }
import ./form { Form }

fn names_in(form: Form) -> List<Text> {
  form.lists.flat_map(list => list.nominees.map(nominee => nominee.name))
}

test "however rows are added, removed and put back, typing in one changes no other" {
  var rng = random.new(u64(each(0..100)))
  var dossier = Dossier(tied_example()), removed = List<NewRows>()
  for _ in 0..12 {
    at = rng.below(dossier.form.lists.size)
    list_id = dossier.form.lists[at].id
    match rng.below(3) {
      0 => add_rows(edit dossier, :nominees(list_id, [Newcomer { name: "New", gender: none }]))
      1 => revise(edit dossier, it => {
        if it.lists[at].nominees.pop() is some(last) {
          removed.push(:put_back(list_id, 0, last, 0))
        }
      })
      else => if removed.pop() is some(row) { add_rows(edit dossier, row) }
    }

    form = dossier.form
    for row, nominee in form.lists.flat_map(list => list.nominees) {
      var typed = copy form, expected = names_in(form)
      typed.change_nominee(nominee.id, found => found.name = "Typed")
      expected[row] = "Typed"
      expect names_in(typed) == expected
    }
  }
}
