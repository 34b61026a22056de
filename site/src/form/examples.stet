// Invented elections to explore.
import time
import ../rules/candidates { Gender }
import ./form { Form, ListEntry, Member, Nominee }

// Each kind of substitution happens once.
pub fn worked_example() -> Form {
  var form = Form {
    workplace: "Lindner Fördertechnik GmbH, Werk Kassel",
    counted_on: time.Date.parse("2026-03-19"),
    committee: [
      Member { id: 1, name: "Renate Albers" },
      Member { id: 2, name: "Tobias Kranz" },
      Member { id: 3, name: "Aylin Sezer" },
    ],
    seats: "9",
    minority: :women,
    minimum: "3",
    women_employed: "128",
    men_employed: "250",
    lists: [],
    eligible: "372",
    in_person: "254",
    postal: "61",
    cast: "315",
    spoiled: "7",
  }

  add_list(edit form, "Gemeinsam stark", "148", [
    ("Markus Vogel", :man), ("Sabine Krüger", :woman), ("Cem Yıldız", :man),
    ("Jens Hartmann", :man), ("Piotr Nowak", :man), ("Leonie Brandt", :woman),
    ("Fatma Aksoy", :woman),
  ])
  add_list(edit form, "Schicht und Werkstatt", "103", [
    ("Dirk Lehmann", :man), ("Goran Petrović", :man), ("Uwe Sommer", :man),
    ("Kim Neubauer", :diverse),
  ])
  add_list(edit form, "Frischer Wind", "57", [
    ("Jonas Weidner", :man), ("Rafael Costa", :man), ("Miriam Okafor", :woman),
    ("Hanna Thiele", :woman),
  ])
  form
}

// The seventh seat is tied, at 120 ÷ 4 and 60 ÷ 2.
pub fn tied_example() -> Form {
  var form = Form {
    workplace: "Klinik am Weserbogen gGmbH",
    counted_on: time.Date.parse("2026-04-23"),
    committee: [
      Member { id: 1, name: "Ute Maas" },
      Member { id: 2, name: "Farid Rahimi" },
      Member { id: 3, name: "Lena Schubert" },
    ],
    seats: "7",
    minority: :men,
    minimum: "2",
    lists: [],
    eligible: "289",
    in_person: "191",
    postal: "57",
    cast: "248",
    spoiled: "4",
  }

  add_list(edit form, "Pflege zuerst", "120", [
    ("Birgit Hoffmann", :woman), ("Elif Demir", :woman), ("Stefan Roth", :man),
    ("Petra Lindqvist", :woman), ("Ole Janssen", :man),
  ])
  add_list(edit form, "Technik und Küche", "60", [
    ("Agnieszka Wolny", :woman), ("Nils Baumann", :man), ("Rosa Marino", :woman),
  ])
  add_list(edit form, "Offene Liste", "64", [("Samuel Adjei", :man), ("Clara Winter", :woman)])
  form
}

// An example's rows are numbered in turn, from 1.
fn add_list(edit form: Form, name: Str, votes: Str, people: [(Str, Gender)]) {
  id = form.ids().size + 1
  nominees = List.filled_by(people.size, at => {
    Nominee { id: id + 1 + at, name: people[at].0, gender: people[at].1 }
  })

  form.lists.push(ListEntry { id, name, votes, nominees })
}
