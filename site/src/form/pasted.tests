test "a gender is read after a comma, a tab, a semicolon or a bracket" {
  line = each(
    "Anna Berg, w",
    "Anna\tBerg\tF",
    "3. Anna Berg (weiblich)",
    "3;Anna;Berg;Frau",
    "3\tAnna Berg\tw\t",
  )
  expect read_people(line) == [PastedPerson { name: "Anna Berg", gender: :woman }]
}

test "a line that doesn't end in a gender is all name" {
  name = each("Berg, Anna", "Thomas Mann", "Jan Meier (1971)", "Anna Berg, M.")
  expect read_people(name) == [PastedPerson { name, gender: none }]
}

test "the lines keep their order, and empty ones are skipped" {
  people = read_people("2. Öz, MÄNNLICH\r\n\r\n3.\n1. Kim, d\n")
  expect people
    == [PastedPerson { name: "Öz", gender: :man }, PastedPerson { name: "Kim", gender: :diverse }]
}

test "any text can be pasted" (text: Text) { expect read_people(text).size <= text.lines().size }

test "each word for a gender is read as that gender" {
  for (gender, words) in [
    (Gender.woman, "w f woman female weiblich Frau"),
    (Gender.man, "m man male männlich Mann Herr"),
    (Gender.diverse, "d x diverse divers"),
  ] {
    for word in words.words() {
      expect read_people("Kim Berg, {word}") == [PastedPerson { name: "Kim Berg", gender }]
    }
  }
}

test "Erika Mann keeps her surname, and isn't taken for a man" {
  expect read_people("Anna\tBerg\nErika\tMann")[1]
    == PastedPerson { name: "Erika Mann", gender: none }
}
