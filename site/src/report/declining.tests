import ../form/corrections { names_of }
import ../form/declines { aftermath_of }
import ../form/elections { decline_all, signed }
import ../form/examples { worked_example }
import ../form/form { Form }

// What's said about the last of these declines in the worked example, with ordinary spaces.
fn explained(names: [Str], language: Language) -> List<Text> {
  var dossier = signed(worked_example())
  decline_all(edit dossier, names)
  aftermath = aftermath_of(dossier.form, dossier.declines) else panic("it's signed")
  (contest, effect) = (aftermath.contest(), aftermath.effects[names.size - 1])
  present = names_of(dossier.form, []) else panic("it's signed")
  var lines: List<Text> = [outcome(contest, present, :applied(effect), language)]
  if effect is :refilled(refill) { lines.extend(reasons(contest, present, refill, language)) }
  lines.map(line => line.replace("\u{a0}", " "))
}

test "a seat that stays with the declining member's list for the minimum still belongs elsewhere" {
  expect explained(["Miriam Okafor"], :english) == [
    "Seat 8 goes to Hanna Thiele, List 3 (Frischer Wind).",
    "The remaining members are short of the minimum for women, so only women qualify.",
    "Hanna Thiele is the first of them on the declining member’s list. The seat still belongs to List 2 (Schicht und Werkstatt).",
    "Uwe Sommer, Kim Neubauer and Rafael Costa were passed over for the minimum.",
  ]
  expect explained(["Miriam Okafor"], :german) == [
    "Sitz 8 erhält Hanna Thiele, Liste 3 (Frischer Wind).",
    "Die verbleibenden Mitglieder erreichen die Mindestzahl für Frauen nicht; daher kommen nur Frauen in Betracht.",
    "Hanna Thiele steht von ihnen auf der Liste des ablehnenden Mitglieds an erster Stelle. Der Sitz steht weiterhin Liste 2 (Schicht und Werkstatt) zu.",
    "Uwe Sommer, Kim Neubauer und Rafael Costa wurden wegen der Mindestzahl übergangen.",
  ]
}

test "a seat that moves for want of reserves has each quotient that was compared" {
  names = ["Rafael Costa", "Hanna Thiele", "Jonas Weidner"]
  expect explained(names, :english) == [
    "Seat 4 goes to Uwe Sommer, List 2 (Schicht und Werkstatt).",
    "The seat belonged to List 3 (Frischer Wind), which has no reserve. So it moves, and belongs to List 2 (Schicht und Werkstatt) from now on.",
    "Next quotients of the lists that have a qualifying reserve: List 1 (Gemeinsam stark): 148 ÷ 6 = 24 2/3; List 2 (Schicht und Werkstatt): 103 ÷ 3 = 34 1/3. Uwe Sommer is the first such reserve on the list with the highest.",
  ]
  expect explained(names, :german) == [
    "Sitz 4 erhält Uwe Sommer, Liste 2 (Schicht und Werkstatt).",
    "Der Sitz stand Liste 3 (Frischer Wind) zu, die kein Ersatzmitglied hat. Er geht daher über und steht künftig Liste 2 (Schicht und Werkstatt) zu.",
    "Folgende Teilzahlen der Listen mit einem in Betracht kommenden Ersatzmitglied: Liste 1 (Gemeinsam stark): 148 ÷ 6 = 24 2/3; Liste 2 (Schicht und Werkstatt): 103 ÷ 3 = 34 1/3. Uwe Sommer ist das erste solche Ersatzmitglied der Liste mit der höchsten.",
  ]
}

test "a seat goes back to its list once no reserve is of the minority gender" {
  names = ["Fatma Aksoy", "Hanna Thiele", "Miriam Okafor"]
  expect explained(names, :english)[1..] == [
    "The remaining members are short of the minimum for women, but no reserve is of that gender.",
    "The seat belongs to List 2 (Schicht und Werkstatt), whose first reserve is Uwe Sommer.",
  ]
  expect explained(names, :german)[1..] == [
    "Die verbleibenden Mitglieder erreichen die Mindestzahl für Frauen nicht, doch kein Ersatzmitglied gehört diesem Geschlecht an.",
    "Der Sitz steht Liste 2 (Schicht und Werkstatt) zu, deren erstes Ersatzmitglied Uwe Sommer ist.",
  ]
  expect explained(names[..1], :german) == [
    "Fatma Aksoy ist nicht mehr Ersatzmitglied der Liste 1 (Gemeinsam stark). Kein Sitz ändert sich.",
  ]
}

test "seats that the count itself left empty are mentioned, and so is a minimum that it missed" {
  form = Form { ..worked_example(), seats: "17", minimum: "6" }
  roster = aftermath_of(form, [])?.council() else panic("there's no tie")
  expect shortcomings(roster, :english) == [
    "Seats 16 and 17 are empty.",
    "The minimum isn’t met: women hold 5 seats of their minimum of 6.",
  ]
  expect shortcomings(roster, :german) == [
    "Die Sitze 16 und 17 sind unbesetzt.",
    "Die Mindestzahl ist nicht erreicht: Frauen haben 5 Sitze bei einer Mindestzahl von 6.",
  ]
}

expect in_words(["Berg, Anna", "Kaya, Cem", "Kim"], :english) == "Berg, Anna; Kaya, Cem and Kim"
