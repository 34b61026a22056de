// What each of the three papers says at its top.
import time
import ./words { Language, date_text, seat_count }

pub type PaperKind = record | addendum | notice

pub fn kicker(kind: PaperKind, language: Language) -> Text {
  match kind {
    :record => language.pick("Record of the election · § 16 WO", "Wahlniederschrift · § 16 WO")
    :addendum =>
      language.pick("Addendum to the record · § 17 WO", "Nachtrag zur Wahlniederschrift · § 17 WO")
    :notice => language.pick("Notice · § 18 WO", "Bekanntmachung · § 18 WO")
  }
}

pub fn title(kind: PaperKind, language: Language) -> Text {
  match kind {
    :record => language.pick("Election of the works council", "Wahl des Betriebsrats")
    :addendum => language.pick("Declines and successors", "Ablehnungen und Nachrücken")
    :notice => language.pick("The elected works council", "Der gewählte Betriebsrat")
  }
}

pub fn preamble(kind: PaperKind, counted_on: time.Date?, seats: Size, language: Language) -> Text {
  day = counted_on.map(date => date_text(date, language)) else "…"
  size = seat_count(seats, language)
  match kind {
    :record => language.pick(
      "The election committee counted the votes on {day}, for a council with {size}, and found this result.",
      "Der Wahlvorstand hat die Stimmen am {day} ausgezählt und folgendes Ergebnis festgestellt. Größe des Betriebsrats: {size}.",
    )
    :addendum | :notice => language.pick(
      "The election committee counted the votes on {day}, for a council with {size}.",
      "Der Wahlvorstand hat die Stimmen am {day} ausgezählt. Größe des Betriebsrats: {size}.",
    )
  }
}
