// Says what a correction changed, and why it has no effect if it has none.
import ../form/corrections { Correction, CorrectionStatus }
import ./words { Language }

pub fn describe_correction(correction: Correction, language: Language) -> Text {
  (was, now) = (correction.old_name, correction.new_name)
  language.pick("“{was}” is corrected to “{now}”.", "„{was}“ wird in „{now}“ berichtigt.")
}

pub fn why_no_effect(status: CorrectionStatus, language: Language) -> Text? {
  match status {
    :applies => none
    :row_removed => language.pick(
      "It has no effect, since this person has been removed from the form.",
      "Ohne Wirkung, da diese Person aus dem Formular entfernt wurde.",
    )
    :row_retyped => language.pick(
      "It has no effect, since this person’s name in the form has been changed.",
      "Ohne Wirkung, da der Name dieser Person im Formular geändert wurde.",
    )
    :name_taken => language.pick(
      "It has no effect, since someone else has been entered under the new name.",
      "Ohne Wirkung, da eine andere Person unter dem neuen Namen eingetragen wurde.",
    )
  }
}
