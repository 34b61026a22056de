// An election as a file, to keep with its papers or to carry to another computer.
import json { Json }
import ./corrections { can_trust_corrections }
import ./declines { can_trust_declines }
import ./dossier { Dossier }
import ./drawings { can_trust_drawings, has_credible_drawings }
import ./form { Form }
import ./rows { remembered_ids }

const format_name = "works-council-election-record 1"

data Archive is Json { format: Text, dossier: Dossier }

pub fn write_archive(dossier: Dossier) -> Text {
  json.pretty(json.encode(Archive { format: format_name, dossier }))
}

pub fn read_archive(text: Str) -> Dossier? {
  claim if result is some(dossier) { has_credible_drawings(dossier.form) }

  archive = try json.try_decode<Archive>(text)
  if archive.format != format_name or not is_well_formed(archive.dossier) { return none }
  archive.dossier
}

// The page always keeps these true, but a file may have been written by anything.
fn is_well_formed(dossier: Dossier) -> Bool {
  form = dossier.form
  ids = form.ids()
  form.committee.size >= 2
    and Set.of(ids).size == ids.size
    and (ids + remembered_ids(dossier)).all(id => 0 < id <= u32.max_value())
    and can_trust_drawings(form)
    and can_trust_declines(form, dossier.declines)
    and can_trust_corrections(dossier.corrections)
}

pub fn file_name(form: Form) -> Text {
  match form.counted_on {
    some(date) => "works-council-election-{date}.json"
    none => "works-council-election.json"
  }
}
