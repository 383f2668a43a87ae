// How a librarian enters and corrects volumes. A seal is only as good as a volume's list of parts,
// so an entry that contradicts itself is refused.
import calls { Edit }
import server/backend { ServerZone, Staff, Tx }
import ../share/languages { Language }
import ../share/shelfmarks { max_copies }
import ./holdings { Condition, Form, Kind, Note, Part, Remark, Title, Volume }
import ./line
import ./state { State }
import ./works

pub data PartEntry {
  key id: Int,
  work_id: Text?,
  form: Form,
  language: Language,
  credit: Remark = "",
  extent: Remark = "",
}

// A volume as the librarian's form has it.
pub data Entry {
  title: Title,
  imprint: Remark = "",
  kind: Kind,
  note: Note = "",
  tool_for: Language? = none,
  parts: List<PartEntry> = [],
}

pub type CopyCount = Int where 1 <= it <= max_copies, "Enter a number from 1 to 26."

pub fn find(db: State, number: Int) -> Volume {
  db.volumes.get(number) else fail calls.not_found("That volume isn't in the catalog.")
}

pub fn title_of(db: State, number: Int) -> Text { find(db, number).title }

export query entry(_: Staff, db: State, number: Int) -> Entry { entry_of(find(db, number)) }

export mutation add(_: Staff, edit db: State, entry: Entry, copy_count: CopyCount) -> Int {
  accession(edit db, entry, copy_count)
}

// Adds a volume, and returns its number. No volume is ever removed, so that's always a new one.
pub fn accession(edit db: State, entry: Entry, copy_count: CopyCount) -> Int {
  number = db.volumes.size() + 1
  db.volumes.insert(number, volume_from(db, entry, List.filled(copy_count, Condition.in_service)))
  number
}

export mutation update(
  _: Staff,
  edit db: State,
  edit tx: Tx,
  zone: ServerZone,
  number: Int,
  change: Edit<Entry>,
) -> Entry {
  saved = find(db, number)
  volume = volume_from(db, change.over(entry_of(saved)), saved.copies)
  db.volumes.put(number, volume)
  if volume.parts != saved.parts {
    db.record_correction(tx, :parts(number, saved.parts, volume.parts))
    line.serve(edit db, edit tx, zone)
  }

  entry_of(volume)
}

fn entry_of(volume: Volume) -> Entry {
  Volume { title, imprint, kind, note, tool_for, .. } = volume
  parts = volume.parts.map(part => {
    Part { id, work_id, form, language, credit, extent } = part
    PartEntry { id, work_id, form, language, credit, extent }
  })

  Entry { title, imprint, kind, note, tool_for, parts }
}

fn volume_from(db: State, entry: Entry, take copies: List<Condition>) -> Volume {
  Entry { title, imprint, kind, note, tool_for, .. } = entry
  parts = entry.parts.map(part => part_from(db, part))
  if parts.is_empty() and tool_for is none {
    fail calls.invalid(
      "List what the volume contains, or choose the language that it's a tool for."
    )
  }

  if kind is :translation | :facing_page and not parts.any(part => part.form is :translation) {
    fail calls.invalid("List the translation that this volume contains, so that it can be sealed.")
  }

  Volume { title, imprint, kind, note, tool_for, parts, copies }
}

fn part_from(db: State, entry: PartEntry) -> Part {
  PartEntry { id, form, language, credit, extent, .. } = entry
  work_id = entry.work_id else fail calls.invalid("Choose a work for each part.")
  work = works.find(db, work_id)
  written_in = "{work.title} was written in {work.language.label()}"
  if form is :original and language != work.language {
    fail calls.invalid("{written_in}, so a text of it in {language.label()} is a translation.")
  }

  if form is :translation and language == work.language {
    fail calls.invalid("{written_in}. Choose the language that it's translated into.")
  }

  Part { id, work_id, form, language, credit, extent }
}
