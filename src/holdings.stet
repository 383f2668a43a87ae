// What the catalog describes. None of it is private. A form shows the message that follows each
// `where`.
import json { Json }
import ../share/languages { Language }

pub type Title = Text
  where not it.is_blank() and it.char_count() <= 200, "Enter a title of up to 200 characters."

pub type Name = Text
  where not it.is_blank() and it.char_count() <= 100, "Enter a name of up to 100 characters."

pub type Remark = Text where it.char_count() <= 200, "Keep this to 200 characters."
pub type Note = Text where it.char_count() <= 2_000, "Keep the note to 2,000 characters."

// A work is the book that its author wrote, whichever volumes it's printed in.
pub data Work { author: Name, title: Title, language: Language, written: Remark = "" }

pub Work is Json

pub table Kind   | label: Str {
  source_edition | "Source edition"
  commentary     | "Commentary"
  dictionary     | "Dictionary"
  facing_page    | "Facing-page edition"
  anthology      | "Anthology"
  translation    | "Translation"
}

pub type Form = original | translation | commentary

// One thing that's printed in a volume. `credit` is its editor, translator or writer, and `extent`
// says how much of the work it has.
pub data Part {
  id: Int,
  work_id: Text,
  form: Form,
  language: Language,
  credit: Remark,
  extent: Remark,
}

pub type Condition = in_service | withdrawn

// An edition, of which the library has some copies. A copy is known by its place in `copies`. A
// dictionary or a grammar is a tool for a whole language, and may have no parts.
pub data Volume {
  title: Title,
  imprint: Remark,
  kind: Kind,
  note: Note,
  tool_for: Language?,
  parts: List<Part>,
  copies: List<Condition>,
}

pub fn Volume.has_work(self, work_id: Str) -> Bool { @parts.any(part => part.work_id == work_id) }
