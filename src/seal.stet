// A project, and which volumes its seal covers.
import ../share/languages { Language }
import ./holdings { Part, Title, Volume }

// `language` is the one that she translates into.
pub data Project {
  name: Title,
  work_id: Text,
  language: Language,
  begun_at: Moment,
  lifted_at: Moment? = none,
  corrections_before: Int = 0,  // how many corrections were on record when she began it
}

// The ids of all the loans that she had been handed when she lifted a seal. Dates can't tell us
// that, since a clock can stand still or be set back.
pub data Lifting { handed_before: List<Text> }

// A text in her language counts even if it's listed as the original, since a librarian may have
// corrected the work's language after listing it.
pub fn Project.is_translated_by(self, part: Part) -> Bool {
  part.work_id == @work_id and part.language == @language and part.form is not :commentary
}

pub fn Project.is_translated_in(self, volume: Volume) -> Bool {
  volume.parts.any(part => @is_translated_by(part))
}

pub fn Project.seals(self, volume: Volume) -> Bool {
  // No translation gets past, whatever kind of volume it's in, and wherever it is in that.
  claim every part in volume.parts {
    if @lifted_at is none
        and part.form is :translation
        and part.work_id == @work_id
        and part.language == @language {
      result
    }
  }

  // Nothing is kept from her without cause.
  claim if result {
    @lifted_at is none and any part in volume.parts {
      part.work_id == @work_id and part.language == @language and part.form != :commentary
    }
  }

  @lifted_at is none and @is_translated_in(volume)
}
