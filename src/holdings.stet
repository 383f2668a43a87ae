// What the catalog describes. None of it is private, so it's sent to the page as it's saved. A form
// shows the message that follows each `where`.
import json { Json }
import ../share/languages { Language }

pub type Title = Text
  where not it.is_blank() and it.char_count() <= 200, "Enter a title of up to 200 characters."

pub type Name = Text
  where not it.is_blank() and it.char_count() <= 100, "Enter a name of up to 100 characters."

pub type Remark = Text where it.char_count() <= 200, "Keep this to 200 characters."

// A work is the book that its author wrote, whichever volumes it's printed in.
pub data Work { author: Name, title: Title, language: Language, written: Remark = "" }

pub Work is Json
