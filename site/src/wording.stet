// How the screens word the things that several of them show.
import icons { Icon }
import locale
import ../../share/days { Days }
import ../../src/catalog { ListedPart }
import ../../src/projects { Summary }

pub fn describe_days(days: Days) -> Text {
  if days.first == days.last { return locale.date(days.first) }
  is_one_year = days.first.year == days.last.year
  "{locale.date(days.first, if is_one_year { :month_and_day } else { :medium })} – {locale.date(days.last)}"
}

pub fn describe_part(part: ListedPart) -> Text {
  (noun, verb) = match part.form {
    :original => ("text", ", edited by")
    :translation => ("translation", " by")
    :commentary => ("commentary", " by")
  }

  name = "{part.language.label()} {noun}"
  if part.credit.is_blank() { name } else { "{name}{verb} {part.credit}" }
}

// Joins the pieces that aren't blank.
pub fn with_dots(pieces: [Str]) -> Text { pieces.filter(it => not it.is_blank()).join(" · ") }

pub view Subject(project: Summary) {
  <p>
    <cite>{project.work.title}</cite>
    " ({project.work.author}), from {project.work.language.label()} into {project.language.label()}"
  </p>
}

pub view Sealed() {
  <span class="badge warning sealed"><Icon name={icons.lock}/>"Sealed"</span>
}
