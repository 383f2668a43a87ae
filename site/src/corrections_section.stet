// The part of her account that lists corrections to the catalog.
import locale
import extra/data_table { Query }
import ../../share/shelfmarks { part_number }
import ../../src/corrections { Effect, ListedCorrection }

pub const corrections_heading = "Corrections to the catalog"

pub view CorrectionsSection(corrections: List<ListedCorrection>) {
  live columns = [
    data_table.column("date", "Date", sortable: false, width: 125),
    data_table.column("effect", "Correction", cell_class: "wrap", has_data: false),
    data_table.column("librarian", "Made by", sortable: false, width: 200, cell_class: "wrap"),
  ]

  // Paper has no Next button, so every correction is on the one page.
  live table = data_table.table(corrections, it => "{it.number}", @columns, Query {
    page_size: max(1, corrections.size),
  })

  <section class="ruled" id="corrections">
    <header><h2>{corrections_heading}</h2></header>
    <data_table.Table table={@table} label={corrections_heading}>
      view cell(correction, field) {
        match field {
          "date" => "{locale.date(correction.date)}"
          "effect" => <Changes effect={correction.effect}/>
          else => <div class="two-lines">
            <span>{correction.librarian}</span>
            if correction.is_her_own { <b>"This project’s own translator"</b> }
          </div>
        }
      }
    </data_table.Table>
  </section>
}

view Changes(effect: Effect) {
  <div class="two-lines">
    if effect is :volume(number, title, _, _) {
      <cite>{title}</cite>
      <small class="part-number">{part_number(number)}</small>
    }
    for i, change in describe(effect) key i { <span class="change">{change}</span> }
  </div>
}

fn describe(effect: Effect) -> List<Text> {
  var changes = List<Text>()
  match effect {
    :work(was, now) => {
      if was.title != now.title {
        changes.push("Title changed from “{was.title}” to “{now.title}”")
      }

      if was.author != now.author {
        changes.push("Author changed from “{was.author}” to “{now.author}”")
      }

      if was.language != now.language {
        changes.push("Language changed from {was.language.label()} to {now.language.label()}")
      }
    }
    :volume(_, _, taken_off, added) => {
      for part in taken_off { changes.push("{translation_by(part.credit)} taken off") }
      for part in added { changes.push("{translation_by(part.credit)} added") }
    }
  }

  changes
}

fn translation_by(name: Str) -> Text {
  if name.is_blank() { "Translation" } else { "Translation by {name}" }
}
