// The account that she prints, for a publisher or for her translator's note.
import icons { Icon }
import locale
import extra/data_table { Query }
import ../../src/statement { Line, Statement }
import ./corrections_section { CorrectionsSection, corrections_heading }
import ./layout { Shell }
import ./wording { Subject, with_dots }

view StatementScreen(id: Text) at "/projects/{id}/account" in Shell {
  live statement = await Server.statement.of_project(id)
  live project = @statement.project

  <title>"Account of borrowing: {@project.name}"</title>
  <div class="row screen-only">
    <a href="/projects/{id}">"Back to the project"</a>
    <button class="primary end" on.click={Window.print()}>
      <Icon name={icons.printer}/>"Print"
    </button>
  </div>
  <article class="sheet">
    <hgroup>
      <p class="eyebrow">"Retranslator’s Lending Library"</p>
      <h1>"Account of borrowing"</h1>
      <Subject project={@project}/>
    </hgroup>
    <dl class="title-block">
      <div>
        <dt>"Translator"</dt>
        <dd>{@project.translator}</dd>
        <dd class="address">{@project.address}</dd>
      </div>
      <div><dt>"Project"</dt><dd>{@project.name}</dd></div>
      <div><dt>"Begun"</dt><dd>{locale.date(@project.begun, :long)}</dd></div>
      <div><dt>"Issued"</dt><dd>{locale.date(@statement.issued, :long)}</dd></div>
    </dl>
    <p class="note finding">{finding(@statement)}</p>
    <Period id="before" heading="Before the draft was finished" lines={@statement.before}/>
    if @project.lifted is some(lifted) {
      <p class="seal-line">
        <Icon name={icons.lock_open}/>
        "Seal lifted on {locale.date(lifted.date, :long)}, at {locale.time(lifted.time)} {lifted.offset}"
      </p>
      <Period id="after" heading="After the draft was finished" lines={@statement.after}/>
    } else {
      <p class="seal-line"><Icon name={icons.lock}/>"The seal has not been lifted"</p>
    }
    if not @statement.corrections.is_empty() {
      <CorrectionsSection corrections={@statement.corrections}/>
    }
  </article>
}

fn finding(statement: Statement) -> Text {
  early = statement.before.count(line => not line.translated_by.is_empty())
  loans = if early == 0 { "no loan" } else { early.with_noun("loan", "loans") }
  when = if statement.project.lifted is none { "so far" } else { "before the seal was lifted" }
  "The library’s records show {loans} of an earlier {statement.project.language.label()} translation of this work to {statement.project.translator} {when}.{caveat(statement)}"
}

// A volume that's among the corrections, and lists no such translation today, has lost one.
fn caveat(statement: Statement) -> Text {
  count = statement.before.count(line => line.is_corrected and line.translated_by.is_empty())
  if count == 0 { return "" }
  " Apart from that, {count.with_noun("loan was", "loans were")} of a volume that used to list one: see “{corrections_heading}”, below."
}

view Period(heading: Str, lines: List<Line>, ...section) {
  live columns = [
    data_table.column("handed", "Handed over", sortable: false, width: 125),
    data_table.column("title", "Volume", sortable: false, cell_class: "wrap"),
    data_table.column("closed", "Returned", sortable: false, width: 150),
  ]

  // Paper has no Next button, so every line is on the one page.
  live table =
    data_table.table(lines, it => it.id, @columns, Query { page_size: max(1, lines.size) })

  <section class="ruled" ...>
    <header><h2>{heading}</h2></header>
    if lines.is_empty() {
      <p>"Nothing was borrowed."</p>
    } else {
      <data_table.Table table={@table} label={heading}>
        view cell(line, field) {
          match field {
            "handed" => "{locale.date(line.handed)}"
            "title" => <Citation line={line}/>
            else => "{describe_return(line)}"
          }
        }
      </data_table.Table>
    }
  </section>
}

view Citation(line: Line) {
  <div class="two-lines">
    <cite>{line.title}</cite>
    <small>{with_dots([line.shelfmark, line.kind.label, line.imprint])}</small>
    for i, name in line.translated_by key i {
      <b>
        "Earlier translation" if not name.is_blank() { " by {name}" }
      </b>
    }
    if line.is_for_other_project { <small>"Borrowed for another project"</small> }
  </div>
}

fn describe_return(line: Line) -> Text {
  closed = line.closed else return "Still out"
  if line.is_lost { "Lost {locale.date(closed)}" } else { locale.date(closed) }
}
