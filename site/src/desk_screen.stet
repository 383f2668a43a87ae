// The librarian's desk: what to hand over, what's out, what's booked for later, and who is in line.
import locale
import time { Date }
import extra/data_table
import widgets/tabs
import widgets/toasts
import ../../share/loan_status { Status, phase_of }
import ../../src/catalog
import ../../src/desk { Handover }
import ../../src/loans { ListedLoan }
import ../../src/requests
import ./layout { Shell }
import ./lend_dialog { LendDialog }
import ./loan_cells { CancelButton, LoanStatus, LoanVolume }
import ./request_table { WholeLine }
import ./stock_controls { LostButton }
import ./wording { describe_days }

table Tray | label: Str     | when_empty: Str {
  ready    | "To hand over" | "Nothing is waiting to be collected."
  out      | "Out"          | "Every copy is in."
  booked   | "Booked"       | "Nothing else is booked."
  line     | "In line"      | "Nobody is waiting."
}

fn tray_for(loan: ListedLoan) -> Tray {
  if phase_of(loan.statuses) is :out { return :out }
  if loan.statuses.has(:ready) { :ready } else { :booked }
}

view DeskScreen(edit tray: Tray = :ready) at "/desk" in Shell {
  live list = await Server.loans.current()
  live line = await Server.requests.everyones()
  live has_no_volumes = await Server.catalog.is_empty()
  var is_lending = false

  fn in_tray(which: Tray) -> List<ListedLoan> { @list.loans.filter(it => tray_for(it) == which) }

  fn size_of(which: Tray) -> Int {
    if which is :line { @line.size } else { in_tray(which).size }
  }

  fn count(status: Status) -> Int { @list.loans.count(it => it.statuses.has(status)) }

  <title>"Desk"</title>
  <header>
    <hgroup><p class="eyebrow">{locale.date(@list.today, :full)}</p><h1>"Desk"</h1></hgroup>
    <button on.click={@is_lending = true}>"Lend a copy"</button>
  </header>
  if @is_lending {
    <LendDialog today={@list.today} on.close={@is_lending = false}/>
  }
  if @has_no_volumes {
    <p class="note">
      <b>"Start here"</b>
      "There’s nothing to lend yet. "
      <a href="/catalog">"Enter volumes, or load the samples"</a> "."
    </p>
  }
  <dl class="stats">
    <div>
      <dt>"Due back today"</dt><dd>"{in_tray(:out).count(it => it.days.last == @list.today)}"</dd>
    </div>
    <div><dt>"Overdue"</dt><dd class.danger={count(:overdue) > 0}>"{count(:overdue)}"</dd></div>
    <div>
      <dt>"Out, but now sealed"</dt>
      <dd class.danger={count(:recalled) > 0}>"{count(:recalled)}"</dd>
    </div>
    <div><dt>"Booked, but no copy"</dt><dd>"{count(:no_copy)}"</dd></div>
    <div><dt>"Held under seal"</dt><dd>"{count(:held)}"</dd></div>
  </dl>
  <tabs.Tabs
    id="trays"
    aria-label="Loans"
    items={Tray.all}
    selected={@tray}
    on.select={@tray = value}
  >
    view label(which) { "{which.label} ({size_of(which)})" }
  </tabs.Tabs>
  <tabs.Panel id="trays">
    if @tray is :line {
      <WholeLine requests={@line} empty={@tray.when_empty}/>
    } else {
      <TrayTable key={@tray} tray={@tray} loans={in_tray(@tray)} today={@list.today}/>
    }
  </tabs.Panel>
}

view TrayTable(tray: Tray, loans: List<ListedLoan>, today: Date) {
  live date_field = if tray is :out { "days.last" } else { "days.first" }
  live columns = [
    data_table.column("title", "Volume", cell_class: "wrap", also_shows: ["shelfmark"]),
    data_table.column("translator", "Translator", filter: true, cell_class: "wrap", also_shows: [
      "project_name",
    ]),
    data_table.column(@date_field, "Days"),
    data_table.column("statuses", "Status", searchable: false),
    data_table.actions_column("Actions", width: 190),
  ]
  live table = data_table.table(
    loans,
    it => it.id,
    @columns,
    default_sort: @date_field,
    selectable: tray != :booked,
  )

  <data_table.DataTable table={@table} label={tray.label} empty={tray.when_empty}>
    view cell(loan, field) {
      match field {
        "title" => <LoanVolume loan={loan}/>
        "translator" => <Borrower loan={loan}/>
        "statuses" => <LoanStatus loan={loan} today={today}/>
        "actions" => <RowButtons tray={tray} loan={loan}/>
        else => "{describe_days(loan.days)}"
      }
    }
    view buttons() {
      if not @table.selected.is_empty() {
        <button
          class="primary"
          on.click={
            // A row may offer another copy by now, but she has fetched the one that she ticked.
            await record(tray, @table.rows_when_selected())
            @table.clear_selection()
          }
        >
          "{verb_for(tray)} {@table.selected.size} selected"
        </button>
      }
    }
  </data_table.DataTable>
}

view Borrower(loan: ListedLoan) {
  <div class="two-lines">
    <span>{loan.translator}</span>
    <small><a href="/projects/{loan.project_id}">{loan.project_name}</a></small>
  </div>
}

view RowButtons(tray: Tray, loan: ListedLoan) {
  <div class="row-buttons">
    if tray is :out { <LostButton loan={loan}/> } else { <CancelButton loan={loan}/> }
    if tray != :booked {
      <button
        class="small"
        aria-label="{verb_for(tray)} {loan.title}"
        on.click={await record(tray, [loan])}
      >
        {verb_for(tray)}
      </button>
    }
  </div>
}

fn verb_for(tray: Tray) -> Str {
  if tray is :out { "Take back" } else { "Hand over" }
}

fn record(tray: Tray, loans: List<ListedLoan>) {
  volumes = loans.size.with_noun("volume", "volumes")
  if tray is :out {
    next = await Server.desk.take_back(loans.map(it => it.id))
    toasts.show("Took back {volumes}.", kind: :success)
    if not next.is_empty() {
      bookings = next.map(it => "“{it.title}” for {it.translator}, {describe_days(it.days)}")
      toasts.show("The line has just booked {bookings.join("; and ")}.", duration: 0s)
    }
  } else {
    await Server.desk.hand_over(loans.map(it => Handover {
      loan_id: it.id,
      copy_index: it.copy_index,
    }))

    toasts.show("Handed over {volumes}.", kind: :success)
  }
}
