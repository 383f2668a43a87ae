// The loans of one project.
import time { Date }
import extra/data_table
import ../../share/loan_status { phase_of }
import ../../src/loans { ListedLoan, LoanList }
import ./loan_cells { CancelButton, LoanStatus, LoanVolume, RenewButton }
import ./wording { describe_days }

pub view ProjectLoans(list: LoanList) {
  live current = list.loans
    .filter(it => phase_of(it.statuses) is not :over)
    .sorted_by(it => (it.days.first, it.volume_number))
  live past = list.loans.filter(it => phase_of(it.statuses) is :over).reversed()

  <section class="ruled" id="loans">
    <header><h2>"Out and booked"</h2></header>
    <LoanTable loans={@current} today={list.today} label="Out and booked"/>
    if not @past.is_empty() {
      <details>
        <summary>{@past.size.with_noun("earlier booking", "earlier bookings")}</summary>
        <LoanTable loans={@past} today={list.today} label="Earlier bookings"/>
      </details>
    }
  </section>
}

view LoanTable(loans: List<ListedLoan>, today: Date, label: Str) {
  live columns = [
    data_table.column("title", "Volume", cell_class: "wrap"),
    data_table.column("days.first", "Days", width: 230),
    data_table.column("statuses", "Status", width: 290),
    data_table.actions_column("Actions", width: 170),
  ]
  live table = data_table.table(loans, it => it.id, @columns)

  <data_table.Table
    table={@table}
    label={label}
    empty="Nothing is out or booked for this project. Open a volume below to book it."
  >
    view cell(loan, field) {
      match field {
        "title" => <LoanVolume loan={loan}/>
        "days.first" => "{describe_days(loan.days)}"
        "statuses" => <LoanStatus loan={loan} today={today}/>
        else => if phase_of(loan.statuses) is :booked {
          <CancelButton loan={loan}/>
        } else {
          <RenewButton loan={loan}/>
        }
      }
    }
  </data_table.Table>
  if @table.page_count > 1 { <data_table.Footer table={@table}/> }
}
