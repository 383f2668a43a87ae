// Requests that are in line, on a project's screen and at the desk.
import extra/data_table
import widgets/dialog
import ../../share/policy { max_open_loans }
import ../../src/requests { ListedRequest, Reason }
import ./wording { describe_days }

pub view ProjectRequests(requests: List<ListedRequest>) {
  live columns = [
    data_table.column("titles", "Volumes", sortable: false, cell_class: "wrap"),
    data_table.column("first_days.first", "Days", sortable: false, width: 230),
    data_table.column("reasons", "Status", cell_class: "wrap", has_data: false),
    data_table.actions_column("Actions", width: 100),
  ]
  live table = data_table.table(requests, it => it.id, @columns)

  <section class="ruled" id="requests">
    <header><h2>"In line"</h2></header>
    <data_table.Table table={@table} label="In line">
      view cell(request, field) { <RequestCell request={request} field={field}/> }
    </data_table.Table>
  </section>
}

// No column sorts it, so it's always oldest first.
pub view WholeLine(requests: List<ListedRequest>, empty: Str) {
  live columns = [
    data_table.column("titles", "Volumes", sortable: false, cell_class: "wrap"),
    data_table.column(
      "translator",
      "Translator",
      sortable: false,
      filter: true,
      cell_class: "wrap",
      also_shows: ["project_name"],
    ),
    data_table.column("first_days.first", "Days", sortable: false, width: 230),
    data_table.column("reasons", "Status", cell_class: "wrap", has_data: false),
    data_table.actions_column("Actions", width: 100),
  ]
  live table = data_table.table(requests, it => it.id, @columns)

  <data_table.DataTable table={@table} label="In line" empty={empty}>
    view cell(request, field) { <RequestCell request={request} field={field}/> }
  </data_table.DataTable>
}

view RequestCell(request: ListedRequest, field: Text) {
  match field {
    "titles" => <div class="two-lines">
      for i, number in request.volume_numbers key number {
        <a href="/volumes/{number}"><cite>{request.titles[i]}</cite></a>
      }
      if request.is_set { <small>"As a set"</small> }
    </div>
    "translator" => <div class="two-lines">
      <span>{request.translator}</span>
      <small><a href="/projects/{request.project_id}">{request.project_name}</a></small>
    </div>
    "first_days.first" => <div class="two-lines asked-days">
      <span>{describe_length(request.day_count, request.is_set)}</span>
      <small>"starting {describe_days(request.first_days)}"</small>
    </div>
    "reasons" => <div class="two-lines reasons">
      for i, reason in request.reasons key i { <span>{describe(reason)}</span> }
      if request.reasons.is_empty() {
        <span>"Nothing is in its way, unless the account is disabled."</span>
      }
    </div>
    else => <CancelButton request={request}/>
  }
}

fn describe_length(day_count: Int, is_set: Bool) -> Text {
  if is_set {
    (day_count / 7).with_noun("week", "weeks")
  } else {
    day_count.with_noun("day", "days")
  }
}

fn describe(reason: Reason) -> Text {
  match reason.obstacle {
    :sealed(_) => "“{reason.title}” is sealed."
    :no_translation(_) => "“{reason.title}” no longer lists a translation for this project."
    :overdue(_) => "“{reason.title}” is overdue, and has to come back first."
    :already_has(_) => "“{reason.title}” is already in this borrower’s name for some of those days."
    :too_many => "It would pass the limit of {max_open_loans} volumes out or booked."
    :no_free_copy(_) => "Waiting for “{reason.title}” to be free."
  }
}

view CancelButton(request: ListedRequest) {
  live what = if request.is_set { "the set" } else { "“{request.titles[0]}”" }

  action cancel(id: Text) {
    skip if running

    is_sure = await dialog.confirm(
      "Cancel the request for {@what}?",
      detail: "Its place in line is lost.",
      accept: "Cancel the request",
      decline: "Keep it",
      is_destructive: true,
    )

    if is_sure { await Server.requests.cancel(id) }
  }

  <button
    class="ghost small"
    aria-label="Cancel the request for {@what}"
    on.click={cancel(request.id)}
  >
    "Cancel"
  </button>
}
