// The managers' table of every request.
import fields
import locale
import time
import extra/data_table { DataTable }
import ../../share/status { Status, status_label }
import ../../src/desk { Entry }
import ./layout { Shell }
import ./standing_views { StatusBadge }

data Row {
  id: Text,
  title: Text,
  asked_titles: Text,
  askers: Text,
  status: Status,
  company_count: Int,
  target: Int?,
  date: time.Date?,
}

Row is fields.Fields

fn row_for(entry: Entry) -> Row {
  Row {
    id: entry.id,
    title: entry.title,
    asked_titles: entry.asked_titles.join(" "),
    askers: entry.companies.join(", "),
    status: entry.standing.status,
    company_count: entry.standing.company_count,
    target: entry.standing.wait?.condition.companies,
    date: entry.standing.wait?.condition.date,
  }
}

view AllRequestsScreen() at "/all-requests" in Shell {
  live entries = await Server.desk.list()
  live statuses = Status.all
    .filter(status => status is not :joined)
    .map(status => data_table.FilterOption { value: status.name, label: status_label(status) })
  live columns = [
    data_table.column("title", "Request", cell_class: "wrap", also_shows: [
      "asked_titles", "askers",
    ]),
    data_table.column("status", "Status", options: @statuses),
    data_table.column("company_count", "Companies"),
    data_table.column("target", "Needed"),
    data_table.column("date", "Returns by"),
  ]
  live table =
    data_table.table(@entries.map(row_for), row => row.id, @columns, default_sort: "-company_count")

  <title>"All requests"</title>
  <hgroup>
    <h1>"All requests"</h1>
    <p>
      "Search by title, by a title that it was asked under, or by company. A duplicate is counted with the request that it's joined to."
    </p>
  </hgroup>
  <DataTable table={@table} label="Requests" empty="No customer has asked for anything yet.">
    view cell(row, field) {
      match field {
        "title" => {
          <div class="entry two-lines">
            <a href="/desk/{row.id}">{row.title}</a><small class="muted">{row.askers}</small>
          </div>
        }
        "status" => <StatusBadge status={row.status}/>
        "date" => {
          if row.date is some(date) { {locale.date(date)} }
        }
        else => "{@table.cell_text(row, field)}"
      }
    }
  </DataTable>
}
