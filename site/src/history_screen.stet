// The closed requests.
import locale
import extra/data_table { DataTable, Query }
import ../../src/history { Totals }
import ./layout { Shell }
import ./words

view HistoryScreen(
  edit search: Text = "",
  edit filter: Text = "",
  edit sort: Text = "",
  edit page: Int = 1,
  edit page_size: Int = 25,
) at "/history" in Shell {
  live query = Query {
    search: @search,
    filter: @filter,
    sort: @sort,
    page: @page,
    page_size: @page_size,
  }

  live found = await Server.history.list(Query {
    search: @search,
    filter: @filter,
    sort: @sort,
    page: @page,
    page_size: @page_size,
  })

  live columns = [
    data_table.column("vehicle", "Vehicle", sortable: false),
    data_table.column("number", "No.", numeric: true),
    data_table.column("place", "Road", sortable: false),
    data_table.column("outcome", "Outcome", sortable: false),
    data_table.column("by", "By", sortable: false),
    data_table.column("closed_at", "Closed"),
    data_table.column("minutes", "Minutes", numeric: true),
    data_table.column("failed_searches", "Failed searches", numeric: true),
  ]
  live table = data_table.table(
    @found.page.rows,
    row => "{row.number}",
    @columns,
    @query,
    default_sort: "-closed_at",
    server_total: @found.page.total,
    is_loading: @found.page.query != @query,
    on.query: (@search, @filter, @sort, @page, @page_size) = value.parts(),
  )

  <title>"History"</title>
  <header>
    <hgroup>
      <h1>"History"</h1>
      <p>"Search for a highway or a patrol, and the figures follow."</p>
    </hgroup>
  </header>
  <Figures totals={@found.totals}/>
  <DataTable table={@table} label="Closed requests" empty="No request has been closed yet.">
    view cell(row, field) {
      match field {
        "vehicle" => <a class="row-link" href="/requests/{row.number}">{row.vehicle}</a>
        "outcome" => <span class="badge" class.success={row.outcome is not :canceled}>
          {words.outcome_title(row.outcome)}
        </span>
        "closed_at" => "{locale.date_time(row.closed_at)}"
        else => "{@table.cell_text(row, field)}"
      }
    }
  </DataTable>
}

view Figures(totals: Totals) {
  <dl class="stats">
    <div><dt>"Members helped"</dt><dd>{totals.helped}</dd></div>
    <div>
      <dt>"Median time to finish"</dt>
      <dd>
        if totals.typical_minutes is some(minutes) { "{minutes} min" } else { "–" }
      </dd>
    </div>
    <div><dt>"Failed searches"</dt><dd>{totals.failed_searches}</dd></div>
    <div><dt>"Canceled"</dt><dd>{totals.canceled}</dd></div>
  </dl>
}
