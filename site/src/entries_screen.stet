// Every entry, in a table to search, filter and sort.
import icons { Icon }
import locale
import extra/data_table { DataTable, FilterOption, Query }
import ../../src/account
import ../../src/entries { Standing }
import ./entry_row { StandingBadge, standing_label }
import ./layout { Shell }

view EntriesScreen(
  edit search: Text = "",
  edit filter: Text = "",
  edit sort: Text = "",
  edit page: Int = 1,
  edit page_size: Int = 25,
) at "/entries" in Shell {
  live me = await Server.account.me()
  live summaries = await Server.entries.list()
  live query = Query {
    search: @search,
    filter: @filter,
    sort: @sort,
    page: @page,
    page_size: @page_size,
  }

  live table = data_table.table(
    @summaries,
    it => it.id,
    columns(),
    @query,
    default_sort: "from",
    on.query: (@search, @filter, @sort, @page, @page_size) = value.parts(),
  )

  <title>"Entries"</title>
  <header>
    <hgroup>
      <h1>"Entries"</h1>
      <p>"Each is one tested conversion. Only those that are confirmed go into chains."</p>
    </hgroup>
    if @me.is_tester {
      <a class="button primary" href="/new-entry"><Icon name={icons.plus}/>"Write an entry"</a>
    }
  </header>
  <DataTable table={@table} label="Entries" empty="Nobody has written an entry yet.">
    view buttons() {
      <a class="button" href="/entries.csv" rel="external" download="">
        <Icon name={icons.download}/>"Download all"
      </a>
    }
    view cell(summary, field) {
      match field {
        "from" => <a class="row-link" href="/entries/{summary.id}">{summary.from}</a>
        "standing" => <StandingBadge standing={summary.standing}/>
        "changed" => "{locale.date_time(summary.changed)}"
        else => "{@table.cell_text(summary, field)}"
      }
    }
  </DataTable>
}

fn columns() -> List<data_table.Column> {
  standings = Standing.all.map(it => FilterOption { value: it.name, label: standing_label(it) })
  [
    data_table.column("from", "From", filter: true, cell_class: "wrap"),
    data_table.column("program", "Program", filter: true, cell_class: "wrap"),
    data_table.column("to", "To", filter: true, cell_class: "wrap"),
    data_table.column("kept", "Kept"),
    data_table.column("lost", "Lost"),
    data_table.column("standing", "Status", options: standings),
    data_table.column("authors", "Written by", cell_class: "wrap"),
    data_table.column("changed", "Last change", hidden: true),
  ]
}
