// Every appliance that the dealer has sold.
import icons { Icon }
import locale
import time { Date }
import extra/data_table { DataTable }
import ../../src/account
import ../../src/search
import ./layout { Shell }
import ./table_queries { table_query }

view AllAppliances(
  edit words: Text = "",
  edit filter: Text = "",
  edit sort: Text = "",
  edit page: Int = 1,
  edit page_size: Int = 25,
) at "/appliances" in Shell {
  live me = await Server.account.me()
  live found =
    await Server.search.appliances(table_query(@words, @filter, @sort, @page, @page_size))
  live query = table_query(@words, @filter, @sort, @page, @page_size)

  live columns = [
    data_table.column("model", "Appliance"),
    data_table.column("owner", "Owner"),
    data_table.column("sold_on", "Sold on"),
    data_table.column("parts_until", "Parts", sortable: false),
    data_table.column("labor_until", "Labor", sortable: false),
    data_table.column("covered_replacements", "Replaced parts covered", sortable: false),
  ]
  live table = data_table.table(
    @found.rows,
    row => row.id,
    @columns,
    @query,
    default_sort: "-sold_on",
    server_total: @found.total,
    is_loading: @found.query != @query,
    on.query: (@words, @filter, @sort, @page, @page_size) = value.parts(),
  )

  <title>"Appliances"</title>
  <header>
    <hgroup><h1>"Appliances"</h1><p>"Search by owner, email, model or serial number."</p></hgroup>
    if @me.duties.has(:sell) {
      <a class="button primary" href="/appliances/new"><Icon name={icons.plus}/>"Record a sale"</a>
    }
  </header>
  <DataTable table={@table} label="Appliances" empty="No sales have been recorded yet.">
    view cell(row, field) {
      match field {
        "model" => <div class="two-lines">
          <a class="row-link" href="/appliances/{row.id}">{row.model}</a><small>{row.serial}</small>
        </div>
        "owner" => <div class="two-lines">{row.owner}<small>{row.email}</small></div>
        "sold_on" => "{locale.date(row.sold_on)}"
        "parts_until" => <Until last_day={row.parts_until}/>
        "labor_until" => <Until last_day={row.labor_until}/>
        else => "{@table.cell_text(row, field)}"
      }
    }
  </DataTable>
}

view Until(last_day: Date?) {
  <span class="status" class.success={last_day is not none}>
    if last_day is some(day) { "Through {locale.date(day)}" } else { "Not covered" }
  </span>
}
