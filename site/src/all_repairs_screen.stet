// Every repair, open or not.
import locale
import extra/data_table { DataTable, FilterOption }
import ../../share/money { Currency, Money }
import ../../share/stage { Stage }
import ../../src/search
import ./layout { Shell }
import ./repair_list { StageBadge }
import ./table_queries { table_query }
import ./wording

fn amount_if_any(amount: Money?, currency: Currency) -> Text {
  wording.amount(amount else return "–", currency)
}

view AllRepairs(
  edit words: Text = "",
  edit filter: Text = "",
  edit sort: Text = "",
  edit page: Int = 1,
  edit page_size: Int = 25,
) at "/repairs" in Shell {
  live found = await Server.search.repairs(table_query(@words, @filter, @sort, @page, @page_size))
  live query = table_query(@words, @filter, @sort, @page, @page_size)

  live stages = Stage.all.map(stage => FilterOption { value: stage.name, label: stage.label })
  live columns = [
    data_table.column("model", "Repair", cell_class: "wrap"),
    data_table.column("owner", "Owner"),
    data_table.column("reported_on", "Reported"),
    data_table.column("stage", "Stage", options: @stages),
    data_table.column("covered", "Covered"),
    data_table.column("to_pay", "Payable"),
  ]
  live table = data_table.table(
    @found.rows,
    row => row.id,
    @columns,
    @query,
    default_sort: "-reported_on",
    server_total: @found.total,
    is_loading: @found.query != @query,
    on.query: (@words, @filter, @sort, @page, @page_size) = value.parts(),
  )

  <title>"Repairs"</title>
  <header>
    <hgroup><h1>"Repairs"</h1><p>"Search by owner, model, serial number or fault."</p></hgroup>
  </header>
  <DataTable table={@table} label="Repairs" empty="No faults have been reported yet.">
    view cell(row, field) {
      match field {
        "model" => <div class="two-lines">
          <a class="row-link" href="/repairs/{row.id}">{row.model}</a>
          <small class="excerpt">{row.fault}</small>
        </div>
        "reported_on" => "{locale.date(row.reported_on)}"
        "stage" => <StageBadge stage={row.stage}/>
        "covered" => "{amount_if_any(row.covered, row.currency)}"
        "to_pay" => "{amount_if_any(row.to_pay, row.currency)}"
        else => "{@table.cell_text(row, field)}"
      }
    }
  </DataTable>
}
