// The parts list, which quotes are made from.
import fields
import icons { Icon }
import locale
import extra/data_table { DataTable }
import ../../share/money { Money }
import ../../src/account
import ../../src/parts { ListedPart }
import ./layout { Shell }
import ./part_dialogs { EditPartDialog, NewPartDialog }

data PartRow { id: Text, name: Text, kind: Text, price: Money, days: Int }

PartRow is fields.Fields

fn row_for(listed: ListedPart) -> PartRow {
  part = listed.part
  PartRow {
    id: listed.id,
    name: part.name,
    kind: part.kind.label,
    price: part.price,
    days: part.warranty_days,
  }
}

view PartsScreen() at "/parts" in Shell {
  live me = await Server.account.me()
  live listed = await Server.parts.list()
  var is_adding = false
  var edited_id: Text? = none

  <title>"Parts"</title>
  <header>
    <hgroup><h1>"Parts"</h1><p>"Each of these is followed separately once it's fitted."</p></hgroup>
    <button class="primary" on.click={@is_adding = true}>
      <Icon name={icons.plus}/>"New part"
    </button>
  </header>
  if @listed.is_empty() {
    <div class="empty">
      <p>
        "No parts are listed yet. You can start from some common ones, and set your own prices."
      </p>
      <button on.click={await Server.parts.add_common()}>"Add common parts"</button>
    </div>
  } else {
    <PartsTable
      rows={@listed.map(row_for)}
      currency={@me.currency.code}
      on.choose={@edited_id = value}
    />
  }

  if @is_adding {
    <NewPartDialog on.add={@is_adding = false} on.close={@is_adding = false}/>
  }
  if @listed.first_where(it => it.id == @edited_id) is some(edited) {
    <EditPartDialog listed={edited} on.close={@edited_id = none}/>
  }
}

view PartsTable(rows: List<PartRow>, currency: Str, on.choose: Text) {
  live columns = [
    data_table.column("name", "Part"),
    data_table.column("kind", "Appliance", filter: true),
    data_table.column("price", "Price"),
    data_table.column("days", "Own warranty"),
    data_table.actions_column("Edit", width: 80),
  ]
  live table = data_table.table(rows, row => row.id, @columns, default_sort: "kind,name")

  <DataTable table={@table} label="Parts">
    view cell(row, field) {
      match field {
        "price" => "{locale.money(row.price, currency)}"
        "days" => "{row.days.with_noun("day", "days")}"
        "actions" => <button
          class="ghost small"
          aria-label="Edit {row.name} ({row.kind})"
          on.click={on.choose(row.id)}
        >
          "Edit"
        </button>
        else => "{@table.cell_text(row, field)}"
      }
    }
  </DataTable>
}
