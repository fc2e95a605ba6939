// The kiln's log, and each firing in it.
import locale
import extra/data_table { DataTable }
import ../../src/firings { FiringRow }
import ./layout { Studio }
import ./plan_view { PlanView }

view FiringsScreen() at "/firings" in Studio {
  live rows = await Server.firings.list()
  live columns = [
    data_table.column("number", "Firing"),
    data_table.column("confirmed_at", "Loaded"),
    data_table.column("temperature", "Temperature", filter: true),
    data_table.column("pot_count", "Pots"),
    data_table.column("own_count", "Yours"),
    data_table.column("note", "How it went", sortable: false, cell_class: "wrap"),
  ]
  live table = data_table.table(@rows, row => "{row.number}", @columns, default_sort: "-number")

  <title>"Firings"</title>
  <header><hgroup><h1>"Firings"</h1><p>"Every load that has gone in the kiln."</p></hgroup></header>
  <DataTable table={@table} label="Firings" empty="Nothing has been fired yet.">
    view cell(row, field) { <FiringCell row={row} field={field}/> }
  </DataTable>
}

view FiringCell(row: FiringRow, field: Str) {
  match field {
    "number" => <a class="row-link" href="/firings/{row.number}">"Firing {row.number}"</a>
    "confirmed_at" => "{locale.moment_date(row.confirmed_at)}"
    "temperature" => "{row.temperature} °C"
    "pot_count" => "{row.pot_count}"
    "own_count" => "{row.own_count}"
    else => if row.is_in_kiln {
      <span class="badge warning">"In the kiln"</span>
    } else {
      {row.note}
    }
  }
}

view FiringScreen(number: Int) at "/firings/{number}" in Studio {
  live firing = await Server.firings.one(number)

  <title>"Firing {number}"</title>
  <header>
    <hgroup>
      <h1>"Firing {number}"</h1>
      <p>
        "Loaded {locale.moment_date(@firing.confirmed_at)}, and "
        if @firing.unloaded_at is some(at) {
          "unloaded {locale.moment_date(at)}"
        } else {
          "still in the kiln"
        }
      </p>
    </hgroup>
  </header>
  if not @firing.note.is_blank() { <p class="alert">{@firing.note}</p> }
  <PlanView plan={@firing.plan} is_hot={@firing.unloaded_at is none}/>
}
