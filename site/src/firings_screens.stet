// The kiln's log, and each firing in it.
import fields
import locale
import extra/data_table { DataTable }
import ../../src/firings { FiringRow }
import ./layout { Studio }
import ./plan_view { PlanView }

// The table searches its data and not its cells, so `words` has the rest of what they say.
data Row { firing: FiringRow, kind: Text, words: Text }

Row is fields.Fields

fn row_of(firing: FiringRow) -> Row {
  status = if firing.is_in_kiln { "In the kiln" } else { "" }
  Row {
    firing,
    kind: firing.kind.label,
    words: "Firing {firing.number} {firing.temperature} °C {status}",
  }
}

view FiringsScreen() at "/firings" in Studio {
  live listed = await Server.firings.list()
  live rows = @listed.map(row_of)
  live columns = [
    data_table.column("firing.number", "Firing", also_shows: ["words"]),
    data_table.column("firing.confirmed_at", "Loaded"),
    data_table.column("kind", "Kind", filter: true),
    data_table.column("firing.temperature", "Temperature", filter: true),
    data_table.column("firing.pot_count", "Pots"),
    data_table.column("firing.own_count", "Yours"),
    data_table.column("firing.note", "How it went", sortable: false, cell_class: "wrap"),
  ]
  live table =
    data_table.table(@rows, row => "{row.firing.number}", @columns, default_sort: "-firing.number")

  <title>"Firings"</title>
  <header><hgroup><h1>"Firings"</h1><p>"Every load that has gone in the kiln."</p></hgroup></header>
  <DataTable table={@table} label="Firings" empty="Nothing has been fired yet.">
    view cell(row, field) { <FiringCell row={row.firing} field={field}/> }
  </DataTable>
}

view FiringCell(row: FiringRow, field: Str) {
  match field {
    "firing.number" => <a class="row-link" href="/firings/{row.number}">"Firing {row.number}"</a>
    "firing.confirmed_at" => "{locale.moment_date(row.confirmed_at)}"
    "kind" => "{row.kind.label}"
    "firing.temperature" => "{row.temperature} °C"
    "firing.pot_count" => "{row.pot_count}"
    "firing.own_count" => "{row.own_count}"
    else => if row.is_in_kiln {
      <span class="badge warning">"In the kiln"</span>
    } else {
      {row.note}
    }
  }
}

view FiringScreen(number: Int) at "/firings/{number}" in Studio {
  live firing = await Server.firings.one(number)

  <title>"Firing {number}"</title>
  <header>
    <hgroup>
      <h1>"Firing {number}"</h1>
      <p>
        "Loaded {locale.moment_date(@firing.confirmed_at)}, and "
        if @firing.unloaded_at is some(at) {
          "unloaded {locale.moment_date(at)}"
        } else {
          "still in the kiln"
        }
      </p>
    </hgroup>
  </header>
  if not @firing.note.is_blank() { <p class="alert">{@firing.note}</p> }
  <PlanView plan={@firing.plan} is_hot={@firing.unloaded_at is none}/>
}
