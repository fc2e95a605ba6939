// The whole studio's queue.
import fields
import extra/data_table { DataTable }
import widgets/relative_time { RelativeTime }
import ../../share/measures { Kind }
import ../../src/pots { SeenPot }
import ../../src/shelf_list { ListedPot, SeenAside }
import ./firing_words { temperatures }
import ./layout { Name, Studio }
import ./pot_picture { PotPicture }
import ./pot_status { StatusBadge, explanation, summary }
import ./set_aside { PutBackButton, SetAsideButton, SetAsideDialogs }

// The table filters by `kind` and `status`. It searches its data and not its cells, so `words` has
// the rest of what they say.
data Row { pot: ListedPot, kind: Text, status: Text, words: Text }

Row is fields.Fields

fn row_of(pot: ListedPot) -> Row {
  measures = "{temperatures(pot.details)} {pot.details.height} cm {pot.details.area} cm²"
  why = explanation(pot.place) else ""
  Row {
    pot,
    kind: pot.details.kind.label,
    status: summary(pot.place),
    words: "#{pot.ticket} {measures} {why}",
  }
}

view ShelfScreen() at "/shelf" in Studio {
  live listed = await Server.shelf_list.everything()
  live rows = @listed.map(row_of)
  live columns = [
    data_table.column("pot.details.name", "Pot", cell_class: "wrap", also_shows: ["words"]),
    data_table.column("pot.maker", "Maker", filter: true, cell_class: "wrap"),
    data_table.column("kind", "Kind", filter: true),
    data_table.column("pot.details.temperature", "Temperature", filter: true),
    data_table.column("pot.details.height", "Height", cell_class: "wide-only"),
    data_table.column("pot.details.area", "Area", cell_class: "wide-only"),
    data_table.column("pot.listed_at", "Listed"),
    data_table.column("status", "Turn", sortable: false, filter: true, cell_class: "wrap"),
    data_table.actions_column("Actions", width: 104),
  ]
  live table =
    data_table.table(@rows, row => "{row.pot.ticket}", @columns, default_sort: "pot.listed_at")
  var setting_aside: Int? = none

  <title>"Shelf list"</title>
  <header>
    <hgroup>
      <h1>"Shelf list"</h1><p>"Everyone's pots that are still to be fired, oldest first."</p>
    </hgroup>
  </header>
  <Totals waiting={@listed.filter(pot => pot.place is not :set_aside(_))}/>
  <DataTable table={@table} label="Shelf list" empty="The shelves are empty.">
    view cell(row, field) {
      <PotCell pot={row.pot} field={field} setting_aside={edit @setting_aside}/>
    }
  </DataTable>
  <SetAsideDialogs
    pots={@listed
      .filter(pot => pot.may_set_aside)
      .map(pot => SeenPot { ticket: pot.ticket, details: pot.details })}
    asking_about={edit @setting_aside}
  />
}

view Totals(waiting: List<ListedPot>) {
  <dl class="stats">
    for kind in Kind.all {
      count = waiting.count(pot => pot.details.kind == kind)
      if count > 0 {
        <div><dt>{kind.label}</dt><dd>{count.with_noun("pot", "pots")}</dd></div>
      }
    }
  </dl>
}

view PotCell(pot: ListedPot, field: Str, edit setting_aside: Int?) {
  match field {
    "pot.details.name" => <span class="pot-name">
      <PotPicture shape={pot.details.shape} color={pot.details.color}/>
      <span>"#{pot.ticket} "<Name name={pot.details.name}/></span>
    </span>
    "pot.maker" => <Name name={pot.maker}/>
    "kind" => "{pot.details.kind.label}"
    "pot.details.temperature" => "{temperatures(pot.details)}"
    "pot.details.height" => "{pot.details.height} cm"
    "pot.details.area" => "{pot.details.area} cm²"
    "pot.listed_at" => <RelativeTime at={pot.listed_at} is_past={true}/>
    "status" => <TurnCell pot={pot}/>
    else => <PotActions pot={pot} setting_aside={edit @setting_aside}/>
  }
}

view TurnCell(pot: ListedPot) {
  <StatusBadge place={pot.place}/>
  if explanation(pot.place) is some(why) { <small class="why muted">{why}</small> }
}

view PotActions(pot: ListedPot, edit setting_aside: Int?) {
  if pot.may_set_aside {
    <SetAsideButton
      ticket={pot.ticket}
      name={pot.details.name}
      on.ask={@setting_aside = pot.ticket}
    />
  }
  if pot.may_put_back and pot.place is :set_aside(reason) {
    <PutBackButton pot={SeenAside { ticket: pot.ticket, reason }} name={pot.details.name}/>
  }
}
