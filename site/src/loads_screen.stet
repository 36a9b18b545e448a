// The station's loads, in a table.
import fields
import extra/data_table { DataTable }
import ../../share/load { Symbol }
import ../../share/units { power }
import ../../src/loads { ListedLoad }
import ./layout { Shell }
import ./load_icon { LoadIcon }

view LoadsScreen() at "/" in Shell {
  live all_loads = await Server.loads.list()

  <title>"Loads"</title>
  <header>
    <hgroup>
      <h1>"Loads"</h1>
      <p>"Everything that draws power on the station."</p>
    </hgroup>
  </header>
  <LoadTable all_loads={@all_loads}/>
}

data LoadRow {
  id: Text,
  name: Text,
  symbol: Symbol,
  kind: Text,
  place: Text,
  breaker: Text,
  needs: Text,
  watts: Int,
}

LoadRow is fields.Fields

fn LoadRow.new(listed: ListedLoad, all_loads: [ListedLoad]) -> LoadRow {
  needed = all_loads.filter(other => listed.load.needs.has(other.id))
  LoadRow {
    id: listed.id,
    name: listed.load.name,
    symbol: listed.load.symbol,
    kind: listed.load.kind.label,
    place: listed.load.place,
    breaker: listed.load.breaker,
    needs: needed.map(other => Text(other.load.name)).join(", "),
    watts: listed.load.watts,
  }
}

view LoadTable(all_loads: List<ListedLoad>) {
  live rows = all_loads.map(listed => LoadRow(listed, all_loads))
  live columns = [
    data_table.column("name", "Load"),
    data_table.column("kind", "Kind", filter: true),
    data_table.column("place", "Place", filter: true),
    data_table.column("breaker", "Breaker"),
    data_table.column("needs", "Needs"),
    data_table.column("watts", "Power", numeric: true),
  ]
  live table = data_table.table(@rows, row => row.id, @columns, default_sort: "name")

  <DataTable table={@table} label="Loads" empty="No loads have been listed yet.">
    view cell(row, field) {
      match field {
        "name" => <span class="load-name"><LoadIcon symbol={row.symbol}/>{row.name}</span>
        "kind" => <span class="badge" data-kind={row.kind}>{row.kind}</span>
        "watts" => "{power(row.watts)}"
        else => "{@table.cell_text(row, field)}"
      }
    }
  </DataTable>
}
