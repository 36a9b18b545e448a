// The station's loads, in a table.
import fields
import icons { Icon }
import extra/data_table { DataTable }
import ../../share/load { Symbol }
import ../../share/units { power }
import ../../src/account
import ../../src/loads { ListedLoad }
import ../../src/switch_off
import ./generator_card { GeneratorCard }
import ./layout { Shell }
import ./load_forms { EditLoadDialog, NewLoadDialog }
import ./load_icon { LoadIcon }
import ../../src/generator
import ../../src/example
import ../../src/picking

view LoadsScreen() at "/loads" in Shell {
  live all_loads = await Server.loads.list()
  live budget = await Server.generator.budget()
  live is_technician = await Server.account.is_technician()
  live is_locked = await Server.picking.is_under_way()
  live in_force = await Server.switch_off.in_force()
  live may_edit = @is_technician and not @is_locked
  var is_adding = false
  var editing_id: Text? = none

  <title>"Loads"</title>
  <header>
    <hgroup>
      <h1>"Loads"</h1>
      <p>"Everything that draws power on the station."</p>
    </hgroup>
    if @may_edit {
      <button class="primary" on.click={@is_adding = true}>
        <Icon name={icons.plus}/>"Add a load"
      </button>
    }
    if @is_locked {
      <span class="badge"><Icon name={icons.lock}/>"Locked while the crew are picking"</span>
    }
  </header>
  if @in_force is some(list) and not list.dangers.is_empty() {
    <p class="alert danger">
      <span>
        "With these figures, the agreed list is no longer safe. "
        <a href="/switch-off">"See why"</a>
      </span>
    </p>
  }
  if @in_force is some(list) and not list.changes.is_empty() {
    <p class="alert warning">
      <span>
        <span>"A printed switch-off list may be out of date."</span>
        " " <a href="/switch-off">"See what has changed"</a>
      </span>
    </p>
  }
  <GeneratorCard budget={@budget} may_edit={@may_edit}/>
  <LoadTable all_loads={@all_loads} may_edit={@may_edit} on.open={@editing_id = value}/>
  if @may_edit and @all_loads.is_empty() {
    <p class="row">
      <button on.click={await Server.example.load_station()}>"Start from an example"</button>
      <span class="muted">
        "It lists a small station's loads, with made-up figures for you to correct."
      </span>
    </p>
  }
  if @is_adding {
    <NewLoadDialog all_loads={@all_loads} on.close={@is_adding = false}/>
  }
  if @all_loads.first_where(listed => listed.id == @editing_id) is some(listed) {
    <EditLoadDialog listed={listed} all_loads={@all_loads} on.close={@editing_id = none}/>
  }
}

data LoadRow {
  id: Text,
  name: Text,
  symbol: Symbol,
  kind: Text,
  place: Text,
  breaker: Text,
  needs: Text,
  watts: Int,
}

LoadRow is fields.Fields

fn LoadRow.new(listed: ListedLoad, all_loads: [ListedLoad]) -> LoadRow {
  needed = all_loads.filter(other => listed.load.needs.has(other.id))
  LoadRow {
    id: listed.id,
    name: listed.load.name,
    symbol: listed.load.symbol,
    kind: listed.load.kind.label,
    place: listed.load.place,
    breaker: listed.load.breaker,
    needs: needed.map(other => Text(other.load.name)).join(", "),
    watts: listed.load.watts,
  }
}

view LoadTable(all_loads: List<ListedLoad>, may_edit: Bool, on.open: Text) {
  live rows = all_loads.map(listed => LoadRow(listed, all_loads))
  live columns = [
    data_table.column("name", "Load"),
    data_table.column("kind", "Kind", filter: true),
    data_table.column("place", "Place", filter: true),
    data_table.column("breaker", "Breaker"),
    data_table.column("needs", "Needs"),
    data_table.column("watts", "Power", numeric: true),
    data_table.actions_column("Edit"),
  ]
  live table = data_table.table(
    @rows,
    row => row.id,
    @columns.filter(column => may_edit or not column.is_actions),
    default_sort: "name",
  )

  <DataTable table={@table} label="Loads" empty="No loads have been listed yet.">
    view cell(row, field) {
      match field {
        "name" => <span class="load-name"><LoadIcon symbol={row.symbol}/>{row.name}</span>
        "kind" => <span class="badge" data-kind={row.kind}>{row.kind}</span>
        "watts" => "{power(row.watts)}"
        "actions" => if may_edit {
          <button class="ghost icon small" aria-label="Edit {row.name}" on.click={on.open(row.id)}>
            <Icon name={icons.pencil}/>
          </button>
        }
        else => "{@table.cell_text(row, field)}"
      }
    }
  </DataTable>
}
