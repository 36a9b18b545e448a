// A typical small station, which a technician can load and then edit.
import calls
import server/backend { Staff, Tx }
import ../share/load { Breaker, Kind, Load, Name, Place, Symbol, Watts }
import ./state { State }

const capacity = 36_000

table Example | title: Name         | watts: Watts | kind: Kind | place: Place | symbol: Symbol {
  heating     | "Heating"           | 9_000        | :essential | "Plant room" | :heat
  fuel_pump   | "Fuel pump"         | 750          | :support   | "Plant room" | :plug
  melter      | "Snow melter"       | 6_000        | :essential | "Plant room" | :water
  water_pump  | "Water pump"        | 1_100        | :support   | "Plant room" | :water
  boiler      | "Hot water tank"    | 3_000        | :support   | "Plant room" | :heat
  lights      | "Lights and alarms" | 1_800        | :essential | "Main block" | :light
  radio       | "Radio room"        | 900          | :essential | "Main block" | :radio
  surgery     | "Surgery"           | 1_500        | :essential | "Main block" | :medical
  dish        | "Satellite dish"    | 650          | :support   | "Main block" | :radio
  wifi        | "Wi-Fi"             | 150          | :comfort   | "Main block" | :internet
  calls_home  | "Video calls home"  | 100          | :comfort   | "Main block" | :film
  showers     | "Hot showers"       | 400          | :comfort   | "Main block" | :bathing
  laundry     | "Laundry"           | 2_200        | :comfort   | "Main block" | :laundry
  stove       | "Stove"             | 4_500        | :essential | "Galley"     | :cooking
  coffee      | "Coffee machine"    | 1_400        | :comfort   | "Galley"     | :coffee
  oven        | "Bread oven"        | 2_800        | :comfort   | "Galley"     | :cooking
  cinema      | "Film projector"    | 450          | :comfort   | "Galley"     | :film
  fans        | "Annex ventilation" | 600          | :support   | "Annex"      | :air
  greenhouse  | "Greenhouse"        | 2_400        | :comfort   | "Annex"      | :plants
  gym         | "Gym"               | 1_300        | :comfort   | "Annex"      | :exercise
  sauna       | "Sauna"             | 6_000        | :comfort   | "Annex"      | :heat
  band        | "Music room"        | 500          | :comfort   | "Annex"      | :music
}

fn Example.needs(self) -> List<Example> {
  match self {
    :heating => [:fuel_pump]
    :boiler | :coffee => [:water_pump]
    :showers | :laundry => [:boiler]
    :wifi => [:dish]
    :calls_home => [:wifi]
    :greenhouse => [:water_pump, :fans]
    :gym | :sauna => [:fans]
    else => []
  }
}

// Breakers are numbered within each place, as in "G2" for the galley's second.
fn Example.breaker(self) -> Breaker {
  number = Example.all[..=Int(self)].count(other => other.place == @place)
  "{@place.first_bytes(1)}{number}"
}

export mutation load_station(_: Staff, edit db: State, edit tx: Tx) {
  db.check_not_picking()
  if db.loads.size() > 0 {
    fail calls.invalid("The example can only be loaded while there are no loads.")
  }

  ids = Example.all.map(_ => tx.new_id())
  for done, example in Example.all {
    invariant db.loads.size() <= done
    invariant db.loads.has_same_origin((old db).loads)  // so that the edition sees these edits
    invariant every earlier in 0..done { db.loads.row(ids[earlier]) is not none }
    invariant every id: Text {
      if db.loads.row(id) is some(load) {
        every need in load.needs { ids.has(need) }
      }
    }

    db.loads.insert(ids[done], Load {
      name: example.title,
      watts: example.watts,
      place: example.place,
      kind: example.kind,
      breaker: example.breaker(),
      symbol: example.symbol,
      needs: example.needs().map(need => copy ids[Int(need)]),
    })
  }

  if db.capacity is none { db.capacity = capacity }
}
