// A comfort with all that it would bring, and what picking one would mean for the others.
import ./load { Symbol }

pub data Item { key id: Text, name: Text, symbol: Symbol, watts: Int }

// A comfort, and the loads that it `brings` with it because nothing else has kept them on. `watts`
// is for all of those together.
pub data Bundle { comfort: Item, brings: List<Item>, watts: Int }

pub fn Bundle.items(self) -> List<Item> { [@comfort] + @brings }

// Whether there would be room for this once `picked` had paid for the loads that they share.
pub fn Bundle.fits_after(self, picked: Bundle, spare_watts: Int) -> Bool {
  price_of(@items_beyond(picked)) <= spare_watts - picked.watts
}

pub fn Bundle.items_beyond(self, picked: Bundle) -> List<Item> {
  claim every item in result { @items().has(item) }
  claim every id: Text {
    has_item(result, id) == (has_item(@items(), id) and not has_item(picked.items(), id))
  }

  claim if @items().all_distinct(item => item.id) { result.all_distinct(item => item.id) }

  paid_for = Set.of(picked.items().map(item => item.id))
  @items().filter(item => not paid_for.has(item.id))
}

pub fn price_of(items: [Item]) -> Int { items.sum(item => item.watts) }

pub spec fn has_item(items: [Item], id: Text) -> Bool {
  any item in items { item.id == id }
}
