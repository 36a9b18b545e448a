// A comfort with all that it would bring, and what picking one would mean for the others.
import ./load { Symbol }

pub data Item { key id: Text, name: Text, symbol: Symbol, watts: Int }

// A comfort, and the loads that it `brings` with it because nothing else has kept them on. `watts`
// is for all of those together.
pub data Bundle { comfort: Item, brings: List<Item>, watts: Int }

pub fn Bundle.items(self) -> List<Item> { [@comfort] + @brings }

// Whether there would be room for this once `picked` had paid for the loads that they share.
pub fn Bundle.fits_after(self, picked: Bundle, spare_watts: Int) -> Bool {
  paid_for = Set.of(picked.items().map(item => item.id))
  price = @items().filter(item => not paid_for.has(item.id)).sum(item => item.watts)
  price <= spare_watts - picked.watts
}
