// An electrical load, as a technician describes it. A form shows the message after each `where`.
import json { Json }
import unicode
import ./typed

pub type Name = Text
  where not it.is_blank() and it.char_count() <= 60, "Enter a name of up to 60 characters."

pub type Place = Text
  where not it.is_blank() and it.char_count() <= 40, "Say where it is, in up to 40 characters."

pub type Breaker = Text where it.char_count() <= 20, "Keep the breaker's label to 20 characters."

// The largest station in Antarctica generates less than this limit.
pub type Watts = Int
  where 1 <= it <= 10_000_000, "Enter a whole number of watts, from 1 to 10,000,000."

pub table Kind | label: Str  | meaning: Str {
  essential    | "Essential" | "Always stays on."
  comfort      | "Comfort"   | "Stays on if someone picks it."
  support      | "Support"   | "Stays on only if another load needs it."
}

// The picture that helps people to find a load.
pub type Symbol =
  | plug
  | heat
  | cold
  | air
  | water
  | light
  | radio
  | medical
  | science
  | cooking
  | coffee
  | plants
  | exercise
  | bathing
  | laundry
  | film
  | music
  | games
  | internet
  | tools

// `needs` has the ids of the loads that have to run for this one to work.
pub data Load {
  name: Name,
  watts: Watts,
  place: Place,
  kind: Kind = :comfort,
  breaker: Breaker = "",
  symbol: Symbol = :plug,
  needs: List<Text> = [],
}

// The crew may see all of a saved load, and a technician may set all of it.
pub Load is Json

pub fn Load.shares_breaker_with(self, other: Load) -> Bool {
  not typed.shows_nothing(@breaker)
    and typed.is_same(@breaker, other.breaker)
    and typed.is_same(@place, other.place)
}

// Where a load is switched off.
pub data Spot { place: Place, breaker: Breaker }

pub fn Spot.in_words(self) -> Text {
  place = unicode.trim(@place)
  if typed.shows_nothing(@breaker) { place } else { "{place} {unicode.trim(@breaker)}" }
}

pub fn Load.spot(self) -> Spot { Spot { place: @place, breaker: @breaker } }

pub fn Load.is_at(self, spot: Spot) -> Bool {
  typed.is_same(@place, spot.place) and typed.is_same(@breaker, spot.breaker)
}
