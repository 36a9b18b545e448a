// Writes an amount of power. It never rounds, since a few watts can decide whether a pick fits.
pub fn power(watts: Int) -> Text {
  if watts < 1_000 { return "{watts} W" }
  (whole, rest) = ((watts / 1_000).with_commas(), watts % 1_000)
  if rest == 0 { return "{whole} kW" }
  if rest % 100 == 0 { return "{whole}.{rest / 100} kW" }
  if rest % 10 == 0 { return "{whole}.{(rest / 10).zero_pad(2)} kW" }
  "{whole}.{rest.zero_pad(3)} kW"
}

expect [0, 999, 1_000, 1_200_000].map(power) == ["0 W", "999 W", "1 kW", "1,200 kW"]
expect [2_500, 2_050, 2_005].map(power) == ["2.5 kW", "2.05 kW", "2.005 kW"]
