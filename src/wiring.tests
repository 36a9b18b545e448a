type Position = Int where 0 <= it < 7

// Load n draws 2^n watts, so a total shows exactly which loads were counted.
fn wired(links: [(Position, Position)]) -> Loads {
  var loads = Map<Text, Load>()
  for n in 0..7 {
    needs = links.filter(link => link.0 == n).map(link => Text("{link.1}"))
    loads["{n}"] = Load { name: "Load", watts: 1 << n, place: "Here", needs }
  }

  loads
}

test "a load that's needed in two ways is counted once" {
  loads = wired([(0, 1), (0, 2), (1, 3), (2, 3), (4, 0)])
  expect watts(loads, with_needs(loads, ["0", "1"])) == 1 + 2 + 4 + 8
}

test "loads that need each other come on together" {
  loads = wired([(1, 2), (2, 3), (3, 1)])
  expect watts(loads, with_needs(loads, [each("1", "2", "3")])) == 2 + 4 + 8
}

test "any wiring draws what a slow search finds" (
  links: List<(Position, Position)>,
  start: Position,
) {
  var is_on = [false; 7]
  is_on[start] = true
  for _ in 0..7 {
    for (from, to) in links { is_on[to] = is_on[to] or is_on[from] }
  }

  loads = wired(links)
  expected = List.filled_by(7, n => if is_on[n] { 1 << n } else { 0 }).sum()
  expect watts(loads, with_needs(loads, ["{start}"])) == expected
}
