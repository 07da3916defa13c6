import ./plain
import ./samples
import ./sheet { Mistake }

const side: List<(Text, Text)> = [
  ("name", "side"),
  ("wood", "Oak"),
  ("cut", "flat"),
  ("width_mm", "500"),
  ("thickness_mm", "12"),
  ("front", "shellac"),
  ("back", "bare"),
  ("joint", "floating"),
  ("swell_room_mm", "1.5"),
  ("shrink_room_mm", "4"),
  ("measured_at_rh", "50"),
]

// A list of one panel, which is `side` with some cells changed or added.
fn list_with(changes: [(Str, Str)]) -> Text {
  var cells = Map.of_pairs(side)
  for (column, cell) in changes { cells[column] = cell }
  "{cells.keys().join(",")}\n{cells.values().join(",")}\n"
}

fn side_with(changes: [(Str, Str)]) -> Part { read(list_with(changes))[0] }

// In micrometers, after some hours at 30% humidity.
fn shrinkage(part: Part, hours: Size) -> Int {
  air = List.filled(hours, sorption.settled_moisture(300))
  plain.simulate(part.panel, air).most_shrinkage * part.width / million
}

test "rooms and limits become strains" {
  usual = side_with([]).panel
  expect [usual.swell_room, usual.shrink_room, usual.crush_limit, usual.strain_limit]
    == [3000, 8000, 4000, 9000]

  fragile = side_with([("crush_limit", "0.3"), ("strain_limit", "0.55"), ("joint", "fixed")]).panel
  expect (fragile.crush_limit, fragile.strain_limit, fragile.joint) == (3000, 5500, :fixed)
}

test "a settled board has shrunk by its width times its coefficient times the moisture lost" {
  // From 50% humidity to 30%, wood loses 3.07% of its weight in water.
  (cut, by_hand) = each(("flat", 5603), ("rift", 4183), ("quarter", 2763))
  expect (shrinkage(side_with([("cut", cut)]), 8760) - by_hand).abs() <= 10
}

test "a thicker, better sealed or denser board dries more slowly" {
  slower = side_with([each(("thickness_mm", "25"), ("back", "varnish"), ("diffusivity", "0.05"))])
  expect shrinkage(slower, 72) < shrinkage(side_with([]), 72) * 2 / 3
}

test "a wood that isn't in the table is described by its numbers" {
  own = side_with([("wood", "bog oak"), ("cut", ""), ("swelling", "0.365"), ("diffusivity", "0.2")])
  expect own == side_with([])
}

test "the ends of every range are accepted" {
  part = side_with([
    ("width_mm", each("1", "10000")),
    ("thickness_mm", each("0.1", "1000")),
    ("swelling", each("0.01", "0.8")),
    ("diffusivity", each("0.001", "100")),
    ("back", each("bare", "paint")),
    ("measured_at_rh", each("1", "100")),
    ("swell_room_mm", "0"),
    ("shrink_room_mm", "1"),
  ])

  expect part.panel.gains[0] > 0
}

test "a bad cell is refused by its line and its column" {
  (column, cell) = each(
    ("name", ""),
    ("name", "a\u{1b}[2J"),
    ("wood", "oka"),
    ("cut", "end"),
    ("width_mm", "0"),
    ("width_mm", "10001"),
    ("thickness_mm", "0"),
    ("thickness_mm", "nan"),
    ("front", "gilt"),
    ("back", ""),
    ("joint", "glued"),
    ("swell_room_mm", "-1"),
    ("shrink_room_mm", "500.1"),
    ("measured_at_rh", "0"),
    ("measured_at_rh", "0.99"),
    ("measured_at_rh", "101"),
    ("swelling", "0.81"),
    ("diffusivity", "0"),
    ("crush_limit", "0"),
    ("strain_limit", "1%"),
  )

  _ = side_with([(column, cell)]) catch Mistake(mistake) {
    expect mistake.line == 2 and mistake.message.starts_with("{column} is ")
    return
  }

  panic("it was accepted")
}

expect side_with([("strain_limt", "0.2")]) fails Mistake { line: 1, .. }
expect read(list_with([]).lines()[0]) fails Mistake { line: 1, message: "there are no panels" }

expect read(list_with([]) + list_with([]).lines()[1]) fails Mistake {
  line: 3,
  message: `there's already a panel named "side"`,
}

test "the reported clearance frees a glued panel, and a tenth of a millimeter less doesn't" {
  air = samples.air(each(1, 2, 3), 2000, 5000, 14_000)
  glued = side_with([("joint", "fixed"), ("swell_room_mm", "0"), ("shrink_room_mm", "0")])
  moved = plain.simulate(glued.panel, air)
  less = each(0, 100)
  refitted = side_with([
    ("joint", "fixed"),
    ("swell_room_mm", "{F64(length_of(moved.most_swelling, glued.width) - less) / 1000.0}"),
    ("shrink_room_mm", "{F64(length_of(moved.most_shrinkage, glued.width) - less) / 1000.0}"),
  ])

  outcome = plain.simulate(refitted.panel, air)
  expect (outcome.most_compression > 0, outcome.most_tension > 0) == (less > 0, less > 0)
}

expect side_with([("name", "\u{a0}")]) fails Mistake { line: 2, .. }

expect read(list_with([]) + list_with([("name", "side\u{a0}")]).lines()[1]) fails Mistake {
  line: 3,
  ..,
}
