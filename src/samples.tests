// Panels and weather for the tests. Generated numbers seldom come near a threshold, and these do.
import random
import time { Date }
import ./materials { Cut, Finish, Wood }
import ./panel { Gain, Panel, Rate, Strain }
import ./sorption { Moisture }
import ./weather { Weather, day_hours }

// It follows the air at once, and swells by 3 millionths for each unit of moisture.
pub const quick = Panel {
  start: 10_000,
  rates: [65_536; 4],
  gains: [1536; 4],
  joint: :fixed,
  swell_room: 0,
  shrink_room: 0,
  crush_limit: 4000,
  strain_limit: 9000,
}

fn some_room(edit rng: random.Rng) -> Strain {
  if rng.below(3) == 0 { 0 } else { Strain(rng.below(20_000)) }
}

pub fn panels(seed: u64, count: Size) -> List<Panel> {
  var rng = random.new(seed), made = List<Panel>()
  for _ in 0..count {
    var rates = [Rate(1); 4], gains = [Gain(0); 4]
    for share in 0..4 {
      rates[share] = Rate(1 + rng.below(65_536 >> rng.below(10)))
      gains[share] = Gain(rng.below(3000))
    }

    made.push(Panel {
      start: Moisture(9000 + rng.below(2000)),
      rates,
      gains,
      joint: if rng.below(2) == 0 { :fixed } else { :floating },
      swell_room: some_room(edit rng),
      shrink_room: some_room(edit rng),
      crush_limit: Strain(2000 + rng.below(4000)),
      strain_limit: Strain(5000 + rng.below(8000)),
    })
  }

  made
}

// Spells of up to two days, each of one moisture from `driest` to `dampest`, and often at an end.
pub fn air(seed: u64, hours: Size, driest: Moisture, dampest: Moisture) -> List<Moisture> {
  var rng = random.new(seed), made = List<Moisture>()
  while made.size < hours {
    choices = [driest, dampest, Moisture(driest + rng.below(dampest - driest + 1))]
    made.grow_by(1 + rng.below(48), choices[rng.below(3)])
  }

  made.truncate(hours)
  made
}

// The last hour's air fills out its day.
pub fn filled_out(hours: [Moisture]) -> List<Moisture> {
  var filled = copy hours
  if hours.last() is some(last) { filled.grow_to(hours.size.round_up(day_hours), last) }
  filled
}

pub fn whole_days(hours: [Moisture]) -> Weather {
  weather.of(filled_out(hours), moisture => moisture)
}

fn pick(edit rng: random.Rng, choices: [Str]) -> Text { choices[rng.below(choices.size)] }

// A number from `low` to `high`, written with up to four places.
fn some_number(edit rng: random.Rng, low: F64, high: F64) -> Text {
  written = (low + rng.float() * (high - low)).to_fixed(rng.below(5))
  if written.to_float() is some(number) and low <= number <= high { written } else { "{low}" }
}

// A valid list of panels. One list in three has the widest ranges that a list may have.
pub fn list(seed: u64, count: Size) -> Text {
  var rng = random.new(seed)
  is_wild = rng.below(3) == 0
  var text = "name,wood,cut,width_mm,thickness_mm,front,back,joint,swell_room_mm,shrink_room_mm,"
    + "measured_at_rh,swelling,diffusivity,crush_limit,strain_limit\n"
  for i in 0..count {
    name = pick(edit rng, ["lid", "left side", "c\u{f4}t\u{e9}", "\u{5929}\u{677f}", "\u{feff}top"])
    width = if is_wild { some_number(edit rng, 9.0, 10_000.0) } else { "{60 + rng.below(840)}" }
    cells: List<Text> = [
      "{name} {i}",
      Wood.all[rng.below(Wood.all.size)].name,
      Cut.all[rng.below(Cut.all.size)].name,
      width,
      some_number(edit rng, 0.1, if is_wild and rng.below(4) == 0 { 1000.0 } else { 20.0 }),
      Finish.all[rng.below(Finish.all.size)].name,
      Finish.all[rng.below(Finish.all.size)].name,
      pick(edit rng, ["fixed", "floating"]),
      some_number(edit rng, 0.0, if rng.below(2) == 0 { 0.0 } else { 3.0 }),
      some_number(edit rng, 0.0, if rng.below(2) == 0 { 0.0 } else { 9.0 }),
      if is_wild { some_number(edit rng, 1.0, 100.0) } else { some_number(edit rng, 45.0, 55.0) },
      if rng.below(4) == 0 { some_number(edit rng, 0.01, 0.8) } else { "" },
      if rng.below(4) == 0 { some_number(edit rng, 0.001, 100.0) } else { "" },
      if is_wild { some_number(edit rng, 0.01, 1.0) } else { "" },
      if is_wild { some_number(edit rng, 0.01, 2.0) } else { "" },
    ]

    text.add("{cells.join(",")}\n")
  }

  text
}

// A valid log of up to 28 days. Some days have many readings, and others have one or none.
pub fn log(seed: u64, days: Size) -> Text {
  var rng = random.new(seed), text = "time,humidity\n2027-02-01,50\n"
  for day in 1..=days {
    date = "2027-02-{day.zero_pad(2)}"
    if rng.below(2) == 0 { text.add("{date},{some_number(edit rng, 10.0, 90.0)}\n") }
    for _ in 0..rng.below(2) * 12 {
      clock = "{rng.below(24).zero_pad(2)}:{rng.below(60).zero_pad(2)}"
      text.add("{date} {clock},{some_number(edit rng, 20.0, 80.0)}\n")
    }
  }

  text
}

// A day in one of these years. Half of them are beside the end of February or the new year.
pub fn date(seed: u64, first_year: Int, last_year: Int) -> Date {
  var rng = random.new(seed)
  new_year = Date { year: first_year + rng.below(last_year - first_year + 1), month: 1, day: 1 }
  day = if rng.below(2) == 0 { [0, 1, 58, 59, 60, 364][rng.below(6)] } else { rng.below(365) }
  new_year.plus_days(day) else panic("it's in that year")
}

// A valid log that's long enough for a stay, and often only just. It starts from 2022 to 2025.
pub fn long_log(seed: u64) -> Text {
  var rng = random.new(seed +% 1)
  first = date(seed, 2022, 2025)
  days = 365 + [0, 0, 1, rng.below(800)][rng.below(4)]
  last = first.plus_days(days - 1) else panic("it's in this century")
  var text = "time,humidity\n{first},50\n{last},{some_number(edit rng, 10.0, 90.0)}\n"
  for day in first.through(last) {
    if rng.below(8) > 0 { continue }
    text.add("{day} {rng.below(24).zero_pad(2)}:30,{some_number(edit rng, 20.0, 80.0)}\n")
  }

  text
}

// The same file as another program might write it, with quotes, spaces, capitals, notes, blank rows
// or other line endings.
pub fn restyled(file: Str, seed: u64) -> Text {
  var rng = random.new(seed)
  var text = pick(edit rng, ["", "\u{feff}"])
  (ending, has_quotes) = (pick(edit rng, ["\n", "\r\n"]), rng.below(3) == 0)
  for line in file.lines() {
    var cells = line.split(',').map(cell => match rng.below(12) {
      0 => " {cell}\t"
      1 => cell.upper_ascii()
      2 if has_quotes => "\"{cell}\""
      else => "{cell}"
    })

    is_header = not text.has('\n')
    notes: [Str] = if has_quotes { ["", "\"a, \"\"b\"\"\nc\""] } else { ["", "\u{e9}"] }
    cells.push(if is_header { "note" } else { pick(edit rng, notes) })
    text.add("{cells.join(",")}{ending}")
    if rng.below(10) == 0 {
      text.add("{pick(edit rng, ["", ", ".repeat(cells.size - 1)])}{ending}")
    }
  }

  if rng.below(2) == 0 { text.trim_suffix(ending) } else { text }
}

// Changes, adds or removes one byte, and favors those that matter to a reader.
pub fn damaged(file: Str, seed: u64) -> Text {
  var rng = random.new(seed), bytes = copy file.bytes
  at = rng.below(bytes.size)
  telling = ",\n\r\" .-09eZ:\u{0}\u{7f}".bytes
  byte = if rng.below(4) == 0 { u8(rng.below(256)) } else { telling[rng.below(telling.size)] }
  match rng.below(3) {
    0 => bytes[at] = byte
    1 => bytes.insert(at, byte)
    else => _ = bytes.remove(at)
  }

  bytes.utf8_lossy()
}

// Every file that's one telling byte away from this one, at this position.
pub fn edits_at(file: Str, at: Size) -> List<Text> {
  (before, after) = (file.bytes[..at], file.bytes[at..])
  rest = after[min(1, after.size)..]
  var edits = [concat([before, rest]), copy before].map(bytes => bytes.utf8_lossy())
  for byte in ",\n\r\" \t.-+0eZT:\u{0}".bytes {
    edits.push(concat([before, [byte], after]).utf8_lossy())
    edits.push(concat([before, [byte], rest]).utf8_lossy())
  }

  edits
}

// Rows that are strung together from these cells and from CSV's punctuation, right or wrong.
// A # stands for any digit.
pub fn jumbled(seed: u64, cells: [Str]) -> Text {
  var rng = random.new(seed), text = ""
  for _ in 0..1 + rng.below(4) {
    for i, cell in cells {
      written = match rng.below(6 * cells.size) {
        0 => pick(edit rng, ["", " ", "\"\"", "\u{a0}", "\u{feff}", "\u{c}", "\u{b}"])
        1 => "{pick(edit rng, ["\"", "\r", "\n", ",", " \"", "\u{feff}", "\u{c}"])}{cell}"
        2 => "{cell}{pick(edit rng, ["\"", "\r", "\n", ",", "\r\n", "\u{a0}", "\u{b}"])}"
        3 => "\"{cell}{pick(edit rng, ["", "\n", "\r", ",", "\"\""])}\""
        else => "{cell}"
      }

      text.add(written.replace("#", "{rng.below(10)}"))
      text.add(
        if i < cells.size - 1 { "," } else { pick(edit rng, ["\n", "\n", "\r\n", "\n\n", "\n,\n"]) }
      )
    }
  }

  if rng.below(2) == 0 { text.trim_suffix("\n") } else { text }
}
