// Reads a log on all cores, if it has no mistake in it.
import time
import ./cells { Cells }
import ./humidity_log { HumidityLog, Reading, day_seconds }
import ./pieces { Doubt, Source }
import ./sheet { least_humidity }
import ./sorption { Humidity, one_percent }

// Remembers the last date, since the next reading nearly always has the same one.
type Clock { date: (u64, u16)? = none, midnight: Int = 0 }

inline fn two_digits(text: [u8], at: Size, below: Int) -> Int? {
  number = 10 * (try text[at].to_digit(10)) + (try text[at + 1].to_digit(10))
  if number < below { number } else { none }
}

// Reads a date and HH:MM, with or without :SS and a Z.
inline fn Clock.usual_time(edit self, written: [u8]) -> Int? {
  text = written.strip_suffix("Z") else written
  if not (text.size is 16 | 19 and text[10] is ' ' | 'T' and text[13] == ':') { return none }

  date = (text.load_le64(0), text.load_le16(8))
  if @date != date {
    @midnight = (try time.Date.parse(text[..10])).day_number() * day_seconds
    @date = date
  }

  minute = @midnight + 3600 * (try two_digits(text, 11, 24)) + 60 * (try two_digits(text, 14, 60))
  if text.size == 16 { return minute }
  if text[16] == ':' { minute + (try two_digits(text, 17, 60)) } else { none }
}

fn readings_in(columns: [Text], take piece: List<u8>) -> List<Reading> {
  time_column = columns.find("time") else panic("the column is required")
  humidity_column = columns.find("humidity") else panic("the column is required")
  table = Cells(piece, columns.size)
  var readings = List<Reading>(), clock = Clock {}
  readings.reserve_exact(table.most_lines())
  table.each_line(line => {
    written = line.bytes(line.cell(time_column))
    second =
      clock.usual_time(written) else humidity_log.parse_time(written.utf8_lossy()) else return false
    tenths = line.scaled(line.cell(humidity_column), least_humidity, 100.0, F64(one_percent))
      else return false
    readings.push(Reading { second, humidity: Humidity(tenths) })
    true
  })

  readings
}

pub fn read(source: Source, piece_size: Size = pieces.usual_size) -> HumidityLog fails Doubt {
  require piece_size > 0

  readings = pieces.map(source, piece_size, humidity_log.columns, readings_in)
  if readings.all(piece => piece.is_empty()) { fail Doubt {} }
  humidity_log.of(readings)
}
