// Writes a batch's lines of the three lists of joints, straight into bytes.
import time
import ./advice { Range }
import ./batch { Batch }
import ./clearances { gutter }
import ./finding { Day, Harm, Tenths }
import ./forecast { AtRisk, Remaining, Tally }
import ./stay { Period }
import ./worsening { Change, Way }

pub fn heading(title: Str, tally: Tally, panel_count: Size) -> Text {
  if tally.count == 0 { return "\n{title}: none\n" }
  "\n{title}: {tally.count} of {panel_count}\n"
}

// Has the text of a forecast's first days ready, since many panels share each of them.
pub type Calendar { first_day: time.Date, dates: List<Text> }

fn date_after(first_day: time.Date, days: Int) -> Text {
  "{first_day.plus_days(days) else panic("the day is in the forecast")}"
}

pub fn Calendar.new(period: Period, panel_count: Size) -> Calendar {
  ready = min(period.days(), panel_count)
  Calendar {
    first_day: period.first,
    dates: List.filled_by(ready, day => date_after(period.first, day)),
  }
}

// Lays out a list. Each joint has its name, with its first line beside that and any others below.
type Writer { name_width: Int, text: List<u8> }

inline fn Writer.new(name_width: Int, joint_count: Size) -> Writer {
  var text = List<u8>()
  text.reserve(joint_count * 2 * (name_width + 64))
  Writer { name_width, text }
}

inline fn Writer.start_joint(edit self, batch: Batch, position: Size) {
  @text.grow_by(gutter, ' ')
  @text.extend(batch.name(position))
  @text.grow_by(@name_width - batch.name_width(position) + gutter, ' ')
}

inline fn Writer.start_line(edit self, words: Str) {
  if @text.last() == '\n' { @text.grow_by(gutter + @name_width + gutter, ' ') }
  @add(words)
}

inline fn Writer.add(edit self, words: Str) { @text.extend(words) }

inline fn Writer.add_number(edit self, number: Int) { @text.extend_number(number, 10) }

inline fn Writer.add_tenths(edit self, tenths: Tenths) {
  @add_number(tenths / 10)
  @text.extend(['.', '0' + u8(tenths % 10)])
}

inline fn Writer.add_date(edit self, day: Day, calendar: Calendar) {
  if day < calendar.dates.size {
    @add(calendar.dates[day])
  } else {
    @add(date_after(calendar.first_day, day))
  }
}

inline fn Writer.add_harm(edit self, harm: Harm, calendar: Calendar) {
  if harm.splits_on is some(day) {
    @start_line("may split: over its strain limit on ")
    @add_date(day, calendar)
    @add(", and peaks at ")
    @add_number(harm.tension)
    @add("% of it\n")
  } else if harm.is_near_limit() {
    @start_line("comes close to splitting, at ")
    @add_number(harm.tension)
    @add("% of its strain limit\n")
  }

  if harm.binds_on is some(day) {
    @start_line("binds, first on ")
    @add_date(day, calendar)
    @add("\n")
  }

  if harm.gap > 0 {
    @start_line("opens a gap of up to ")
    @add_tenths(harm.gap)
    @add(" mm, first on ")
    @add_date(harm.gaps_on else panic("a gap has a day on which it opened"), calendar)
    @add("\n")
  }

  if harm.crushed > 0 {
    @start_line("is crushed by its frame, and stays up to ")
    @add_tenths(harm.crushed)
    @add(" mm narrower\n")
  }
}

pub fn risks(batch: Batch, at_risk: [AtRisk], name_width: Int, calendar: Calendar) -> List<u8> {
  var writer = Writer(name_width, at_risk.size)
  for AtRisk { position, harm } in at_risk {
    writer.start_joint(batch, position)
    writer.add_harm(harm, calendar)
  }

  take writer.text
}

pub fn remaining(
  batch: Batch,
  at_risk: [Remaining],
  range: Range,
  name_width: Int,
  calendar: Calendar,
) -> List<u8> {
  would_bind = "would bind if the air stayed at {range.high}%\n"
  after_gap = " mm if the air stayed at {range.low}%\n"
  var writer = Writer(name_width, at_risk.size)
  for Remaining { position, harm, at_ends } in at_risk {
    writer.start_joint(batch, position)
    writer.add_harm(harm, calendar)
    if at_ends.binds and harm.binds_on is none { writer.start_line(would_bind) }
    if at_ends.gap > 0 and harm.gap == 0 {
      writer.start_line("would open a gap of up to ")
      writer.add_tenths(at_ends.gap)
      writer.add(after_gap)
    }
  }

  take writer.text
}

inline fn Writer.add_growth(edit self, lead: Str, from: Tenths, to: Tenths) {
  @start_line(lead)
  @add_tenths(from)
  @add(" to ")
  @add_tenths(to)
  @add(" mm\n")
}

inline fn Writer.add_change(edit self, way: Way, first_year: Harm, whole_stay: Harm) {
  match way {
    :strain => {
      @start_line("strain rises from ")
      @add_number(first_year.tension)
      @add("% to ")
      @add_number(whole_stay.tension)
      @add("% of its limit\n")
    }
    :binding => @start_line("starts to bind\n")
    :gap => @add_growth("gap widens from ", first_year.gap, whole_stay.gap)
    :crushing => @add_growth("crushing grows from ", first_year.crushed, whole_stay.crushed)
  }
}

pub fn changes(batch: Batch, worse: [Change], name_width: Int) -> List<u8> {
  var writer = Writer(name_width, worse.size)
  for change in worse {
    writer.start_joint(batch, change.position)
    for way in Way.all {
      if change.is_worse_in(way) { writer.add_change(way, change.first_year, change.whole_stay) }
    }
  }

  take writer.text
}
