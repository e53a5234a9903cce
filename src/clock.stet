// Times of day, and the slots that the pumping hours are cut into.

pub const minutes_per_day = 1440

pub type Minute = Int where 0 <= it < minutes_per_day
pub type Minutes = Int where 1 <= it <= minutes_per_day

// It may run past midnight.
pub data Span { start: Minute, minutes: Minutes }

// Slots are numbered in the order that the pumping hours were given.
pub type Slots {
  pub readonly minutes: Minutes,
  pub readonly starts: List<Minute>,
  by_minute: List<Size?>,
}

pub type Problem = overlaps(Span) | not_pumping(Span) | splits_slot(Span)

// Reads a time from 0:00 to 24:00, as minutes after midnight.
fn parse_time(text: Str) -> Int? {
  (hour_text, some(minute_text)) = text.cut(':') else return none
  if hour_text.size > 2 or minute_text.size != 2 { return none }
  minute = Int(try minute_text.parse_digits(10))
  time = Int(try hour_text.parse_digits(10)) * 60 + minute
  if minute < 60 and time <= minutes_per_day { time } else { none }
}

// Reads hours such as 06:00-14:00 or 22:00-04:00.
pub fn Span.parse(text: Str) -> Span? {
  (start_text, some(end_text)) = text.cut('-') else return none
  start = try Minute.of(try parse_time(start_text))
  end = try parse_time(end_text)
  minutes = if end < start { end + minutes_per_day - start } else { end - start }
  Span { start, minutes: try Minutes.of(minutes) }
}

fn time_text(time: Int) -> Text { "{(time / 60).zero_pad(2)}:{(time % 60).zero_pad(2)}" }

pub fn Span.text(self) -> Text {
  end = @start + @minutes
  "{time_text(@start)}-{time_text(if end > minutes_per_day { end - minutes_per_day } else { end })}"
}

fn Span.minute(self, offset: Size) -> Minute { (@start + offset) % minutes_per_day }

pub fn Slots.new(pumping: [Span], minutes: Minutes) -> Slots {
  var starts = List<Minute>(), by_minute: List<Size?> = List.filled(minutes_per_day, none)
  for span in pumping {
    if span.minutes % minutes != 0 { fail Problem.splits_slot(span) }
    for offset in 0..span.minutes {
      minute = span.minute(offset)
      if by_minute[minute] is not none { fail Problem.overlaps(span) }
      if offset % minutes == 0 { starts.push(minute) }
      by_minute[minute] = starts.size - 1
    }
  }

  Slots { minutes, starts, by_minute }
}

pub fn Slots.count(self) -> Size { @starts.size }

// This is none while the pump is off.
pub fn Slots.at(self, minute: Minute) -> Size? { @by_minute[minute] }

// Says of each slot whether the spans cover it. They have to cover whole slots, and nothing else.
pub fn Slots.covered_by(self, spans: [Span]) -> List<Bool> {
  var covered = List.filled(@count(), false)
  for span in spans {
    if span.minutes % @minutes != 0 { fail Problem.splits_slot(span) }
    for offset in 0..span.minutes by @minutes {
      slot = @at(span.minute(offset)) else fail Problem.not_pumping(span)
      if @starts[slot] != span.minute(offset) { fail Problem.splits_slot(span) }
      if covered[slot] { fail Problem.overlaps(span) }
      covered[slot] = true
    }
  }

  covered
}

// The hours of the covered slots, with each slot joined to the one before it if they touch.
pub fn Slots.spans(self, covered: [Bool]) -> List<Span> {
  var spans = List<Span>()
  for slot, start in @starts {
    if not covered[slot] { continue }
    if spans.last() is some(last) and last.minute(last.minutes) == start {
      spans[spans.size - 1].minutes += @minutes
    } else {
      spans.push(Span { start, minutes: @minutes })
    }
  }

  spans
}
