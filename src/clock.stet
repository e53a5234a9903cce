// Times of day, and the slots that the pumping hours are cut into.

pub const minutes_per_day = 1440

pub type Minute = Int where 0 <= it < minutes_per_day
pub type Minutes = Int where 1 <= it <= minutes_per_day

// It may run past midnight.
pub data Span { start: Minute, minutes: Minutes }

// Slots are numbered in the order that the pumping hours were given.
pub type Slots {
  pub readonly minutes: Minutes,
  pub readonly starts: List<Minute>,
  by_minute: List<Size?>,
}
  claim @by_minute.size == minutes_per_day
  claim every found in @by_minute {
    if found is some(slot) { slot < @starts.size }
  }

  // Each slot has all the minutes of its length, from its start on, and no others.
  claim every slot, start in @starts, minute in 0..minutes_per_day {
    (@by_minute[minute] == slot) == is_within(minute, start, @minutes)
  }

pub type Problem = overlaps(Span) | not_pumping(Span) | splits_slot(Span)

// Whether a minute of the day is one of the `count` that begin at `start`, and may pass midnight.
pub spec fn is_within(minute: Int, start: Int, count: Int) -> Bool {
  start <= minute < start + count or minute < start + count - minutes_per_day
}

pub spec fn is_in_any(minute: Int, spans: [Span]) -> Bool {
  any span in spans { is_within(minute, span.start, span.minutes) }
}

// Reads a time from 0:00 to 24:00, as minutes after midnight.
fn parse_time(text: Str) -> Int? {
  (hour_text, some(minute_text)) = text.cut(':') else return none
  if hour_text.size > 2 or minute_text.size != 2 { return none }
  minute = Int(try minute_text.parse_digits(10))
  time = Int(try hour_text.parse_digits(10)) * 60 + minute
  if minute < 60 and time <= minutes_per_day { time } else { none }
}

// Reads a time from 0:00 to 23:59.
pub fn parse_minute(text: Str) -> Minute? { Minute.of(try parse_time(text)) }

// Reads hours such as 06:00-14:00 or 22:00-04:00.
pub fn Span.parse(text: Str) -> Span? {
  (start_text, some(end_text)) = text.cut('-') else return none
  start = try parse_minute(start_text)
  end = try parse_time(end_text)
  minutes = if end < start { end + minutes_per_day - start } else { end - start }
  Span { start, minutes: try Minutes.of(minutes) }
}

pub fn time_text(time: Int) -> Text { "{(time / 60).zero_pad(2)}:{(time % 60).zero_pad(2)}" }

pub fn Span.text(self) -> Text {
  end = @start + @minutes
  "{time_text(@start)}-{time_text(if end > minutes_per_day { end - minutes_per_day } else { end })}"
}

fn Span.minute(self, offset: Size) -> Minute { (@start + offset) % minutes_per_day }

pub fn Slots.new(pumping: [Span], minutes: Minutes) -> Slots {
  // The slots fill the pumping hours exactly.
  claim if succeeds {
    result.minutes == minutes and every minute in 0..minutes_per_day {
      (result.at(minute) is not none) == is_in_any(minute, pumping)
    }
  }

  var slots = Slots { minutes, starts: [], by_minute: List.filled(minutes_per_day, none) }
  for at, span in pumping {
    if span.minutes % minutes != 0 { fail Problem.splits_slot(span) }
    for done in 0..span.minutes / minutes {
      invariant every minute in 0..minutes_per_day {
        (slots.at(minute) is not none)
          == (is_in_any(minute, pumping[..at]) or is_within(minute, span.start, done * minutes))
      }

      if not slots.add(span.minute(done * minutes)) { fail Problem.overlaps(span) }
    }
  }

  slots
}

// Returns false if the new slot would overlap another.
fn Slots.add(edit self, start: Minute) -> Bool {
  claim @minutes == old @minutes
  claim if result {
    every minute in 0..minutes_per_day {
      (@at(minute) is not none)
        == ((old self).at(minute) is not none or is_within(minute, start, @minutes))
    }
  }

  span = Span { start, minutes: @minutes }
  for offset in 0..@minutes {
    invariant every minute in 0..minutes_per_day {
      if is_within(minute, start, offset) { @by_minute[minute] is none }
    }

    if @at(span.minute(offset)) is not none { return false }
  }

  for offset in 0..@minutes {
    invariant every minute in 0..minutes_per_day {
      if is_within(minute, start, offset) {
        @by_minute[minute] == @starts.size
      } else {
        @by_minute[minute] == (old @by_minute)[minute]
      }
    }

    @by_minute[span.minute(offset)] = @starts.size
  }

  @starts.push(start)
  true
}

pub fn Slots.count(self) -> Size { @starts.size }

// This is none while the pump is off.
pub fn Slots.at(self, minute: Minute) -> Size? { @by_minute[minute] }

// Whether the pump runs at this minute, in one of the covered slots.
pub spec fn Slots.is_covered(self, minute: Minute, covered: [Bool]) -> Bool {
  @at(minute) is some(slot) and covered.get(slot) == true
}

// Says of each slot whether the spans cover it. They have to cover whole slots, and nothing else.
pub fn Slots.covered_by(self, spans: [Span]) -> List<Bool> {
  claim if succeeds {
    result.size == @count() and every minute in 0..minutes_per_day {
      @is_covered(minute, result) == is_in_any(minute, spans)
    }
  }

  var covered = List.filled(@count(), false)
  for at, span in spans {
    if span.minutes % @minutes != 0 { fail Problem.splits_slot(span) }
    for done in 0..span.minutes / @minutes {
      invariant every minute in 0..minutes_per_day {
        @is_covered(minute, covered)
          == (is_in_any(minute, spans[..at]) or is_within(minute, span.start, done * @minutes))
      }

      offset = done * @minutes
      slot = @at(span.minute(offset)) else fail Problem.not_pumping(span)
      if @starts[slot] != span.minute(offset) { fail Problem.splits_slot(span) }
      if covered[slot] { fail Problem.overlaps(span) }
      covered[slot] = true
    }
  }

  covered
}

// The hours of the covered slots, with each slot joined to the one before it if they touch. A whole
// day is left in two parts unless it begins at midnight, since 06:00-06:00 could mean no time.
pub fn Slots.spans(self, covered: [Bool]) -> List<Span> {
  var spans = List<Span>()
  for slot, start in @starts {
    if not covered[slot] { continue }
    if spans.last() is some(last)
        and last.minute(last.minutes) == start
        and (last.start == 0 or last.minutes + @minutes < minutes_per_day) {
      spans[spans.size - 1].minutes += @minutes
    } else {
      spans.push(Span { start, minutes: @minutes })
    }
  }

  spans
}
