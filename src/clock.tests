import random

fn span(text: Str) -> Span { Span.parse(text) else panic("not a span") }
fn spans(text: Str) -> List<Span> { text.words().map(word => span(word)) }

test "hours are read from a 24-hour clock" {
  expect span("6:30-14:00") == Span { start: 390, minutes: 450 }
  expect span("22:00-04:00") == Span { start: 1320, minutes: 360 }
  expect span("00:00-24:00") == Span { start: 0, minutes: 1440 }
  expect Span.parse(each("", "6-7", "06:00", "06:00-06:00", "06:60-08:00", "06:0-08:00")) is none
  expect Span.parse(each("24:00-01:00", "06:00-24:01", "+6:00-08:00", "06:00-08:00-")) is none
}

test "hours read back as they're written" (start: Minute, minutes: Minutes) {
  // A whole day can only be written from midnight.
  written = Span { start: if minutes == minutes_per_day { 0 } else { start }, minutes }
  expect Span.parse(written.text()) == written
}

test "slots begin where each run of the pump does" {
  slots = Slots(spans("06:30-08:30 23:30-00:30"), 60)
  expect slots.starts == [390, 450, 1410]
  expect [389, 390, 509, 510, 29, 30].map(minute => slots.at(minute)) == [none, 0, 1, none, 2, none]
}

test "pumping hours are whole slots that don't overlap" {
  expect Slots(spans("06:00-07:30"), 60) fails :splits_slot(_)
  expect Slots(spans("22:00-02:00 01:00-03:00"), 60) fails :overlaps(_)
}

test "valve hours are whole slots while the pump runs" {
  slots = Slots(spans("06:00-09:00 10:00-11:00"), 60)
  expect slots.covered_by(spans("10:00-11:00 06:00-08:00")) == [true, true, false, true]
  expect slots.covered_by(spans(each("06:00-06:30", "06:30-07:30"))) fails :splits_slot(_)
  expect slots.covered_by(spans(each("05:00-07:00", "08:00-11:00"))) fails :not_pumping(_)
  expect slots.covered_by(spans("06:00-08:00 07:00-09:00")) fails :overlaps(_)
}

test "the hours that are shown cover the same slots" (covered: [Bool; 6]) {
  slots = Slots(spans("22:00-02:00 02:00-03:00 09:15-10:15"), 60)
  expect slots.covered_by(slots.spans(covered)) == covered[..]
  expect slots.spans([true; 6]) == spans("22:00-03:00 09:15-10:15")
}

// The claims only say what's true of hours that are accepted.
test "any run of whole slots is accepted, even past midnight" (
  start: Minute,
  minutes: Minutes,
  seed: u32,
) {
  var rng = random.new(seed)
  count = rng.between(1, minutes_per_day / minutes)
  slots = Slots([Span { start, minutes: count * minutes }], minutes)
  first = rng.below(count)
  last = rng.between(first, count - 1)
  hours = Span { start: slots.starts[first], minutes: (last - first + 1) * minutes }
  expect slots.covered_by([hours]) == List.filled_by(count, slot => first <= slot <= last)
}

test "a whole day that doesn't begin at midnight isn't shown as no time at all" {
  slots = Slots(spans("06:00-18:00 18:00-06:00"), 60)
  expect slots.spans([true; 24]).map(shown => shown.text()) == ["06:00-05:00", "05:00-06:00"]
}

type FewSlots = Int where 2 <= it <= 6

test "any hours that are shown can be pasted into a timetable" (
  start: Minute,
  count: FewSlots,
  drawn: [Bool; 6],
) {
  minutes = minutes_per_day / each(count, 7)
  pumping =
    List.filled_by(count, at => Span { start: (start + at * minutes) % minutes_per_day, minutes })
  slots = Slots(pumping, minutes)
  covered = each(drawn, [true; 6])
  shown = slots.spans(covered[..count]).map(part => part.text()).join(" ")
  expect slots.covered_by(spans(shown)) == covered[..count]
}
