# Notes

## Open questions
- **Who is "worst served" when needs differ?** We take the block that gets the smallest share of its
  own daily need. Where every block has the same need, that's the one with the fewest liters per
  person.
- **Who writes the timetables?** The spec doesn't list them among the operator's inputs. So the
  command makes some of its own, and compares them with any that the operator gives.
- **Which days are compared?** Large tanks take weeks to fill, and the ranking can change meanwhile.
  We report on the day that repeats in the long run, unless `--from-empty` asks for the first days.
- **Can a rotation last longer than a day?** We assume not, since the spec speaks of part of the
  day. Every timetable repeats daily.
- **Is an empty tank dry while a trickle runs through it?** We say so, if the trickle is less than
  what's wanted. So a block that gets 99% of its need around the clock has 24 dry hours. The
  alternative is to count only the part of each step that went unmet, here a quarter of an hour.
- **Should names that only look alike be refused?** Latin and Cyrillic A, or Arabic and Persian yeh,
  make different names. The alternative is to refuse one that could be mistaken for another.
- **Will names be written in Arabic?** They're accepted, but the report has no direction marks, so a
  viewer that lays out right-to-left text may reverse the columns after one. The alternative is to
  add marks, which some terminals show as boxes.

## Rules that must always hold
1. Every zone gets water in whole time slots, at least one a day, and only while the pump runs.
2. Every block is in the report exactly once.
3. No water reaches a tank without enough pressure to lift it there.
4. A timetable never ranks above one whose worst-served block does better.
5. No water appears or vanishes: what was pumped was used or is still in a tank, within rounding.
6. No tank holds more than its size or less than nothing, and nobody uses more than they need.

## Other rules
- Liters per person are what households drew, and not what went into their tanks.
- Households never draw more than their need, and don't make up later for what they missed.
- A step is dry if the tank has nothing to give, or too little for what's wanted. So dry hours can be
  long by up to a step for each dry spell. A block with no tanks isn't dry while its zone is open,
  its inlets have pressure and it gets all that it wants, even if that's nothing.
- Shares of need are compared in whole tenths of a percent. A tie goes to the block's fewer dry
  minutes, then to the next worst block, and at last to the operator's timetables, in their order.
- Several zones may be open in one slot, and a slot may have none open.
- A standard timetable isn't listed if it has the same hours as one of the operator's, or as an
  earlier standard one.
- In `equal turns` and `turns by need`, zones go in the order that the file first names them. If
  there are more zones than slots, neighbors in that order share a slot.
- Turns go through the pumping hours in the order that they're written, and not by the clock.
- The search gives each zone one unbroken run of slots, and the same input always gets the same report.
- A block's households are alike, and all at its elevation.
- A zone's valve shuts off only its blocks' tanks. Water still passes by to other zones.
- Pipes fill at once, hold no water and don't leak. They don't siphon: water passes a junction or a
  block only if the head there reaches the ground.
- A block is marked "source too low" if its inlet, or ground on the way to it, is at or above the
  source's head. It still counts in the ranking, where it ties and the next worst block decides.
- Heads, elevations and the heights of inlets are rounded to a micrometer.
- Numbers in the camp's file have ranges far wider than any camp. A message gives the range.
- The camp's file is read as it looks. Invisible marks are left out, any kind of space separates
  words, and an accented letter is the same however it was typed. Outside a comment, a control
  character, a direction override or a soft hyphen is refused. Capitals count, so `Low` isn't `low`.
- Hours such as 06:00-06:00 are refused. A whole day is 00:00-24:00, or is written in two parts.
