# Notes

## Open questions
None.

## Rules that must always hold
1. Every zone gets piped water in whole time slots, at least one a day, and only while the pump runs.
2. Every block is in the report exactly once.
3. No piped water reaches a tank without enough pressure to lift it there.
4. A timetable never ranks above one whose worst-served block does better.
5. No water appears or vanishes: what was pumped or trucked was used, is still in a tank or was
   returned, within rounding. Every trucked liter is counted once.
6. No tank holds more than its size or less than nothing, and nobody uses more than they need.
7. No plan sends more loads than there are, or any to a block that has no road or that the pipes
   serve fully.
8. Tankers never leave a block with less water than the same timetable gives it without them, beyond
   rounding.
9. Water is only sent on from a block whose tanks are full, and never leaves its zone.
10. A sound camp gets its long-run report, however slowly its tanks fill, with or without the search.
    One kind of camp still may not: see [the known gap](README.md#the-known-gap).
11. The long run is the day that the camp comes to from empty tanks. Each block's water is right to
    within 0.1% of its own need, beyond rounding, however large its neighbors are.

## Other rules

### The figures and the ranking
- Liters per person are what households drew, and not what went into their tanks. They don't make up
  later for what they missed.
- A step is dry if the tank has nothing to give, or too little for what's wanted. So dry hours can be
  long by up to a step for each dry spell. A block with no tanks isn't dry while its zone is open,
  its inlets have pressure and it gets all that it wants, even if that's nothing.
- A tie in the worst block's share goes to its fewer dry minutes, then to the next worst block, then
  to fewer loads sent, and at last to the operator's timetables, in their order.
- A block is marked "source too low" if its inlet, or ground on the way to it, is at or above the
  source's head. It can get loads, and counts in the ranking like any other.
- "Blocks short" has commas for thousands only if there's a `tankers` line.

### Timetables
- Every timetable repeats daily. Several zones may be open in one slot, and a slot may have none open.
- A standard timetable isn't listed if it has the same hours as one of the operator's, or as an
  earlier standard one.
- In `equal turns` and `turns by need`, zones go in the order that the file first names them, through
  the pumping hours in the order that those are written, and not by the clock. If there are more
  zones than slots, neighbors in that order share a slot.
- The search gives each zone one unbroken run of slots, and the same input always gets the same report.

### Tankers
- A plan is made once, from each block's unrounded use, which with `--from-empty` is that of its
  average day. So a block that's a milliliter short can get a load.
- Loads go in before that minute's pumping and drawing, on the first day too, and a step is cut there,
  even if none are sent. But cutting a step of pumping changes its flows. Where that would cost any
  block more than 0.01% of its need plus 10 mL, rule 8 wins: that timetable's step stays whole, and
  its loads go in as the step begins. The search's own runs always put loads in as a 30-minute step
  begins, and what it offers is run again in full.
- What's sent on isn't a load. So a block that the pipes serve fully takes its turn too, and may then
  draw less from the pipes.

### The network
- A block's households are alike, and all at its elevation.
- A zone's valve shuts off only its blocks' tanks. Water still passes by to other zones.
- Pipes fill at once, hold no water and don't leak. They don't siphon: water passes a junction or a
  block only if the head there reaches the ground.

### The camp's file
- The file is read as it looks. Invisible marks are left out, any kind of space separates words, and
  an accented letter is the same however it was typed. Outside a comment, a control character, a
  direction override or a soft hyphen is refused. Capitals count, so `Low` isn't `low`.
- Numbers have ranges far wider than any camp, and a message gives the range. Heads, elevations and
  the heights of inlets are rounded to a micrometer.
- Hours such as 06:00-06:00 are refused. A whole day is 00:00-24:00, or is written in two parts.
- `road` has to be `yes` or `no`, even if there's no `tankers` line.
