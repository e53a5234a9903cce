# Notes

## Open questions
- **Who is "worst served" when needs differ?** We take the block that gets the smallest share of its
  own daily need. Where every block has the same need, that's the one with the fewest liters per
  person.
- **Who writes the timetables?** The spec doesn't list them among the operator's inputs. So the
  command makes some of its own, and compares them with any that the operator gives.
- **Can a rotation last longer than a day?** We assume not, since the spec speaks of part of the
  day. Every timetable repeats daily.

## Rules that must always hold
1. Every zone gets water in whole time slots, at least one a day, and only while the pump runs.
2. Every block is in the report exactly once.
3. No water reaches a tank without enough pressure to lift it there.
4. A timetable never ranks above one whose worst-served block does better.
5. No water appears or vanishes: what was pumped was used or is still in a tank, within rounding.
6. No tank holds more than its size or less than nothing, and nobody uses more than they need.
