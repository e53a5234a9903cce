# Fair Hours of Water

Where water runs for only part of the day, low blocks fill their tanks before high ones get any.
`fair-hours` steps a branching pipe network through the day, as float valves shut and households
draw water. It ranks valve timetables by their worst-served blocks, and lists the liters per person
and the dry hours of every block.

## Running it

    stet build -o tmp/fair-hours
    tmp/fair-hours examples/hillside.camp

The report begins with the ranking. Then come each timetable's valve hours, a row for each block,
and the water balance.

    Timetables, fairest first
                    Worst block  Worst block  Worst block  Blocks  Whole camp
    Timetable          need met     L/person    dry hours   short    L/person
    1. best found         65.7%         23.0         12.8       3        32.0
    2. current            40.7%         14.3         16.4       1        32.6
    3. equal turns        36.6%         12.8         17.3       3        31.6
    4. all open           27.1%          9.5         18.8       1        32.1

Beside your own timetables it tries `all open`, `equal turns` and `turns by need`, and searches for a
fairer one, which it calls `best found`. That may not be the best there is.

| Option | What it does |
|-|-|
| `--from-empty N` | Reports on the first N days from empty tanks. Without it, the report is for the day that repeats in the long run, which large tanks can take weeks to reach. |
| `--tries N` | Has the search try N timetables (1,000). With 0 there's no search. |
| `--step N` | Solves the flows every N minutes (5). |

A camp of 240 blocks takes about 15 seconds on four cores, and under one with `--tries 0`. The exit
code is 1 for a mistake in the camp's file, 2 for a wrong option or a file that can't be read, 3 if
the report couldn't be written, and 4 if the simulation didn't settle on an answer.

## The camp's file

    pumping 06:00-10:00,16:00-18:00 slot=60
    source tower head=672
    default tank=1000 need=35 length=80 diameter=50   # for the lines below
    junction gate from=tower length=900 diameter=75 elevation=648
    block A1 from=gate zone=low  elevation=640 households=70 people=410
    block C1 from=gate zone=high elevation=659 households=52 people=320 height=2
    timetable current low=06:00-09:00 high=09:00-10:00,16:00-18:00

| Line | What it gives |
|-|-|
| `pumping HOURS` | When water runs, which may be past midnight. Each stretch is a whole number of slots, of `slot` minutes (60). |
| `source NAME` | `head` is the level of its water in meters. `max_flow`, if there's a limit, is the most that it gives, in liters a second. |
| `junction NAME` | Its `elevation` in meters, and the pipe to it: `from` the source or an earlier junction or block, `length` in meters, inner `diameter` in millimeters, and the Hazen-Williams C as `smoothness` (140). Put one at each high point. |
| `block NAME` | All that a junction has, and its `zone`, `households`, `people` and `need`, in liters per person a day. For each household's tank, `tank` is its liters, `height` its inlet's meters above the ground (0), and `inlet` the liters a minute that come in under 10 m of pressure (10). |
| `default` | Fields for the junctions and blocks below it. |
| `timetable NAME` | Optional. `ZONE=HOURS` for every zone. |
| `usage WEIGHTS` | Optional. 24 whole numbers with commas between, for how much is drawn in each hour from midnight. Without it, use peaks in the morning and the evening. |

## How sure it is

**Proved**
- Each zone in a timetable has at least one slot. That a timetable has all the camp's zones is only
  tested.
- The block table is made with one row for each block of the camp, under its name. Printing it is
  only tested.
- In a step, a tank takes in nothing unless the pressure worked out for its inlet is above zero.
- No timetable ranks above one whose worst-served block gets a larger share of its need, in whole
  tenths of a percent.
- Each tank's books balance to the milliliter: what it began with and received is what was used and
  what's left. It never holds more than its size, and nobody uses more than they need.
- Households go short only when their tank is empty, and that time always counts as dry.

**Checked on every run**
- A timetable of yours is refused unless it's made of whole slots while the pump runs, and a camp is
  refused if a name is used twice. These checks are tested.
- Flows are used only once each pipe and inlet agrees with its friction law.
- `best found` is listed only if it beats the fairest of the others.

**Only tested**
- The pressures and flows, against sums done by hand and against the laws of flow on random networks.
- That the water pumped matches the tanks' books, within half a milliliter for each block and step.
- That the long-run day is the one that comes if every day before it is run.
- How ties are broken, how well the search does, and the figures and layout of the report.

None of it has been compared with measurements from a real network.
