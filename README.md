# Fair Hours of Water

Where water runs for only part of the day, low blocks fill their tanks before high ones get any.
`fair-hours` steps a branching pipe network through the day, as float valves shut and households
draw water. It ranks valve timetables by their worst-served blocks, and lists the liters per person
and the dry hours of every block. If the camp has tankers, it plans their loads for each timetable.

## Running it

    stet build -o tmp/fair-hours
    tmp/fair-hours examples/hillside.camp

The report begins with the ranking. Then come each timetable's valve hours, a row for each block,
and the water balance.

    Timetables, fairest first
                    Worst block  Worst block  Worst block  Blocks  Whole camp
    Timetable          need met     L/person    dry hours   short    L/person
    1. best found         65.7%         23.0         12.8       3        32.0
    2. current            40.7%         14.3         16.4       1        32.6
    3. equal turns        36.6%         12.8         17.3       3        31.6
    4. all open           27.1%          9.5         18.8       1        32.1

An empty tank counts as dry even while a trickle runs through it, if that's less than what's wanted.
So a block that gets 99% of its need around the clock has 24 dry hours.

Beside your own timetables it tries `all open`, `equal turns` and `turns by need`, and searches for a
fairer one, which it calls `best found`. That may not be the best there is.

| Option | What it does |
|-|-|
| `--from-empty N` | Reports on the first N days from empty tanks. Without it, the report is for the day that repeats in the long run, which large tanks can take weeks to reach. |
| `--tries N` | Has the search try N timetables (1,000). With 0 there's no search. |
| `--step N` | Solves the flows every N minutes (5). |

A camp of 240 blocks takes about 15 seconds on four cores, and under one with `--tries 0`. With
tankers it takes two to four times as long. The exit code is 1 for a mistake in the camp's file, 2
for a wrong option or a file that can't be read, 3 if the report couldn't be written, and 4 if the
simulation didn't settle on an answer or its water didn't balance.

## The camp's file

    pumping 06:00-10:00,16:00-18:00 slot=60
    source tower head=672
    default tank=1000 need=35 length=80 diameter=50   # for the lines below
    junction gate from=tower length=900 diameter=75 elevation=648
    block A1 from=gate zone=low  elevation=640 households=70 people=410
    block C1 from=gate zone=high elevation=659 households=52 people=320 height=2
    timetable current low=06:00-09:00 high=09:00-10:00,16:00-18:00

A `#` begins a comment, at the start of a line or after a space. It can't be part of a name.
Letters that only look alike, such as Latin and Cyrillic A, make different names. Names that are
written from right to left, as in Arabic, may disturb the report's columns.

| Line | What it gives |
|-|-|
| `pumping HOURS` | When water runs, which may be past midnight. Each stretch is a whole number of slots, of `slot` minutes (60). |
| `source NAME` | `head` is the level of its water in meters. `max_flow`, if there's a limit, is the most that it gives, in liters a second. |
| `junction NAME` | Its `elevation` in meters, and the pipe to it: `from` the source or an earlier junction or block, `length` in meters, inner `diameter` in millimeters, and the Hazen-Williams C as `smoothness` (140). Put one at each high point. |
| `block NAME` | All that a junction has, and its `zone`, `households`, `people` and `need`, in liters per person a day. For each household's tank, `tank` is its liters, `height` its inlet's meters above the ground (0), and `inlet` the liters a minute that come in under 10 m of pressure (10). `road` is `no` if tankers can't reach it (`yes`). |
| `default` | Fields for the junctions and blocks below it. |
| `timetable NAME` | Optional. `ZONE=HOURS` for every zone. |
| `usage WEIGHTS` | Optional. 24 whole numbers with commas between, for how much is drawn in each hour from midnight. Without it, use peaks in the morning and the evening. |
| `tankers` | Optional. At most `loads` loads a day (0 to 10,000), each of `size` liters (1 to 100,000), unloaded `at` a time from 00:00 to 23:59. `rest` is `zone` if what doesn't fit is sent on within the zone (`return`). |

## Tankers

    tankers loads=20 size=8000 at=15:00

Each timetable has its own plan, the same every day. It begins with what each block uses without
tankers, and gives out whole loads, one at a time:

- A block can take another if it has a road, its use and its loads so far are below its need, and
  those loads are less than its tanks hold.
- Of those, the load goes to the one with the smallest share of its need, counting its loads in full.
  A tie goes to the larger need, and then to the block that's earlier in the file.

Tankers have their own pumps, so they need no pressure, open valve or pumping hours. What doesn't fit
in a block's tanks is returned, unless the line says `rest=zone`. If `at` falls inside a step of
pumping, the loads may go in as that step begins, and NOTES.md says when. A time that's a multiple
of `--step` is always kept exactly.

All figures then come from the run with the loads. The report adds each block's daily loads, the
water trucked and returned, and each timetable's loads sent and wanted. Loads wanted are those that
would be sent if they never ran out. Where all blocks tie, the timetable that sends fewer comes first.

### Sending the rest on

    tankers loads=20 size=8000 at=15:00 rest=zone

The plan is the same, and every block first takes what fits of its own loads. What didn't fit is
added up for each zone, and goes at once to that zone's blocks that have a road, one after another.
Each takes all that fits, and what's still left is returned.

The block with the smallest share of its need goes first. That's its share as the plan ends, with its
own loads in full, so it may be above 100% and the order is the same every day. A tie goes to the
larger need, and then to the block that's earlier in the file.

The figures, the ranking and the search all count this water. The loads and Trucked still come from
the plan, and Returned is only what finally goes back. The long run is slow to find if hundreds of
blocks in one zone fill one after another: 1,000 of them took 35 seconds for one timetable.

## How sure it is

### Proved

The proofs begin with the camp as it was read from the file, and end with the cells of the report's
tables. They're about runs that give a report. That a sound camp gets one is only tested.

| What's proved | Where the proof stops |
|-|-|
| The slots are whole, and fill exactly the pumping hours. Every timetable that's run, yours or the program's, gives each of the camp's zones at least one of them. | Reading hours from the file, giving them to the zone that you named, and printing them. |
| A block takes in no piped water in a step unless the pump runs and its zone is open for all of that step. | That it does get water while they are, and how much. |
| A block takes in no piped water in a step unless the head at the end of its pipe is above its inlets. Heads never rise on the way from the source, and none is left beyond ground that's too high for it. So a block never gets a drop by pipe if its inlets, or ground on the way, are at or above the source's head. | How much head is lost to friction, and so whether a block that's below the source has enough left. That the pump keeps to its `max_flow`. Putting "source too low" on the right row. |
| Each tank's books balance to the milliliter: what it began with and was brought, by pipe, as its own loads or from its neighbors', is what was used, didn't fit or is still there. Water is only sent on or returned from a full tank. It never holds more than its block's tanks can, or less than nothing. | That the piped water which the tanks received is what was pumped, which is checked on every run. |
| Each block is asked for exactly its need each day, and never uses more. Households go short only when their tank is empty, and that time always counts as dry. | How the need is spread over the hours. |
| With `--from-empty`, every tank begins empty. Without it, every tank ends the day with what it began with, to within 0.01% of its block's daily need plus 10 mL. | That this is the day which the camp comes to in the long run, and that later days have the same dry hours. Reading the option. |
| No plan sends more loads than there are, or any to a block that has no road or that the pipes serve fully. Each block's tanks are brought exactly its planned loads each day. | Reading the `tankers` line and `road`. The time of day at which the loads go in. That tankers leave no block with less water. |
| As a plan is made, a block only gets a load that it can take, and none is kept back while a block can take it. | Which block goes first when the loads run out, and then how many are wanted. That each run is given that very plan. |
| Water is only sent on with `rest=zone`, and only to blocks that have a road. A zone's blocks never take more than was left over in that zone, so none leaves it. | Reading `rest`, and each block's zone. Printing the water that's returned. |
| A plan with `rest=zone` gives every block with a road a turn, by smallest share, then larger need, then place in the file. At each unloading, own loads go in first. While a block that has a turn still has room, no later block in its zone takes any, and the zone returns nothing. | That each run is given that very order. |
| The comparison has all of your timetables, and the hours of all three standard ones. Each has the result of its own run. If the search offers a timetable, it comes first. | Which hours the standard ones have. That the search is made, and how well it does. |
| No timetable ranks above one whose worst-served block gets a larger share of its need, in whole tenths of a percent. Where all blocks tie, fewer loads sent comes first. | How other ties are broken. |
| No two blocks have exactly the same name. The block table has one row for each, whose figures come from that block's tank and loads under the timetable that heads the column. The ranking has one row for each timetable, in order, with the figures of its own worst block, and its own plan's loads. | That invisible characters can't make a second name. Turning a tank's counts into liters per person and hours, the `*` marks, the ranking's columns for blocks short and the whole camp, the tables of valve hours and of the balance, and laying out the page. |

### Checked on every run

- The water pumped matches what the tanks received by pipe. It may be off by half a milliliter for
  each block and step of pumping, and by a trillionth of the total. If it's off by more, there's no
  report. What's pumped is the sum of the flows that the solver sends to the blocks, so this catches
  water that's lost or added at a tank, but not a wrong flow.
- Flows are used only once each pipe and inlet agrees with its friction law.
- A timetable of yours is refused unless it gives every zone whole slots while the pump runs, and a
  camp is refused if a name is used twice.
- `best found` is listed only if it beats the fairest of the others.

### Only tested

The rest of the table's right-hand column is only tested. These are the main tests:

- Pressures and flows are compared with sums done by hand, and with the laws of flow on random networks.
- The long-run day is compared with a slow model that has none of the program's code, and runs every
  day until the days repeat. It has up to five blocks that share pipes, with rises and a limited
  pump, and goes in steps of an hour. It's run with loads too, and with the rest sent on. Volumes
  agree to 0.05% of a block's need.
- Plans are compared with a model that looks at every block for every load and every turn.
- Random camps are run with and without tankers, and no block may lose more than 0.02% of its need.
- A second model goes a minute at a time, for the first day of blocks that have their own pipes.
- Printed reports are read back. Each column's valve hours are run again, and have to give that
  column's figures and water balance. Reports with tankers are compared with the owner's cases.
- Camps with numbers at the ends of their ranges have to settle and balance, and so does one of 240
  blocks. A camp has to give the same answer at any height above the sea.

None of it has been compared with measurements from a real network.
