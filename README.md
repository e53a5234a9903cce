# Fair Hours of Water

Where water runs for only part of the day, low blocks fill their tanks before high ones get any.
`fair-hours` helps the operator of such a camp to choose when each zone's valve should be open.

You describe the camp's pipes, blocks, tanks and pumping hours in a text file. The program follows
the water through the day, as float valves shut and households draw from their tanks. It ranks valve
timetables by their worst-served block, which is the one that gets the smallest share of its own
daily need. If the camp has tankers, it also plans their loads for each timetable.

## Running it

From the project's top folder, build the program and run it on the example camp:

    stet build -o tmp/fair-hours
    tmp/fair-hours examples/hillside.camp

The report begins with a summary of the camp, and then ranks the timetables:

    2,440 people in 7 blocks and 3 zones.
    The pump runs 06:00-14:00, in slots of 60 minutes.
    Figures are for a day in the long run, once the tanks have settled.

    Timetables, fairest first
                    Worst block  Worst block  Worst block  Blocks  Whole camp
    Timetable          need met     L/person    dry hours   short    L/person
    1. best found         65.7%         23.0         12.8       3        32.0
    2. current            40.7%         14.3         16.4       1        32.6
    3. equal turns        36.6%         12.8         17.3       3        31.6
    4. all open           27.1%          9.5         18.8       1        32.1

Here the operator's own timetable, `current`, gives its worst block 40.7% of its need, and the
program has found one that gives every block at least 65.7%. The rest of the report has each
timetable's valve hours, the liters per person and dry hours of every block, and the water balance.

An empty tank counts as dry even while a trickle runs through it, if that's less than what's wanted.
So a block that gets 99% of its need around the clock has 24 dry hours.

Beside your own timetables it tries `all open`, `equal turns` and `turns by need`, and searches for
a fairer one, which it calls `best found`. That may not be the best there is.

| Option | What it does |
|-|-|
| `--from-empty N` | Reports on the first N days from empty tanks. Without it, the report is for the day that repeats in the long run, which can be months or years away. |
| `--tries N` | Has the search try N timetables (1,000). With 0 there's no search. |
| `--step N` | Solves the flows every N minutes (5). The step moves the figures: see below. |

The exit code is 1 for a mistake in the camp's file, 2 for a wrong option or a file that can't be
read, 3 if the report couldn't be written, and 4 if the simulation didn't settle on an answer or its
water didn't balance.

### How long it takes

A camp of 240 blocks takes about 15 seconds on four cores, and under one with `--tries 0`. With
tankers it takes two to four times as long, and with `--from-empty 366` it takes minutes.

A camp is meant to be entered by blocks, and not a household at a time. With 1,000 one-household
blocks on one main, a run can take a minute, even with `--tries 0`.

### Before you choose a timetable

**Check its first weeks.** The long run can be months or years away, and the report doesn't say how
far. A high block may get nothing until the large tanks below it have filled, by a few liters a day.
In one camp of 240 blocks, the hours of `best found` give the worst block 16.3% in the long run, and
0.0% over the first 30 days. Copy the valve hours that you chose into a `timetable` line of the
camp's file, and run it from empty tanks:

    tmp/fair-hours examples/hillside.camp --from-empty 30 --tries 0

That gives the average of those days. Any loads are planned afresh for them, and a dry first night
counts, so they may not be the long run's loads.

**Check a close ranking with `--step 1`.** Flows are held steady through each step, so its length
moves the figures, and even the usual 5 minutes can. Under `all open`, the hillside camp's worst
block gets 27.1% with `--step 5`, and 21.6% with `--step 60`.

**Try a longer search.** More tries may find a fairer timetable, or a slightly worse one. The
hillside camp's worst block gets 65.7% with 1,000 tries, 65.6% with 2,000 and 67.7% with 5,000.

## The camp's file

Each line of the file gives one part of the camp. This is a whole file, for two blocks:

    pumping 06:00-10:00,16:00-18:00 slot=60
    source tower head=672
    default tank=1000 need=35 length=80 diameter=50   # for the lines below
    junction gate from=tower length=900 diameter=75 elevation=648
    block A1 from=gate zone=low  elevation=640 households=70 people=410
    block C1 from=gate zone=high elevation=659 households=52 people=320 height=2
    timetable current low=06:00-09:00 high=09:00-10:00,16:00-18:00

A `#` begins a comment, at the start of a line or after a space. It can't be part of a name.
Letters that only look alike, such as Latin and Cyrillic A, make different names. Names that are
written from right to left, as in Arabic, may disturb the report's columns.

| Line | What it gives |
|-|-|
| `pumping HOURS` | When water runs, which may be past midnight. Each stretch is a whole number of slots, of `slot` minutes (60). |
| `source NAME` | `head` is the level of its water in meters. `max_flow`, if there's a limit, is the most that it gives, in liters a second. |
| `junction NAME` | Its `elevation` in meters, and the pipe to it: `from` the source or an earlier junction or block, `length` in meters, inner `diameter` in millimeters, and the Hazen-Williams C as `smoothness` (140). Put one at each high point. |
| `block NAME` | All that a junction has, and its `zone`, `households`, `people` and `need`, in liters per person a day. For each household's tank, `tank` is its liters, `height` its inlet's meters above the ground (0), and `inlet` the liters a minute that come in under 10 m of pressure (10). `road` is `no` if tankers can't reach it (`yes`). |
| `default` | Fields for the junctions and blocks below it. |
| `timetable NAME` | Optional. `ZONE=HOURS` for every zone. |
| `usage WEIGHTS` | Optional. 24 whole numbers with commas between, for how much is drawn in each hour from midnight. Without it, use peaks in the morning and the evening. |
| `tankers` | Optional. At most `loads` loads a day (0 to 10,000), each of `size` liters (1 to 100,000), unloaded `at` a time from 00:00 to 23:59. `rest` is `zone` if what doesn't fit is sent on within the zone (`return`). |

## Tankers

To bring in tankers, add a line such as this to the camp's file:

    tankers loads=20 size=8000 at=15:00

Each timetable has its own plan, the same every day. It begins with what each block uses without
tankers, and gives out whole loads, one at a time:

- A block can take another if it has a road, its use and its loads so far are below its need, and
  those loads are less than its tanks hold.
- Of those, the load goes to the one with the smallest share of its need, counting its loads in full.
  A tie goes to the larger need, and then to the block that's earlier in the file.

Tankers have their own pumps, so they need no pressure, open valve or pumping hours. What doesn't
fit in a block's tanks is returned, unless the line says `rest=zone`. If `at` falls inside a step of
pumping, the loads may go in as that step begins, and NOTES.md says when. A time that's a multiple
of `--step` is always kept exactly.

All figures then come from the run with the loads. The report adds each block's daily loads, the
water trucked and returned, and each timetable's loads sent and wanted. Loads wanted are those that
would be sent if they never ran out. Where all blocks tie, the timetable that sends fewer comes
first.

### Sending the rest on

With `rest=zone`, what doesn't fit in a block's tanks is offered to its neighbors:

    tankers loads=20 size=8000 at=15:00 rest=zone

The plan is the same, and every block first takes what fits of its own loads. What didn't fit is
added up for each zone, and goes at once to that zone's blocks that have a road, one after another.
Each takes all that fits, and what's still left is returned.

The block with the smallest share of its need goes first. That's its share as the plan ends, with
its own loads in full, so it may be above 100% and the order is the same every day. A tie goes to
the larger need, and then to the block that's earlier in the file.

The figures, the ranking and the search all count this water. The loads and Trucked still come from
the plan, and Returned is only what finally goes back. The long run is slow to find if hundreds of
blocks in one zone fill one after another: 1,000 of them took 35 seconds for one timetable.

## How sure it is

Some rules are proved for every camp, some are checked on every run, and the rest are only tested.
None of it has been compared with measurements from a real network.

### What's proved

The proofs begin with the camp as the program has read it, and are about runs that give a report.

**Timetables.** Slots are whole, and fill exactly the pumping hours. Every timetable, yours or the
program's, gives each zone at least one. All of your timetables are compared, and so are the hours
of the three standard ones. Each has the result of its own run.

**Piped water.** A block gets piped water only while the pump runs, its zone is open and the head at
the end of its pipe is above its inlets. So it gets none if its inlets, or ground on the way, are at
or above the source's head. Such a block has no water at all unless it has loads, or is sent the
rest of a load in its own zone.

**Tanks and need.** Every milliliter that a block began with or was brought is used, still stored,
sent on or returned. Its tanks never hold more than their size, or less than nothing, and with
`--from-empty` they begin empty. Each block asks for exactly its need each day, and never uses more.
It goes short only when its tanks are empty, and that time always counts as dry.

**Loads.** No more loads are sent than there are, and each block is brought exactly its planned
loads each day. None goes to a block with no road, or to one that the pipes serve fully. With
`--from-empty` few blocks are served fully, since a dry first night counts. A plan only gives a
block a load that it can take, and keeps none back while a block can take it.

**Sending the rest on.** Water is only sent on or returned from full tanks. It's only sent on with
`rest=zone`, only to blocks with a road, and never out of its zone. Each block's own loads go in
first. Then each block with a road has a turn, by smallest share, then larger need, then place in
the file. While one still has room, no later one in its zone takes any, and the zone returns
nothing.

**The ranking and the report.** No timetable ranks above one whose worst-served block gets a larger
share of its need, in whole tenths of a percent. Each timetable has one row in the ranking, in
order, with its own worst block and loads. Each block has one row, with figures from its own tanks
and loads under that column's timetable.

### What's checked on every run

- The water pumped matches what the tanks received by pipe. It may be off by half a milliliter for
  each block and step of pumping, and by a trillionth of the total. If it's off by more, there's no
  report. What's pumped is the sum of the flows that the solver sends to the blocks, so this catches
  water that's lost or added at a tank, but not a wrong flow.
- A day is only reported as the long run if every block ends it with the water that it began with, to
  within 0.01% of its daily need plus 10 mL. And all that the tanks still gain that day, added up, is at
  most 0.1% of the smallest block's need plus 10 mL.
- Flows are used only once each pipe and inlet agrees with its friction law.
- A timetable of yours is refused unless it gives every zone whole slots while the pump runs, and a
  camp is refused if a name is used twice. That invisible characters can't disguise one is only tested.
- `best found` is listed only if it beats the fairest of the others, so it always comes first.

### What's only tested

**Reading the camp.** Reading the file and the options is only tested. So is the rule that a sound
camp gets a report, which has the gap below. Camps with numbers at the ends of their ranges have to
settle and balance, and so does one of 240 blocks.

**How much water a block gets.** No proof says that a block does get water while its zone is open,
how much head is lost to friction, or that the pump keeps to its `max_flow`. Nor does one say how
the need is spread over the hours, or that no time is wrongly counted as dry. Pressures and flows
are compared with sums done by hand, and with the laws of flow on random networks. A camp has to
give the same answer at any height above the sea. The first day of blocks that have their own pipes
is compared with a model that goes a minute at a time.

**The long run.** It's only tested that the long-run day is the one that the camp comes to from
empty tanks, to within 0.1% of each block's need. It's compared with a slow model that has none of
the program's code, and runs every day until the days repeat, in steps of an hour. That has up to
five blocks that share pipes, with rises, a limited pump, loads and the rest sent on. Volumes agree
to 0.05% of a block's need. Random camps whose water only just meets their need have to get a long
run, and use all the water that they can. A small block has to get all that its large neighbors have
to spare, whether that comes by pipe or down a chain of zones.

**Tankers.** Planning the loads and the order of sending on are each proved on their own. It's only
tested that a run follows that very plan and order, and so that it sends any load, or sends anything
on, at all. The time of day at which loads go in is only tested too. So are which block goes first
when the loads run out, and how many are then wanted. Plans are compared with a model that looks at
every block for every load and every turn. No proof says that tankers leave no block with less
water, so random camps are run with and without them, and no block may lose more than 0.02% of its
need.

**The timetables on offer.** Only tests check which hours the standard timetables have, that the
search is made, and how well it does. The sorting itself is proved to put fewer loads first where
all blocks tie, but how the report breaks ties is only tested.

**The printed report.** Turning the figures into percentages, liters per person and hours is only
tested. So is everything else that's printed, including the valve hours, the water balance, `*` and
"source too low". Printed reports are read back, and each column's valve hours are run again and
have to give that column's figures and water balance. Whole reports are compared with the owner's
cases.

### The known gap

A camp with kilometers between its highest and lowest blocks, and with only a few liters in millions
to spare, can still fail to settle, since its flows can't be solved that finely.

## Finding your way in the code

A module's tests are beside it in src/. `stet test` runs them, and `stet prove` proves the
claims. NOTES.md has the rules that must always hold, and the smaller ones that aren't given here.

- `camps` reads the file, and `comparison` runs its timetables, with help from `search` and `ranking`.
  Then `report` words the result.
- `simulation` works out what one timetable gives, first without tankers and then with the loads that
  `plans` gives out.
- `steps` cuts the day into steps, and `runs` takes the tanks through them. In each step, `network`
  solves the flows, and `unloading` puts in any loads.
- `long_run` finds the day that repeats, and `whereabouts` tells the proofs where water may be.
