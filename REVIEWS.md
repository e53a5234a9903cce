# Reviews

Bugs 1 to 3 below have since been mended. The owner has answered points 1, 2, 3, 5 and 7, as README.md
and NOTES.md now say.

## 2027-01-08, at 079db34

One bug, which takes an unlucky camp. Nothing was found against the rules in SPEC.md or the ticket.

### What was tried
- 15,000 random camps of up to 25 blocks, a third with numbers at the ends of their ranges, with no
  tankers and with each `rest`. All gave a report, and none took over 5 s.
- 2,418 random camps for their first days, against a separate model of the flows, the plan and the
  sending on. All but one agreed. That one turns on under a micrometer of head, and isn't a bug.
- 6,000 random camps without tankers, with them, and with `rest=zone`. No block lost water from one
  to the next, and every balance held. For 1,500, the long run without tankers was held against
  day 366 from empty.
- Bad values of `rest`, CR LF, a byte order mark, UTF-16, an empty file, a file cut short or given
  twice, the report as input, and a full disk. Each was read rightly or refused, except that a file
  cut at the end of a line just reads as a smaller camp.
- Times for 240 and 1,000 blocks, and the gaps that README.md and NOTES.md name. A chain of large
  blocks with `rest=zone`, which the last ticket's note suspects of bug 1, wasn't tried.

### Bug 1: the long-run report can say that a block gets nothing, when it gets water every day
With no options:

    pumping 06:00-12:00
    source tower head=30 max_flow=3.241
    usage 1,1,1,1,1,1,1,1,1,1,1,1,1,1,1,1,1,1,1,1,1,1,1,1
    default from=tower length=10 diameter=100 zone=z need=35
    block large elevation=0 households=400 tank=131.28 people=2000
    block small elevation=20 households=1 tank=100 people=1

**The right answer:** `small` gets 5.6 L a day, about 16% of its need, and is dry for 20.2 hours.
README.md promises "the day that repeats in the long run". The pump gives 70,005.6 L a day and
`large` needs 70,000 L, so once its tanks fill, the other 5.6 L go to `small`. The program says so
itself with `--from-empty 366`, with `tank=131.29`, or with the line
`tankers loads=0 size=1 at=00:00 rest=zone`, which brings no water.

**What it did:** it gave `small`, the worst block, 0.0%, 0.0 L and 24.0 dry hours, with 5.600 L
"Added to tanks" and no warning. With `tank=131.27` it gave 3.2 L.

It was only seen beside a far larger block, and in a narrow band of that block's tank sizes.

### For the owner to decide
"The 240-block camp" is the one in test/large.sh.

1. **With `--from-empty`, blocks that the pipes serve well still get a load every day.** A block
   that's dry on the first night counts as short for the whole period. The hillside camp with
   `tankers loads=20 size=8000 at=15:00` and `--tries 0` sends 1 load a day under `current`, and
   meets every need. With `--from-empty 366` it sends 7 a day, one to each block, and returns 16.4 of
   20.5 million liters. `equal turns` then ranks first, and not last. That follows the tankers'
   ticket, but is it the plan that you want?
2. **The long run may be very far off, and the report doesn't say how far.** README.md says weeks.
   In the 240-block camp, `best found` gives its worst block 16.3%, but the same hours give 0.0%
   over the first 30 days. In bug 1's camp with `tank=1000` for `large`, the report gives `small`
   5.6 L a day, though it gets none in the first year, and would wait over a century.
3. **A block with `road=no` gets none of what's sent on,** as NOTES.md asks about. In the ticket's
   hillside example with `road=no` on C1, `equal turns` again returns 1,791 L while C1 gets 86.8%.
4. **Some runs take minutes, with no sign of progress.** The 240-block camp takes 10 s, but 5 minutes
   with `--from-empty 366`, which README.md's times don't mention. With `rest=zone`, 1,000 one-person
   blocks in one zone that share a 100,000 L load took 7 s with 1,000 L tanks. With 100,000 L tanks,
   which no camp has, the run was stopped at 3 minutes.
5. **A long step can move the figures by points.** In the hillside camp, the worst block under
   `all open` gets 27.1% with `--step 1` or 5, and 21.6% with `--step 60`. README.md doesn't warn of it.

## 2027-01-08, second review, at 49ad75b

Two more bugs, both with `rest=zone`. The code is the same as in the review above, whose numbers go
on here.

### What was tried
- The search, with no options, on 2,056 ordinary random camps of 2 to 120 blocks, and on 2,000 without
  tankers whose pump only just meets the need. All gave a report.
- The hillside camp and variants of it, over a range of `max_flow`: 1,260 runs. 12 met bug 2.
- 3,000 random camps with the clock moved on, each block's pipe cut in two, and the camp doubled on
  twice the pump. No block's figure moved by more than 0.1. With loads at odd minutes and steps of up
  to 60, no block lost water.
- `best found` pasted back as a timetable, one core against four, and a file read through a link or
  a pipe. Each gave the same answer.
- Options at and past their limits, numbers such as `2,200`, `nan` and Arabic digits, and names such
  as `block`, `slot`, `1.` and Arabic ones. Each was read rightly or refused.
- The chain of large blocks that the review above left out, which gave bug 3.

### Bug 2: a sound camp with `rest=zone` and a `max_flow` can get no report
With no options:

    pumping 06:00-10:00
    source tower head=30 max_flow=1.389
    default from=tower length=100 diameter=75 zone=z need=35 tank=1000 households=70 people=400
    block low elevation=0
    block high elevation=10
    tankers loads=1 size=8000 at=15:00 rest=zone

**The right answer:** both blocks get 100% of their need, with 1 load sent and 1.6 L returned. The
pump gives 20,001.6 L a day (20 cubic meters in four hours, rounded), the tanker 8,000 L, and the camp
needs 28,000 L. The program reports just that without `rest=zone`. With it, `max_flow=1.388` and
`1.39` each get a report.

**What it did:** it printed only "the simulation didn't settle on an answer", with exit code 4. So it
did with `--tries 0`, `--step 1` and `--step 60`.

**It also happens where every listed timetable has an answer.** In examples/hillside.camp, give the
source `max_flow=1.69` and add README.md's line `tankers loads=20 size=8000 at=15:00 rest=zone`. With
`--tries 0`, three timetables meet every need, and `current` comes first with 6 loads. With no options
there should be that report or a better one, but there's the same message and no report.

For that camp, 4 of 450 runs failed so: `max_flow` from 1.50 to 2.99, with three `tankers` lines.

### Bug 3: with `rest=zone`, a chain of large blocks can leave the long run wrong
With `--tries 0`:

    pumping 06:00-08:00
    source tower head=60 max_flow=20
    usage 0,0,0,0,0,0,0,0,1,1,1,1,1,1,1,1,1,1,1,1,0,0,0,0
    default from=tower length=10 diameter=200 need=36 households=400 people=2000 tank=180.01
    block A1 zone=a elevation=70
    block A2 zone=a elevation=0
    block B1 zone=b elevation=30
    block B2 zone=b elevation=0
    block small zone=c elevation=20 households=1 people=1 road=no
    timetable mine a=07:00-08:00 b=06:00-08:00 c=06:00-07:00
    tankers loads=2 size=72003 at=14:00 rest=zone

**The right answer:** under `mine`, `small` gets 6.0 L a day and is dry for 20.9 hours, so `mine`
ranks above `all open`. The pump and the loads bring 288,006 L, and the four large blocks need
288,000 L. The program says so itself with `tank=180`, `200` or `1000`. `--from-empty 366` averages
5.9 L, with its dry first days.

**What it did:** it gave `small` 5.0 L and 21.3 dry hours, and ranked `mine` below `all open`, with no
warning.

It's like bug 1, and as unlikely: the camp was built to show it.

### For the owner to decide
6. **The usual 1,000 tries can miss a far fairer timetable.** Of 188 small camps that go short, 2
   gained over 5 points with `--tries 10000`. In one, with 10 blocks and 4 zones, the worst block went
   from 62.1% to 79.0%. More tries can also do a little worse: the hillside camp gets 65.7% with
   1,000, 65.6% with 2,000 and 67.7% with 5,000. Should small camps get more tries, as they're quick?
7. **The usual step can move a figure too** (see 5). Between `--step 5` and `--step 1`, some block
   moved by 0.3 L a person or more in 193 of 3,000 camps. The most was 2.3 L, and 2.2 dry hours.
8. **A camp can't be entered a household at a time,** and README.md gives no limit on blocks. With no
   tankers and `--tries 0`, 500 one-household blocks along one main took 2 s, 1,000 took 45 s, and
   2,000 were stopped at 200 s. A tree of 14,400 was stopped at 70 s.
