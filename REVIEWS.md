# Reviews

## 2027-01-08, at 079db34

One bug, which takes an unlucky camp. Nothing was found against the rules in SPEC.md or the ticket.

### What was tried
- 15,000 random camps of up to 25 blocks, a third with numbers at the ends of their ranges, with no
  tankers and with each `rest`. All gave a report, and none took over 5 s.
- 2,418 random camps for their first days, against a separate model of the flows, the plan and the
  sending on. All but one agreed. That one turns on under a micrometer of head, and isn't a bug.
- 6,000 random camps without tankers, with them, and with `rest=zone`. No block lost water from one
  to the next, and every balance held. For 1,500, the long run without tankers was held against
  day 366 from empty.
- Bad values of `rest`, CR LF, a byte order mark, UTF-16, an empty file, a file cut short or given
  twice, the report as input, and a full disk. Each was read rightly or refused, except that a file
  cut at the end of a line just reads as a smaller camp.
- Times for 240 and 1,000 blocks, and the gaps that README.md and NOTES.md name. A chain of large
  blocks with `rest=zone`, which the last ticket's note suspects of bug 1, wasn't tried.

### Bug 1: the long-run report can say that a block gets nothing, when it gets water every day
With no options:

    pumping 06:00-12:00
    source tower head=30 max_flow=3.241
    usage 1,1,1,1,1,1,1,1,1,1,1,1,1,1,1,1,1,1,1,1,1,1,1,1
    default from=tower length=10 diameter=100 zone=z need=35
    block large elevation=0 households=400 tank=131.28 people=2000
    block small elevation=20 households=1 tank=100 people=1

**The right answer:** `small` gets 5.6 L a day, about 16% of its need, and is dry for 20.2 hours.
README.md promises "the day that repeats in the long run". The pump gives 70,005.6 L a day and
`large` needs 70,000 L, so once its tanks fill, the other 5.6 L go to `small`. The program says so
itself with `--from-empty 366`, with `tank=131.29`, or with the line
`tankers loads=0 size=1 at=00:00 rest=zone`, which brings no water.

**What it did:** it gave `small`, the worst block, 0.0%, 0.0 L and 24.0 dry hours, with 5.600 L
"Added to tanks" and no warning. With `tank=131.27` it gave 3.2 L.

It was only seen beside a far larger block, and in a narrow band of that block's tank sizes.

### For the owner to decide
"The 240-block camp" is the one in test/large.sh.

1. **With `--from-empty`, blocks that the pipes serve well still get a load every day.** A block
   that's dry on the first night counts as short for the whole period. The hillside camp with
   `tankers loads=20 size=8000 at=15:00` and `--tries 0` sends 1 load a day under `current`, and
   meets every need. With `--from-empty 366` it sends 7 a day, one to each block, and returns 16.4 of
   20.5 million liters. `equal turns` then ranks first, and not last. That follows the tankers'
   ticket, but is it the plan that you want?
2. **The long run may be very far off, and the report doesn't say how far.** README.md says weeks.
   In the 240-block camp, `best found` gives its worst block 16.3%, but the same hours give 0.0%
   over the first 30 days. In bug 1's camp with `tank=1000` for `large`, the report gives `small`
   5.6 L a day, though it gets none in the first year, and would wait over a century.
3. **A block with `road=no` gets none of what's sent on,** as NOTES.md asks about. In the ticket's
   hillside example with `road=no` on C1, `equal turns` again returns 1,791 L while C1 gets 86.8%.
4. **Some runs take minutes, with no sign of progress.** The 240-block camp takes 10 s, but 5 minutes
   with `--from-empty 366`, which README.md's times don't mention. With `rest=zone`, 1,000 one-person
   blocks in one zone that share a 100,000 L load took 7 s with 1,000 L tanks. With 100,000 L tanks,
   which no camp has, the run was stopped at 3 minutes.
5. **A long step can move the figures by points.** In the hillside camp, the worst block under
   `all open` gets 27.1% with `--step 1` or 5, and 21.6% with `--step 60`. README.md doesn't warn of it.
