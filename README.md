# Mooring chain history reader

A mooring holds a buoy to the seabed with chains and shackles, which wear thin. At each inspection,
harbor staff describe the mooring and its measurements in one line of shorthand. This program reads
a log of those lines, and follows each piece of metal as it's turned, shortened and moved between
buoys. It then says which moorings need work this winter, what to do to them and what to order. It
replaces an older reader that was written in Python.

## Try it
Build it with `stet build`, which needs Python 3.11 and a C compiler. The program is tmp/main, and
needs the folder main.foreign beside it.

example/harbor.log is a small harbor's log. Its *work list* names the part of each mooring that will
wear out first, and says whether the mooring will last until November 2027:

    $ tmp/main work example/harbor.log --until 2027-11-01
    Work list for a limit of 80% of size, to last until 2027-11-01

    mooring  work         part       size    mm  measured    mm/year  reaches limit  notes
    B9       now          S1         28.0  22.4  2025-10-07     1.19  already
    B4       this winter  C2 at 0 m  16.0  13.5  2025-10-08     0.83  2026-08-11     C1 is due 2027-03-21; S1 is due 2027-01-22
    B7       measure      C2 at 0 m  20.0  18.5  2025-10-06     1.10  2028-01-11     measure C2 again at 0 m, 4 m
    B3       measure      S1         25.0  23.0  2025-10-06     0.70  2030-01-13     C2 has no rate yet

B9 has a shackle that's already too thin, and none of B4's three parts will last. The *plan* says
what to do about them on a given day:

    $ tmp/main plan example/harbor.log --date 2027-01-18 --until 2027-11-01
    2027-01-18 B9: C1 38x15; S1 28 new; C2 22x9
    2027-01-18 B4: C1 20x8 rev; S1 25 from:B5/S1@2025-10-08; C2 16x4 from:B5/C1@2025-10-08 cut:2/0
    # order shackle 28: 1

B9 gets a new shackle, which has to be ordered. B4 has its lower chain turned end for end, and gets
two spares that came ashore with B5, one of them with its worn bottom 2 m cut off. The plan is
written in the log's shorthand, so its lines can be added to the log once the work is done.

## The commands
| Command | What it prints |
|-|-|
| `check` | Whether the logs make sense. `history`, `work`, `plan` and `sheet` make the same checks first. |
| `history` | A table for each part, or with `--mooring B7` for each that has been in B7. Each measured spot has a column, named by its distance from the end that was first at the seabed. |
| `work` | For each mooring, the part expected to reach its limit first, with the most urgent on top. |
| `plan` | The lines for this winter's work, with the chains to turn and the spares to fit or cut, and what to order. |
| `sheet` | A line for each mooring as it stands, for the crew to fill in on `--date`. Python writes these. |
| `compare` | Any line that the old Python reader takes differently from this one. |

Each takes one or more files, whose lines may be in any order. The exit code is 1 for a fault in a
log, 2 for a wrong option or a file that can't be read, and 3 if the output couldn't be written. A
closed pipe, as with `| head`, ends it quietly with 141.

## The shorthand
A line describes one mooring, from the seabed to the buoy, as it was left after that day's work.

    2025-10-06 B7: C1 32x10 31.7@0 30.6@10; S1 25 24.2; C2 20x6 from:B3/C2 cut:0/2 18.5@0 18.8@4

| Write | For |
|-|-|
| `C2 20x6` | A chain labeled C2, 20 mm thick when new and now 6 m long |
| `S1 25` | A shackle labeled S1, 25 mm thick when new |
| `18.8@4` | 18.8 mm, measured 4 m up the chain. On a shackle, write just `24.2`. |
| no mark | The same metal that had this label at the mooring's last inspection |
| `new` | A new part |
| `used` | A part of unknown age that the log hasn't seen, as at a mooring's first inspection |
| `from:B3/C2` | The part that was C2 at B3's last inspection before this day |
| `from:B3/C2@2024-10-07` | The part that was C2 at that inspection, such as one that's now ashore |
| `rev` | The chain was turned end for end. |
| `cut:0/2` | 0 m was cut from the bottom and 2 m from the top, as it hangs after any turning. |
| `2025-10-06 B7: lifted` | The whole mooring was taken ashore. |

A part that a line leaves out has gone ashore. Upper and lower case are the same, and `#` starts a
comment. Numbers have up to four digits, and then one decimal for millimeters or two for meters.
python/shorthand.py is the Python module that writes and reads single lines.

A part with no `new`, `used` or `from:` has *moved* if the chains before it on its line add up to
another length than on the mooring's previous line. Every report treats it as if it were marked
`from:` its old place. **A move shows only in the length of chain below,** so none is seen when two
shackles swap places with no chain between them.

## The work list
A part is at its limit when any spot is down to `--limit` percent of its size, which is 80 unless
you say otherwise. `--until` is the *deadline* that parts have to last until. By default that's the
1 November after this winter, and from 1 April "this winter" is the coming one.

| The work is | If |
|-|-|
| now | A part has measured at its limit, or has been borrowed since the mooring's last line. |
| this winter | A part is expected to reach its limit by the deadline. |
| measure | A part's rate isn't known yet, a spot needs measuring again or a part was left off. |
| later | None of those is so. |

`mm` is the least that the spot has ever measured, and `measured` is when it was last measured.
Forecasts are straight lines through the measurements, and NOTES.md says how they're drawn. A rate
comes from measuring the same spot twice, and a turned chain is judged by how the metal at each
height wore before. So **measure a chain at the same heights each year,** and choose some that
mirror each other, such as both ends and the middle. Measure where it's thinnest, too.

A measured spot needs measuring again unless it has two measurements at least 180 days apart since
its part was last fitted, moved, turned or cut, and its latest is at most 1,095 days before the
deadline. A `new` part's full size counts as a measurement on the day that it was new.

Going ashore needs no mark, so a part can drop off a line by mistake. If a mooring's last line has
neither a part from the line before nor its label, the work list and the sheet say so until the next
line, as in `S1 was left off on 2026-10-01`. A replacement under another label is warned of too.

A lifted mooring gets no row. If a part that came ashore with it is at its limit, a line after the
table says so, as in `A is lifted: C1 is at its limit`. That lasts until the mooring is laid again,
the part is borrowed, or the deadline is more than 730 days after the lift. **`work` doesn't
forecast a lifted mooring,** so it says nothing of a part there that's only near its limit.

## The plan
`plan` takes `--limit` and `--until` as `work` does. `--date` is the day of the work, which has to
be after every line and not after the deadline. Each mooring for "now" or "this winter" gets a line,
in the work list's order, that can be added to the logs once the work is done. A part that's at its
limit, is due by the deadline or has been lent gets the first of these that serves:

1. It's turned, if it's a chain that's still there and would then last. Each of its measured spots
   has to have been measured at most 1,095 days before the deadline, and watched for long enough to
   trade rates with the spot that mirrors it, as NOTES.md explains.
2. A spare of the same kind, size and length is fitted unturned, if it would last at its own fastest
   rate and at the old part's. The one whose thinnest spot is thickest is taken.
3. A chain is cut from a longer spare of the same size. Cuts are chosen last, from the spares that
   the whole plan's first two steps have left.
4. A new part is ordered.

A spare is a part that the logs show ashore. It can't be one that the work list says was left off,
or that came ashore in the 365 days before the work with a mooring that's still lifted. Nor can it
have come ashore more than 180 days after it was last measured, unless that was by a `lifted` line,
since the crew may have found it worn out. The metal that's fitted has to have a measured spot, and
none that needs measuring again.

A lifted mooring gets no line. But if a part that came ashore with it in those 365 days, and hasn't
been borrowed, wouldn't last once fitted again on `--date`, a new one is ordered. The plan then says
`# A is lifted: replace C1`.

A cut takes all the excess off the bottom or the top, as the spare last hung, and the rest is fitted
unturned. The offcut is scrap, and a spot exactly at the cut is kept. The kept spots have to last as
a whole spare's do. The spare's fastest rate counts even if it's the offcut's, since the next work
list will go by it. The cut that wastes the least chain is taken, and then the one whose thinnest
kept spot is thickest.

## What to watch for
In the log:
- A part that's replaced is no spare unless it was measured in the 180 days before. With yearly
  inspections, that takes an extra line with its measurements, dated the day before.
- Once a lift or another line has come since a part was last listed, `from:` with no date can
  silently name its replacement. Give the date when you mean the old part.
- The Python module takes no comments, so remove them before you pass it a line.

In the work list:
- "Later" speaks only for the spots that were measured. One low measurement, oversize new metal or a
  year that's mistyped into the past can hide wear.
- A sheet's line ends a "left off" warning, as a plan's or any other does, and doesn't put the part
  back. A later plan may then take that part for a spare.
- A part gets no such warning if it's left off a mooring's first line, or off the line that lays a
  lifted mooring again.

In the plan:
- The plan can't know that a spare was scrapped, or was condemned within 180 days of its last
  measurement, so check that each is still in the yard and sound.
- The metal beside a cut may never have been measured, so **measure the new end before fitting it.**
- A spare may be judged at a slower rate than the work list shows for its place.

## What's proved, and what's only tested
What's *proved* holds for every log, and `stet prove` checks it. What's *tested* has been tried on
worked examples and random logs, by `stet test --scripts`. Many of those logs come from a simulated
crew, whose own records have to give the same histories, work list, sheets and plan.

The proofs start from a log's lines as the reader takes them, and stop before anything is printed.
They cover the runs that finish, and don't rule out a crash. So reading files and lines, the
options, the exit codes, all printing and the Python module are only tested. Each line that Python
writes for a sheet or a plan is also read back, on every run, before it's printed.

### Following the parts
These are proved:
- A part is never in two moorings at once, and is in the water just until a line leaves it out.
- Every entry is filed with the part that its mark names. That part counts as moved exactly if the
  mark is `from:`, or the length of chain below it has changed.
- Each measurement stays with the metal that was measured, through every turn and cut.
- A `new` or `used` part starts a history of its own, and inherits no wear.
- A line with a senseless field is refused. An unmarked or borrowed entry is accepted exactly if it
  names a part that's free to be there, and agrees with that part's history.

It's only tested that a true log is accepted, that the order of its lines doesn't matter, and that a
future date is refused. So are which line is blamed for a conflict, and the day that a part went
ashore.

### Making the work list
These are proved:
- Each mooring with a part in the water has a row, which names the part that's forecast to reach its
  limit first.
- The work is "now" exactly if a part on the mooring's last line has been borrowed, or has measured
  at its limit on metal that's still there. A part that's forecast to get there by the deadline
  makes it at least "this winter".
- Otherwise it's "later" exactly if no forecast is unknown, no spot needs measuring again and no
  part was left off. So "later" rests on measurements that were taken at each spot's present height,
  and never on a rate that was traded in a turn.
- Each part that was left off gets a note, and just the right parts of lifted moorings are named.
- A spot's thickness is the least that it has measured. Given its rates and the days that they start
  from, its date is the last day in the water before it goes below the limit.

**Working out those rates and days is only tested.** So is the main promise, that no measured metal
wears out before the deadline in a mooring that's left for "later". That's tried on simulated parts
that are turned, cut, borrowed and moved, but wear steadily and are measured exactly. Also only
tested are that an unmeasured part's forecast is unknown, which spot a row shows, the other notes,
and the order of rows and notes.

### Making the plan
These are proved:
- Each part that's at its limit or due by the deadline gets a remedy, and a part that's still there
  and lasts is left as it is.
- No spare is fitted twice, and each is ashore and wasn't reported left off. Going by the day that
  it came ashore, each also meets the rules of 365 and 180 days.
- Once any cut is made, a spare has the kind, size and length that its place asks for.
- A cut only takes the place of an order, is at one end, and keeps no spot that has measured at its
  limit.
- No chain is turned on a spot that was last measured over 1,095 days before the deadline.

**That the remedies will last is only tested,** by adding a plan's lines to the log and finding no
work left for this winter. So are which remedy, spare and end the plan chooses, and that a spare
needs no measuring and, if whole, isn't at its limit. The same goes for reading each place from its
mooring's last line, filling those of lent parts, and what's ordered for lifted moorings.
