# Mooring chain history reader

A mooring holds a buoy to the seabed with chains and shackles, which wear thin. At each inspection,
harbor staff describe the mooring and its measurements in one line of shorthand. This program reads
a log of those lines, and follows each piece of metal as it's turned, shortened and moved between
buoys. It then says which moorings need work this winter, what to do to them and what to order. It
replaces an older reader that was written in Python.

## Try it
Build it with `stet build`, which needs Python 3.11 and a C compiler. The program is tmp/main, and
needs the folder main.foreign beside it.

example/harbor.log is a small harbor's log. Its *work list* names the part of each mooring that will
wear out first, and says whether the mooring will last until November 2027:

    $ tmp/main work example/harbor.log --until 2027-11-01
    Work list for a limit of 80% of size, to last until 2027-11-01

    mooring  work         part       size    mm  measured    mm/year  reaches limit  notes
    B9       now          S1         28.0  22.4  2025-10-07     1.19  already
    B4       this winter  C2 at 0 m  16.0  13.5  2025-10-08     0.83  2026-08-11     C1 is due 2027-03-21; S1 is due 2027-01-22
    B7       measure      C2 at 0 m  20.0  18.5  2025-10-06     1.10  2028-01-11     measure C2 again at 0 m, 4 m
    B3       measure      S1         25.0  23.0  2025-10-06     0.70  2030-01-13     C2 has no rate yet

B9 has a shackle that's already too thin, and none of B4's three parts will last. The *plan* says
what to do about them on a given day:

    $ tmp/main plan example/harbor.log --date 2027-01-18 --until 2027-11-01
    2027-01-18 B9: C1 38x15; S1 28 new; C2 22x9
    2027-01-18 B4: C1 20x8 rev; S1 25 from:B5/S1@2025-10-08; C2 16x4 from:B5/C1@2025-10-08 cut:2/0
    # order shackle 28: 1

B9 gets a new shackle, which has to be ordered. B4 has its lower chain turned end for end, and gets
two spares that came ashore with B5, one of them with its worn bottom 2 m cut off. The plan is
written in the log's shorthand, so its lines can be added to the log once the work is done.

## The commands
| Command | What it prints |
|-|-|
| `check` | Whether the logs make sense. `history`, `work`, `plan` and `sheet` make the same checks first. |
| `history` | A table for each part, or with `--mooring B7` for each that has been in B7. Each measured spot has a column, named by its distance from the end that was first at the seabed. |
| `work` | For each mooring, the part expected to reach its limit first, with the most urgent on top. |
| `plan` | The lines for this winter's work, with the chains to turn and the spares to fit or cut, and what to order. |
| `sheet` | A line for each mooring as it stands, for the crew to fill in on `--date`. Python writes these. |
| `compare` | Any line that the old Python reader takes differently from this one. |

Each takes one or more files, whose lines may be in any order. The exit code is 1 for a fault in a
log, 2 for a wrong option or a file that can't be read, and 3 if the output couldn't be written. A
closed pipe, as with `| head`, ends it quietly with 141.

## The shorthand
A line describes one mooring, from the seabed to the buoy, as it was left after that day's work.

    2025-10-06 B7: C1 32x10 31.7@0 30.6@10; S1 25 24.2; C2 20x6 from:B3/C2 cut:0/2 18.5@0 18.8@4

| Write | For |
|-|-|
| `C2 20x6` | A chain labeled C2, 20 mm thick when new and now 6 m long |
| `S1 25` | A shackle labeled S1, 25 mm thick when new |
| `18.8@4` | 18.8 mm, measured 4 m up the chain. On a shackle, write just `24.2`. |
| no mark | The same metal that had this label at the mooring's last inspection |
| `new` | A new part |
| `used` | A part of unknown age that the log hasn't seen, as at a mooring's first inspection |
| `from:B3/C2` | The part that was C2 at B3's last inspection before this day |
| `from:B3/C2@2024-10-07` | The part that was C2 at that inspection, such as one that's now ashore |
| `rev` | The chain was turned end for end. |
| `cut:0/2` | 0 m was cut from the bottom and 2 m from the top, as it hangs after any turning. |
| `2025-10-06 B7: lifted` | The whole mooring was taken ashore. |

A part that a line leaves out has gone ashore. Upper and lower case are the same, and `#` starts a
comment. Numbers have up to four digits, and then one decimal for millimeters or two for meters.
python/shorthand.py is the Python module that writes and reads single lines.

A part with no `new`, `used` or `from:` has *moved* if the chains before it on its line add up to
another length than on the mooring's previous line. Every report treats it as if it were marked
`from:` its old place. **A move shows only in the length of chain below,** so none is seen when two
shackles swap places with no chain between them.

## The work list
A part is at its limit when any spot is down to `--limit` percent of its size. The work is **now**
if a part has measured that thin, or has been borrowed since the mooring's last line. It's **this
winter** if a part is expected to get there by `--until`, **measure** if some part's rate isn't
known yet, a spot needs measuring again or a part was left off, and otherwise **later**.

`mm` is the least that the spot has ever measured, and `measured` is when it was last measured.
Forecasts are straight lines through the measurements, and NOTES.md says how they're drawn. A rate
comes from measuring the same spot twice, so measure a chain at the same heights each year, as well
as where it's thinnest.

A measured spot needs measuring again unless it has two measurements at least 180 days apart since
its part was last fitted, moved, turned or cut, and its latest is at most 1,095 days before the
deadline. A `new` part's full size counts as a measurement on the day that it was new.

When a chain is only turned, two measured spots that swapped heights are partners. If both were
watched for 180 days where they hung before, each wears at the other's old rate from the turn, or at
its own since then if that's faster. One measurement after the turn can raise the rate, if it's
thinner than what the old rate would have left at the turn. Once a spot with a partner has been
watched for 180 days since the turn, its rate comes from those measurements alone. So measure a
chain at heights that mirror each other, such as both ends and the middle.

Going ashore needs no mark, so a part can drop off a line by mistake. If a mooring's last line has
neither a part from the line before nor its label, the work list and the sheet say so until the next
line, as in `S1 was left off on 2026-10-01`. That has two limits. A replacement under a different
label is warned of too, and a part that's left off a mooring's first line can't be noticed.

A lifted mooring gets no row. If a part that came ashore with it is at its limit, a line after the
table says so, as in `A is lifted: C1 is at its limit`. That lasts until the mooring is laid again,
the part is borrowed, or the deadline is more than 730 days after the lift. **`work` doesn't
forecast a lifted mooring,** so it says nothing of a part there that's only near its limit.

## The plan
`plan` takes `--limit` and `--until` as `work` does. `--date` is the day of the work, which has to
be after every line and not after the deadline. Each mooring for "now" or "this winter" gets a line,
in the work list's order, that can be added to the logs once the work is done. A part that's at its
limit, is due by the deadline or has been lent gets the first of these that serves:

1. `rev`, if it's a chain that's still there, all its measured spots would trade rates with their
   partners and were last measured at most 1,095 days before the deadline, and it would then last.
2. `from:` a spare of the same kind, size and length that would last at its own fastest rate and at
   the old part's. The one whose thinnest spot is thickest is taken.
3. `from:` and `cut:`, if it's a chain that can be cut from a longer spare of the same size. Cuts
   are chosen last, from the spares that the whole plan's first two steps have left.
4. `new`, which goes on the order.

A spare is a part that the logs show ashore. It can't be one that the work list says was left off,
or that came ashore in the 365 days before the work with a mooring that's still lifted. Nor can it
have come ashore more than 180 days after it was last measured, unless that was by a `lifted` line,
since the crew may have found it worn out. The metal that's fitted has to have a measured spot, and
none that needs measuring again.

A lifted mooring gets no line. But if a part that's kept for it wouldn't last once fitted again on
`--date`, a new one goes on the order, and the plan says `# A is lifted: replace C1`.

A cut takes all the excess off the bottom or the top, as the spare last hung, and the rest is fitted
unturned. A spot exactly at the cut is kept. The kept spots have to last at their own fastest rate
and at the old part's, however thin the offcut is. The cut that wastes the least chain is taken, and
then the one whose thinnest kept spot is thickest.

The plan has limits:
- It cuts only spares, and only at one end. The offcut is scrap.
- The metal beside a cut may never have been measured, so **measure the new end before fitting it.**
- The work list gives a chain that was just fitted its fastest rate, even if that's the offcut's.
  The plan passes over a cut that this would make due by the deadline, so that it leaves no work for
  this winter.
- It can't know that a spare was scrapped, or was condemned within 180 days of its last measurement,
  so check that each is still in the yard and sound.
- It doesn't put back a part that was left off. Like any line, the plan's ends that warning, and a
  later plan may then take the part for a spare.

## What's proved, and what's only tested
The proofs start from a log's lines as the reader takes them, and stop before anything is printed.
They cover the runs that finish, and don't rule out a crash.

Proved, of following the parts:
- A part is never in two moorings at once, and is never listed twice on one day. It counts as in the
  water exactly if the last line to list it is still its mooring's latest.
- An unmarked entry is filed with the part that had its label at the mooring's previous inspection,
  and a `from:` entry with the part that its mark names. Every entry of an accepted log is filed.
- When a chain is marked `rev` or `cut:`, each measurement stays with the metal that was measured.
  Listing a part again, or taking it ashore, changes none of its earlier measurements.
- Each entry is filed with the length of the chains before it on its line. A part counts as moved
  exactly if it's marked `from:`, or that length has changed since it was last listed.
- An entry marked `new` or `used` starts a history of its own, and adds nothing to any other.
- A log with an unreadable line or a senseless field is refused. An unmarked or borrowed entry is
  accepted exactly if its mark names a part that's free to be there, and its kind, size, length and
  measurements fit that part's history. NOTES.md has those rules.

Proved, of the work list:
- Every part in the water has a row for its mooring. The part that the row names is in that mooring,
  and none there is forecast to reach its limit sooner.
- The work is "now" exactly if a part on the mooring's last line has been borrowed, or one in the
  mooring has ever measured at its limit on metal that hasn't been cut off. If a part is forecast to
  get there by the deadline, it's "now" or "this winter".
- If nothing has been borrowed, is at its limit or is due, the work is "later" exactly if no part's
  forecast is unknown, no measured spot needs measuring again, and the mooring's last line left no
  part off. That a part with no measurements gets an unknown forecast is only tested.
- The two measurements that vouch for a spot were taken at its present height above the seabed, as
  the lines give it, and the spot has been at that height on every line since.
- A mooring's row has a note for each part that its last line left off.
- A part is named after the table exactly if metal that's still on it has measured at its limit, it
  came ashore at most 730 days before the deadline with a mooring that's still lifted, and it hasn't
  been borrowed since. The day that it came ashore, and the order of those lines, are only tested.
- A spot's thickness is the least that was measured on that metal of that part. Given the spot's
  rate and when it was measured, its date is the last day in the water before a straight line goes
  below the limit. A part's date is no later than any of its spots'. Which spot a row shows is only
  tested.
- If a spot trades rates with its partner, that line bends at the turn, from the old rate to the new
  one. Such a spot always needs measuring again, so "later" never rests on a traded rate. No spot
  trades rates if its chain was fitted, moved or cut with the turn, or has been since.
- The rate of a series of measurements is the fastest average from any of them to the latest.
  Making that series, counting the days to a turn, finding partners, the loss since a turn and
  choosing whose rate a spot gets are only tested.

Proved, of the remedies that a plan chooses:
- A mooring with a part that's at its limit or due by the deadline is chosen for the plan, and each
  part in a chosen mooring is considered. A part is left as it is exactly if it's still there and
  lasts.
- No spare is fitted twice, whether whole or cut. The logs show each one ashore, and the work list
  doesn't say that it was left off. Nor is it being kept for a lifted mooring.
- Each spare came ashore by a `lifted` line, or at most 180 days after it was last measured. The day
  that it came ashore is only tested.
- A chain is only turned if each measured spot still on it was last measured at most 1,095 days
  before the deadline.
- Once any cut is made, a spare has the kind, size and length that its place asks for. Reading those
  from the mooring's last line, and finding the places of lent parts, are only tested.
- A cut only ever takes the place of an order, and changes no other remedy.
- A cut is at one end of a chain, and keeps no spot that has ever measured at its limit.

Only tested:
- That a chain which the plan turns, or a spare which it fits whole or cut, will last. The same goes
  for a spare having no spot that needs measuring again, and a whole spare having none at its limit.
- That the histories match the real metal, and that a true log is accepted. A model crew turns,
  cuts, swaps, borrows and replaces chains and shackles, lifts moorings and writes the log.
- Rates and dates from start to finish, ties, the order of the rows, the other notes, the order and
  wording of all notes, and all printing. The crew's own records have to give the same work list,
  sheets and measurements in each table.
- That no measured metal wears out before the deadline in a mooring that's left for "later". This is
  tested on new and used chains that are turned, cut, borrowed and kept ashore, wear steadily
  wherever they hang, and are measured exactly. It's also tested on chains and shackles that change
  places in a mooring, where the wear is steady at each height above the seabed.
- That a spot which trades rates, was measured 180 days or more after the turn, and would wear out
  by the deadline makes the work "now" or "this winter". This too is tested with steady wear.
- That with a plan's lines added, the logs are accepted and no mooring is for "now" or "this
  winter".
- What a plan orders for lifted moorings, and that no work is left if they're laid again with it.
- Whether a plan turns a chain, fits a spare, cuts one or orders new, which spare and which end it
  takes, and its lines and order. The crew's own records have to give the same plan.
- Which line is blamed for a conflict, and the day that a part went ashore, against a plain model of
  the marks on random logs.
- That the same lines in any order give the same reports.
- Splitting a file into lines, refusing a future date, the default deadline, a plan's `--date` and
  the exit codes.
- The Python module, the reader, and that the two agree, on generated and damaged lines.

Checked on every run: each line that Python writes for a sheet or a plan is read back before it's
printed.
