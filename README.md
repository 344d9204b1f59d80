# Mooring chain history reader

Reads a harbor's mooring inspections, and follows each chain and shackle as it's turned, shortened
and moved between buoys. It prints wear histories and a winter work list.

Build it with `stet build`, which needs Python 3.11 and a C compiler. The program is tmp/main, and
needs the folder main.foreign beside it.

    tmp/main check example/harbor.log
    tmp/main history example/harbor.log --mooring B7
    tmp/main work example/harbor.log --limit 80 --until 2027-11-01
    tmp/main sheet example/harbor.log --date 2027-10-04
    tmp/main compare example/harbor.log

| Command | What it prints |
|-|-|
| `check` | Whether the logs make sense. `history`, `work` and `sheet` make the same checks first. |
| `history` | A table for each part, with a column for each measured spot. A spot is named by its distance from the end that was first at the seabed. |
| `work` | For each mooring, the part expected to reach its limit first, with the most urgent on top. |
| `sheet` | A line for each mooring as it stands, for the crew to fill in. Python writes these. |
| `compare` | Any line that the old Python reader takes differently from this one. |

Each takes one or more files, whose lines may be in any order. The exit code is 1 for a fault in a
log, 2 for a wrong option or a file that can't be read, and 3 if the output couldn't be written. A
closed pipe, as with `| head`, ends it quietly with 141.

## The shorthand
A line describes one mooring, from the seabed to the buoy, as it was left after that day's work.

    2025-10-06 B7: C1 32x10 31.7@0 30.6@10; S1 25 24.2; C2 20x6 from:B3/C2 cut:0/2 18.5@0 18.8@4

| Write | For |
|-|-|
| `C2 20x6` | A chain labeled C2, 20 mm thick when new and now 6 m long |
| `S1 25` | A shackle labeled S1, 25 mm thick when new |
| `18.8@4` | 18.8 mm, measured 4 m up the chain. On a shackle, write just `24.2`. |
| no mark | The same metal that had this label at the mooring's last inspection |
| `new` | A new part |
| `used` | A part of unknown age that the log hasn't seen, as at a mooring's first inspection |
| `from:B3/C2` | The part that was C2 at B3's last inspection before this day |
| `from:B3/C2@2024-10-07` | The part that was C2 at that inspection, such as one that's now ashore |
| `rev` | The chain was turned end for end. |
| `cut:0/2` | 0 m was cut from the bottom and 2 m from the top, as it hangs after any turning. |
| `2025-10-06 B7: lifted` | The whole mooring was taken ashore. |

A part that a line leaves out has gone ashore. Upper and lower case are the same, and `#` starts a
comment. Numbers have up to four digits, and then one decimal for millimeters or two for meters.
python/shorthand.py is the Python module that writes and reads single lines.

## The work list

    mooring  work     part       size    mm  measured    mm/year  reaches limit  notes
    B9       now      S1         28.0  22.4  2025-10-07     1.19  already
    B7       measure  C2 at 0 m  20.0  18.5  2025-10-06     1.10  2028-01-11     measure C2 again at 0 m, 4 m
    B3       measure  S1         25.0  23.0  2025-10-06     0.70  2030-01-13     C2 has no rate yet

A part is at its limit when any spot is down to `--limit` percent of its size. The work is **now** if
a part has measured that thin, or has been borrowed since the mooring's last line. It's **this
winter** if a part is expected to get there by `--until`, **measure** if some part's rate isn't known
yet, a spot needs measuring again or a part was left off, and otherwise **later**.

`mm` is the least that the spot has ever measured, and `measured` is when it was last measured.
Forecasts are straight lines through the measurements, and NOTES.md says how they're drawn. A rate
comes from measuring the same spot twice, so measure a chain at the same heights each year, as well
as where it's thinnest.

A measured spot needs measuring again unless it has two measurements at least 180 days apart since
its part was last fitted, turned or cut, and its latest is at most 1,095 days before the deadline.

Going ashore needs no mark, so a part can drop off a line by mistake. If a mooring's last line has
neither a part from the line before nor its label, the work list and the sheet say so until the next
line, as in `S1 was left off on 2026-10-01`. That has two limits. A replacement under a different
label is warned of too, and a part that's left off a mooring's first line can't be noticed.

## What's proved, and what's only tested
The proofs start from a log's lines as the reader takes them, and stop before anything is printed.
They cover the runs that finish, and don't rule out a crash.

Proved, of following the parts:
- In a part's history, each stay ends before or as the next begins, and no two entries are on one
  day. A part counts as in the water exactly if its last entry is on that mooring's latest line.
- An unmarked entry is filed with the part that had its label at the mooring's previous inspection,
  and a `from:` entry with the part that its mark names. Every entry of an accepted log is filed.
- From each entry in a part's history to the next, every height on the chain maps to the metal that
  the `rev` and `cut:` marks brought there. Adding an entry to a part, or taking it ashore, changes
  none of its earlier measurements.
- An entry marked `new` or `used` starts a history of its own, and adds nothing to any other.
- A log with an unreadable line or a senseless field is refused. An unmarked or borrowed entry is
  accepted exactly if its mark names a part that's free to be there, and its kind, size, length and
  measurements fit that part's history. NOTES.md has those rules.

Proved, of the work list:
- Every part in the water has a row for its mooring. The part that the row names is in that mooring,
  and none there is forecast to reach its limit sooner.
- The work is "now" exactly if a part on the mooring's last line has been borrowed, or one in the
  mooring has ever measured at its limit on metal that hasn't been cut off. If a part is forecast to
  get there by the deadline, it's "now" or "this winter".
- The work is "later" exactly if none of those holds, no part's forecast is unknown, no measured spot
  needs measuring again by the rule above, and the mooring's last line left no part off.
- A mooring's row has a note for each part that its last line left off.
- A spot's thickness is the least that was measured on that metal of that part. Given the spot's
  rate and when it was measured, its date is the last day in the water before a straight line goes
  below the limit. A part's date is no later than any of its spots'.
- The rate of a series of measurements is the fastest average from any of them to the latest.
  Making that series, and choosing whose rate a spot gets, are only tested.

Only tested:
- That the histories match the real metal, and that a true log is accepted. A model crew turns,
  cuts, swaps, borrows and replaces chains and shackles, lifts moorings and writes the log.
- Rates and dates from start to finish, ties, the order of the rows, the other notes, the order and
  wording of all notes, and all printing. The crew's own records have to give the same work list,
  sheets and measurements in each table.
- That no measured metal wears out before the deadline in a mooring that's left for "later". This is
  tested on new and used chains that are turned, cut, borrowed and kept ashore, wear steadily
  wherever they hang, and are measured exactly.
- Which line is blamed for a conflict, and the day that a part went ashore, against a plain model of
  the marks on random logs.
- That the same lines in any order give the same reports.
- Splitting a file into lines, refusing a future date, the default deadline and the exit codes.
- The Python module, the reader, and that the two agree, on generated and damaged lines.

Checked on every run: each line that Python writes for a sheet is read back before it's printed.
