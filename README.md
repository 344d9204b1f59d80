# Mooring chain history reader

Reads a harbor's mooring inspections, and follows each chain and shackle as it's turned, shortened
and moved between buoys. It prints wear histories and a winter work list.

Build it with `stet build`, which needs Python 3.11 and a C compiler. The program is tmp/main, and
needs the folder main.foreign beside it.

    tmp/main check example/harbor.log
    tmp/main history example/harbor.log --mooring B7
    tmp/main work example/harbor.log --limit 80 --until 2027-11-01
    tmp/main sheet example/harbor.log --date 2027-10-04
    tmp/main compare example/harbor.log

| Command | What it prints |
|-|-|
| `check` | Whether the logs make sense. `history`, `work` and `sheet` make the same checks first. |
| `history` | A table for each part, with a column for each measured spot. A spot is named by its distance from the end that was first at the seabed. |
| `work` | For each mooring, the part expected to reach its limit first, with the most urgent on top. |
| `sheet` | A line for each mooring as it stands, for the crew to fill in. Python writes these. |
| `compare` | Any line that the old Python reader takes differently from this one. |

Each takes one or more files, whose lines may be in any order. The exit code is 1 for a fault in a
log, 2 for a wrong option or a file that can't be read, and 3 if the output couldn't be written.

## The shorthand
A line describes one mooring, from the seabed to the buoy, as it was left after that day's work.

    2025-10-06 B7: C1 32x10 31.7@0 30.6@10; S1 25 24.2; C2 20x6 from:B3/C2 cut:0/2 18.5@0 18.8@4

| Write | For |
|-|-|
| `C2 20x6` | A chain labeled C2, 20 mm thick when new and now 6 m long |
| `S1 25` | A shackle labeled S1, 25 mm thick when new |
| `18.8@4` | 18.8 mm, measured 4 m up the chain. On a shackle, write just `24.2`. |
| no mark | The same metal that had this label at the mooring's last inspection |
| `new` | A new part |
| `used` | A part of unknown age that the log hasn't seen, as at a mooring's first inspection |
| `from:B3/C2` | The part that was C2 at B3's last inspection before this day |
| `from:B3/C2@2024-10-07` | The part that was C2 at that inspection, such as one that's now ashore |
| `rev` | The chain was turned end for end. |
| `cut:0/2` | 0 m was cut from the bottom and 2 m from the top, as it hangs after any turning. |
| `2025-10-06 B7: lifted` | The whole mooring was taken ashore. |

A part that a line leaves out has gone ashore. Upper and lower case are the same, and `#` starts a
comment. Numbers have up to four digits, and then one decimal for millimeters or two for meters.
python/shorthand.py is the Python module that writes and reads single lines.

## The work list

    mooring  work     part       size    mm  measured    mm/year  reaches limit  notes
    B9       now      S1         28.0  22.4  2025-10-07     1.19  already
    B3       measure  S1         25.0  23.0  2025-10-06     0.70  2030-01-13     C2 has no rate yet
    B7       later    C2 at 0 m  20.0  18.5  2025-10-06     1.10  2028-01-11

A part is at its limit when any spot is down to `--limit` percent of its size. The work is **now** if
a part has measured that thin, or was borrowed and not replaced. It's **this winter** if a part is
expected to get there by `--until`, **measure** if some part's rate isn't known yet, and otherwise
**later**. Forecasts are straight lines through the measurements, and NOTES.md says how they're drawn.

## What's proved, and what's only tested
Proved:
- In a part's history, each stay ends before or as the next begins, and no two entries are on one
  day. A mooring is only said to hold a part whose latest stay is there and hasn't ended.
- From each entry in a part's history to the next, every height on the chain maps to the metal that
  the `rev` and `cut:` marks brought there. Adding an entry to a part, or taking it ashore, changes
  none of its earlier measurements.
- An entry marked `new` starts a history that holds only that entry, and adds nothing to any other.
- Of a mooring's forecasts, the one that's chosen is the soonest. If any is worn out, or due by the
  deadline, the work is "now" or "this winter".

Only tested:
- Which part an unmarked or borrowed entry is about, and that the histories match the real metal.
  A model crew turns, cuts, swaps and replaces chains, and every measurement has to end up on the
  link that was measured.
- Refusing bad logs, working out rates and dates, finding all of a mooring's parts, and printing.
- The Python module, and that the two readers agree, on generated and damaged lines.

Checked on every run: each line that Python writes for a sheet is read back before it's printed.
