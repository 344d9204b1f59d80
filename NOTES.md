# Notes

## Open questions about the spec
- **What does the harbor's shorthand look like?** The spec gives no sample, so this project defines
  one. Real logs may need converting.
- **Which Python code does the command still call?** The spec has it both replace the Python reader
  and call Python. Logs are read in Stet. Python's writer writes the inspection sheets, and its
  reader is kept so that the two readers can be compared on a real log.
- **What is a part's limit?** Taken as 80% of its size when new, for chains and shackles alike,
  unless an option says otherwise. The harbor should confirm that figure before relying on a list.
- **Are measurements taken before or after the day's work?** Taken as after: a line describes the
  mooring as it was put back, so heights and cuts count from the end that is now at the seabed.
- **How long can a spot that showed no wear be trusted?** Taken as forever, since the spec gives no
  interval. Two equal measurements, even a day apart and just above the limit, keep a part at "not
  wearing" however many years go by unmeasured. The harbor may want a greatest age for those. Or
  equal measurements could count as up to 0.1 mm of wear, with "measure" as the work if that pace
  would reach the limit by the deadline.
- **Can a part that was just turned or moved be left for "later"?** Taken as yes, on the rates that
  it has shown so far, which may be too slow for where it now hangs. A new chain that loses 1.5 mm a
  year at the seabed, and is turned after a year with only that end measured, shows 0.75 a year
  later. The safer rule is "measure" until each spot has been measured twice where it now hangs.
- **Should a part that comes ashore need a mark?** Taken as no, so a part that's left off a line by
  mistake leaves the work list without a word, even if it's worn out. A remark in the middle of a
  line does that, as in `C1 20x8 # kinked; S1 20 14`. Likewise, a lender is no longer "now" once it
  has a line without the borrowed part, replaced or not. A mark would let such lines be refused.

## Rules that must always hold
1. A part is never in two moorings at once.
2. Turning a chain end for end, or shortening it, keeps each measurement with the metal that was
   measured.
3. A new replacement never inherits the wear of the part it replaced.
4. The work list names the part of each mooring that is expected to reach its limit first, and a
   part that is already at its limit is never left for another winter.
5. A log that contradicts itself is refused, with the line at fault. No report is made from it.
6. A line means the same to the command as it did to the Python reader.

## Other rules that a user would notice
Checking a log:
- A line, and so a comment, ends with LF, CR LF or a CR by itself.
- Every unreadable line is reported, and so is the first senseless field of each entry. If there are
  none, only the earliest conflict between lines is, since later ones may just follow from it.
- A mooring has at most one line a day, and no line is dated later than tomorrow in UTC.
- A line has one measurement for each spot, and so one for a shackle.
- A measurement above 110% of the part's size is refused, and so is one below 95% on a `new` part.
- A spot may measure up to 1 mm more than its thinnest so far. More is refused, as a sign of a turn
  or a replacement that wasn't marked. Only measurements of exactly the same spot are compared.
- A part keeps its kind and size, and its length changes only by what `cut:` says.
- A part that's `new` or `used` can't also be marked `rev` or `cut:`.
- A chain is never split in two. An offcut that goes back into service is entered as `used`.

Borrowing:
- A part leaves the lender on the day that it's borrowed, even if the lender has no line that day.
  The lender's next line can't list it unmarked.
- If the lender's last line replaced the part, and the old one is still ashore, `from:` needs a date
  to say which of the two is meant.
- A part that's in the water can only be borrowed from the place where it is.

Forecasts:
- A spot's thickness is the least that it has ever measured. Only time in the water counts as wear.
- A spot's rate is the fastest average from any earlier measurement to its latest, so two that are a
  few days apart can give an alarming rate. A spot that wasn't measured when its part was `new`
  starts at the part's full size.
- Until a spot has two such points since its part was last fitted, moved, turned or cut, it gets the
  fastest rate of any spot on that part, even one that has been cut off.
- On a `used` part, a spot that has been measured only once may be wearing faster than that. The
  notes ask for it to be measured again, and until it is, its mooring isn't left for "later". If the
  other spots show no wear, its rate is unknown.
- Dates are rounded to the earlier day, and may be in the past if nobody has measured since. A date
  is always one on which the part is in the water.
- A part with a date is named before one whose rate is unknown, and the notes name the latter. A tie
  goes to the part with the smaller share of its size left. A `new` part that has never been measured
  counts as whole there, and any other part with no measurement as the thinnest.
- By default, parts have to last until the 1 November after this winter. From 1 April, "this winter"
  is the coming one.
- A lifted mooring isn't on the work list or the sheets. One whose parts have all been borrowed heads
  the work list.
