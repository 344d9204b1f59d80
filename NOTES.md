# Notes

## Rules that must always hold
1. A part is never in two moorings at once.
2. Turning a chain end for end, or shortening it, keeps each measurement with the metal that was
   measured.
3. A new replacement never inherits the wear of the part it replaced.
4. The work list names the part of each mooring that is expected to reach its limit first, and a
   part that is already at its limit is never left for another winter.
5. A log that contradicts itself is refused, with the line at fault. No report is made from it.
6. A line, less its comment, means the same to the command as it did to the Python reader.
7. If new parts start at their size, and metal wears steadily wherever it hangs and is measured
   exactly, no measured spot in a mooring that's left for "later" goes below its limit before the
   deadline. That goes for parts that were turned, cut or borrowed too, and for those that change
   places, if the wear is steady at each height above the seabed.
8. A mooring whose last line left a part off is never left for "later", and its row names that part.
9. With a plan's lines added to the logs, once their day has come, the logs are accepted, and no
   mooring is for "now" or "this winter" at the plan's limit and deadline.
10. A plan never fits one spare twice, or takes a part that's in the water or reported left off.
11. A cut only ever takes the place of an order. It leaves just the size and length of its place,
    and keeps no spot that has measured at its limit.

## Other rules that a user would notice
These add to what SPEC.md and README.md say.

Checking a log:
- A line, and so a comment, ends with LF, CR LF or a CR by itself.
- Every unreadable line is reported, and so is the first senseless field of each entry. If there are
  none, only the earliest conflict between lines is, since later ones may just follow from it.
- A mooring has at most one line a day, and no line is dated later than tomorrow in UTC.
- A line has one measurement for each spot, and so one for a shackle.
- A measurement above 110% of the part's size is refused, and so is one below 95% on a `new` part.
- A spot may measure up to 1 mm more than its thinnest so far. More is refused, as a sign of a turn
  or a replacement that wasn't marked. Only measurements of exactly the same spot are compared.
- A part keeps its kind and size, and its length changes only by what `cut:` says.
- A part that's `new` or `used` can't also be marked `rev` or `cut:`.
- A chain is never split in two. An offcut that goes back into service is entered as `used`.

Borrowing:
- A part leaves the lender on the day that it's borrowed, even if the lender has no line that day.
  The lender's next line can't list it unmarked.
- If the lender's last line replaced the part, and the old one is still ashore, `from:` needs a date
  to say which of the two is meant.
- A part that's in the water can only be borrowed from the place where it is.

Forecasts:
- Only time in the water counts as wear.
- A spot's rate is the fastest average from any earlier measurement to its latest, so two that are a
  few days apart can give an alarming rate. Each counts as the least that the spot had measured by
  then. A spot that wasn't measured when its part was `new` starts at the part's full size.
- Until a spot has two such points since its part was last fitted, moved, turned or cut, it gets the
  *part's fastest rate*. That's the fastest of any spot, even one that has been cut off, by all of
  its measurements.
- On a `used` part whose other spots show no wear, a spot that has been measured only once has an
  unknown rate.
- Dates are rounded to the earlier day, and may be in the past if nobody has measured since. A date
  is always one on which the part is in the water.

Turned chains, whose rules come before those above:
- If the last line to fit, move, turn or cut a chain only turned it, two measured spots that swapped
  heights are *partners*, whenever they were measured. A middle spot is its own partner. A
  measurement on that line counts both before and after the turn.
- Once a spot with a partner has two measurements 180 days apart since the turn, its rate comes from
  those since the turn alone.
- Until then it *trades rates*, if both partners had two measurements 180 days apart where they hung
  before. A `new` part's size counts as one. The spot wears at its old rate up to the turn, and is
  due by then if that brings it to the limit. After the turn, it wears at the fastest of these,
  which is the rate that the list shows:
  - Its partner's old rate.
  - Its own rate since the turn, which takes two measurements.
  - Its loss from the turn to its latest measurement, over the days between them, or over 180 if
    that's more. Its thickness at the turn is taken to be what its old rate would have left, rounded
    up to 0.1 mm.
- An old rate is the spot's rate on the day of the turn, without that turn. So after an earlier
  turn, it comes from the measurements between the two.

The work list's rows and notes:
- A part with a date is named before one whose rate is unknown, and the notes name the latter. A tie
  goes to the part with the smaller share of its size left. A `new` part that has never been
  measured counts as whole there, and any other part with no measurement as the thinnest.
- A mooring whose parts have all been borrowed heads the list.
- The notes begin with loans, and then the parts that were left off, in the earlier line's order and
  by its labels. A sheet or a plan has both as comments above the mooring's line.
- A part that was lent and not replaced counts as left off, but one that only changed its label
  doesn't.
- The notes end with the spots to measure again, whatever the work is, by their present heights in
  rising order. A spot that has been cut off needs no measuring. A part gets no such note if it's at
  its limit, or if none of the spots still on it has a rate.

Lifted moorings:
- A lifted mooring has no line in a sheet.
- The work list and the plan name lifted parts by mooring, and then from the seabed up. The work
  list does so after a blank line, and the plan just before the order.
- A second `lifted` line doesn't change when they came ashore.
- A lifted part that wouldn't last is never turned, or replaced by a spare.

The plan:
- `--date` has to be after `lifted` lines too. A fault in the logs is reported before a wrong date.
- Each mooring's places are taken from the seabed up, with the kind, size and length that its last
  line gave them.
- A part *lasts* if it's neither at its limit nor due by the deadline, so one with no rate lasts.
- It doesn't matter how thin an offcut is, or how long ago it was measured. Whether the kept spots
  need measuring again is judged before the plan's own cut.
- A spare is judged as if each spot had worn at the faster rate for all its time in the water since
  it was last measured. A lent part's fastest rate includes what was measured after the loan.
- What the plan itself takes off isn't a spare yet. Nor is a part that the work list says was left
  off, even if it has since been in another mooring.
- A measurement of any spot counts toward the 180 days before a spare came ashore. One that came
  ashore by a `lifted` line needs none in those days, even if its mooring has been laid again.
- Of two spares that are as good, whole or cut, the first in the history is taken. Of two cuts of
  one spare, it's the one at the bottom. Places get their cuts in the plan's order.
- The order comes last, with chains first, by rising size and then length.
