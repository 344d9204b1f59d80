# Notes

## Open questions about the spec
None.

## Rules that must always hold
1. A part is never in two moorings at once.
2. Turning a chain end for end, or shortening it, keeps each measurement with the metal that was
   measured.
3. A new replacement never inherits the wear of the part it replaced.
4. The work list names the part of each mooring that is expected to reach its limit first, and a
   part that is already at its limit is never left for another winter.
5. A log that contradicts itself is refused, with the line at fault. No report is made from it.
6. A line means the same to the command as it did to the Python reader.
7. If new parts start at their size, and metal wears steadily wherever it hangs and is measured
   exactly, no measured spot in a mooring that's left for "later" goes below its limit before the
   deadline. That goes for parts that were turned, cut or borrowed too, and for those that change
   places, if the wear is steady at each height above the seabed.
8. A mooring whose last line left a part off is never left for "later", and its row names that part.
9. With a plan's lines added to the logs, once their day has come, the logs are accepted, and no
   mooring is for "now" or "this winter" at the plan's limit and deadline.
10. A plan never fits one spare twice, or takes a part that's in the water or reported left off.
11. A cut only ever takes the place of an order. Every turn and every whole spare that the plan
    would have without cuts stays.
12. A cut spare has just the size and length of its place, and keeps no spot that has measured at
    its limit.

## Other rules that a user would notice
Checking a log:
- A line, and so a comment, ends with LF, CR LF or a CR by itself.
- Every unreadable line is reported, and so is the first senseless field of each entry. If there are
  none, only the earliest conflict between lines is, since later ones may just follow from it.
- A mooring has at most one line a day, and no line is dated later than tomorrow in UTC.
- A line has one measurement for each spot, and so one for a shackle.
- A measurement above 110% of the part's size is refused, and so is one below 95% on a `new` part.
- A spot may measure up to 1 mm more than its thinnest so far. More is refused, as a sign of a turn
  or a replacement that wasn't marked. Only measurements of exactly the same spot are compared.
- A part keeps its kind and size, and its length changes only by what `cut:` says.
- A part that's `new` or `used` can't also be marked `rev` or `cut:`.
- A chain is never split in two. An offcut that goes back into service is entered as `used`.

Borrowing:
- A part leaves the lender on the day that it's borrowed, even if the lender has no line that day.
  The lender's next line can't list it unmarked.
- If the lender's last line replaced the part, and the old one is still ashore, `from:` needs a date
  to say which of the two is meant.
- A part that's in the water can only be borrowed from the place where it is.

Forecasts:
- A spot's thickness is the least that it has ever measured. Only time in the water counts as wear.
- A spot's rate is the fastest average from any earlier measurement to its latest, so two that are a
  few days apart can give an alarming rate. A spot that wasn't measured when its part was `new`
  starts at the part's full size.
- Until a spot has two such points since its part was last fitted, moved, turned or cut, it gets the
  fastest rate of any spot on that part, even one that has been cut off. That's the *part's fastest
  rate*, and is drawn from all its measurements. Spots with partners have their own rules, below.
- On a `used` part whose other spots show no wear, a spot that has been measured only once has an
  unknown rate.
- Dates are rounded to the earlier day, and may be in the past if nobody has measured since. A date
  is always one on which the part is in the water.
- A part with a date is named before one whose rate is unknown, and the notes name the latter. A tie
  goes to the part with the smaller share of its size left. A `new` part that has never been
  measured counts as whole there, and any other part with no measurement as the thinnest.
- By default, the limit is 80% for chains and shackles alike, and parts have to last until the
  1 November after this winter. From 1 April, "this winter" is the coming one.
- A mooring whose parts have all been borrowed heads the work list.

Turned chains:
- If the last line to fit, move, turn or cut a chain only turned it, two measured spots that swapped
  heights are *partners*, whenever they were measured. A middle spot is its own partner. A line that
  moves a chain as it turns it, or has `from:` or `cut:` as well as `rev`, makes no partners.
- A measurement on that line counts both before and after the turn.
- Once a spot with a partner has two measurements 180 days apart since the turn, its rate comes from
  those since the turn alone. As ever, each counts as the least that the spot had measured by then.
- Until then it *trades rates*, if both partners had two measurements 180 days apart where they hung
  before. A `new` part's size counts as one. The spot wears at its old rate up to the turn, and then
  at its partner's old rate, or its own since the turn if that's faster. The list shows the rate
  after the turn. A rate of its own takes two measurements since the turn.
- While a spot trades rates, its thickness at the turn is taken to be what its old rate would have
  left by then, rounded up to 0.1 mm. Its rate after the turn is at least its loss from that to its
  latest thickness, over the days from the turn to that measurement, or over 180 if that's more.
- An old rate is the spot's rate on the day of the turn, without that turn. So after an earlier
  turn, it comes from the measurements between the two.
- A spot that its old rate brings to the limit by the day of the turn is due then, whatever rate
  follows.

Spots to measure again:
- A measured spot that hasn't been cut off needs measuring again unless both of these hold. While
  any spot does, its mooring's work is at least "measure".
  - It has two measurements at least 180 days apart, both on or after the line that last fitted its
    part (`new`, `used` or `from:`), moved it, turned it or cut it. A `new` part's full size counts
    as a measurement on the day that it was new.
  - Its latest measurement is at most 1,095 days before the deadline.
- Rows of every kind of work end with a note for each such part: `measure C1 again at 0 m, 6 m`,
  with the present heights in rising order, or `measure S1 again` for a shackle.
- A part gets no such note if it's at its limit, or if none of the spots still on it has a rate.

Parts that were left off:
- A part on a mooring's last line but one was left off if the last line has neither that part, under
  any label, nor its label. That includes a part that was lent and not replaced. The mooring's work
  is then at least "measure", until its next line.
- Each gets a note such as `S1 was left off on 2026-10-01`, with its label on the earlier line and
  the date of the last. These come in the earlier line's order, after the notes of loans and before
  all others. The sheet has them as comments, after the mooring's loans.

Lifted moorings:
- A lifted mooring has no row in the work list, and no line in a sheet or a plan.
- Its parts are those that came ashore with it and haven't been borrowed since. They're taken by
  mooring name, and then from the seabed up. A second `lifted` line doesn't change when they came
  ashore.
- If one is at its limit, and came ashore at most 730 days before the deadline, `work` says
  `A is lifted: C1 is at its limit`. These lines follow the table and one blank line.
- If the plan keeps one for its mooring, and it wouldn't last if it were fitted again with `from:`
  on `--date`, a new one like it is ordered. It's never turned, or replaced by a spare. Just before
  the order, the plan says `# A is lifted: replace C1`.

The plan:
- `--date` has to be after every line, even a `lifted` one, and not after the deadline. A fault in
  the logs is reported before a wrong date.
- The moorings for "now" and "this winter" are taken in the work list's order, each from the seabed
  up. A part *lasts* if it's neither at its limit nor due by the deadline, so one with no rate
  lasts.
- Each part that doesn't last, or has been lent, gets the first of these that serves:
  1. It's turned, if it's a chain that's still there, every measured spot still on it would trade
     rates and was last measured at most 1,095 days before the deadline, and it would then last.
  2. A spare is fitted, unturned, of the kind, size and length on the mooring's last line. It has to
     last with every spot wearing at the faster of the spare's fastest rate and the old part's, for
     all its time in the water since that spot was last measured. A lent part's fastest rate
     includes what was measured after the loan. The spare whose thinnest remaining spot is thickest
     is taken, and on a tie the first in the history.
  3. A new one like it is ordered, unless it's a chain that can be cut from a spare, as below.
- A *spare* is a part that the logs show ashore. To be fitted whole, it needs a measured spot left
  and none that needs measuring again. What the plan itself takes off isn't ashore yet.
- A part that the work list says was left off isn't a spare, even if it has since been in another
  mooring.
- Nor is a part that came ashore with its mooring 365 days or less before `--date`, unless that
  mooring has been laid again since. A second `lifted` line doesn't restart the count.
- Nor is one that came ashore more than 180 days after it was last measured at any spot, unless it
  came ashore by a `lifted` line. That holds even if its mooring has been laid again.
- Each mooring gets the sheet's comments and then its line, with the places of lent parts filled. A
  part that was left off isn't put back. The order comes last, with chains first, by rising size and
  then length.

Cutting a spare:
- Once all the turns and whole spares are chosen, each chain that would be ordered is cut, in the
  same order, from a longer spare of its size that the plan hasn't taken, if a cut serves.
- All the excess comes off the bottom or the top, as the spare last hung, and it's fitted unturned.
  A spot exactly at the cut is kept. The offcut is scrap, so a spare gives only one chain.
- A cut *serves* if it keeps a measured spot, no kept spot needed measuring again before the cut,
  and the kept spots last as a whole spare's do, at the faster of their own fastest rate and the old
  part's. How thin the offcut is, and when it was measured, don't matter.
- For rule 9, the kept spots also have to last at the part's fastest rate, which may be an offcut's,
  since `work` keeps that rate. The plan passes over a cut that fails this.
- The cut that wastes the least chain is taken. A tie goes to the one whose thinnest kept spot is
  thickest, then to the first part in the history, and then to cutting the bottom.
