# Reviews

## 2027-01-09, after cut spares were added

### What was tried
- Every command on the example, an empty file, a folder, a pipe and the same file twice, with the
  program reached through a link, and with odd dates and limits. Plans and sheets were piped back in.
- 3,000 random harbors with turns, cuts, loans, lifts and parts left off. Each log was accepted, each
  plan took only parts that were ashore, and adding its lines left no work for this winter.
- 200,000 damaged lines, on which the two readers agreed, and nothing panicked.
- 5,000 moorings over 40 years, a chain with 20,000 inspections, a line with 50,000 parts and a chain
  with 100,000 spots. Each command took about a second or less, but for `compare`, at up to 8 s.
- The gaps that README.md and NOTES.md name, by hand.

The runs below have `--until 2027-11-01`, and each plan has `--date 2027-01-09`.

### Bug: a chain that's moved within its mooring is left for "later" on its old rate
The crew swaps two chains, and each keeps its label. That needs no mark, since each is still "the
same metal that had this label", and the line runs from the seabed to the buoy.

    2024-10-01 A: C1 20x8 new; C2 20x8 used 16.9@0 16.9@8
    2026-10-01 A: C1 20x8 18@0 18@8; C2 20x8 16.7@0 16.7@8
    2026-10-02 A: C2 20x8; C1 20x8

**The right answer** is anything but "later", or a refusal of the last line. Metal here loses a steady
1.0 mm a year in the lower place, and 0.1 in the upper. C2 now hangs in the lower place with 0.7 mm
to spare, so it goes below its limit in June 2027, and is at 15.6 mm by the deadline. NOTES.md's rule
7 says that this never happens in a mooring that's left for "later". The same swap gives "measure" if
it's written `C2 20x8 from:A/C2; C1 20x8 from:A/C1`.

**The program** accepts the log, and `work` doesn't mention C2:

    A        later  C1 at 0 m  20.0  18.0  2026-10-01     1.00  2028-09-30

That follows the rule for spots to measure again to the letter, so that rule and rule 7 disagree.
The same happens if the chain below is taken out, once the next line has ended the "left off" note.
Here C2 is past its limit by July 2026, and `work` says "later", with a date of 2032-10-02:

    2023-10-01 A: C1 20x8 new; C2 20x8 used 16.9@0 16.9@8
    2025-10-01 A: C1 20x8 18@0 18@8; C2 20x8 16.7@0 16.7@8
    2025-10-02 A: C2 20x8
    2026-10-01 A: C2 20x8

### For the owner to decide
Each of these follows the written rules, but could hurt. The worst come first.

1. **A cut can keep metal that's almost surely worn out.** A spare measures `10@0 12@3.9 19.6@12`,
   after 20 years as a 20x12. The plan fits it with `cut:4/0` and orders nothing, so the new end is
   10 cm from a spot that's 4 mm below the limit. README.md says to measure that end, but the plan's
   own lines don't. Should a cut need a sound measurement near it?
2. **A spare can be judged at a slower rate than the work list shows for its place.** Below, `work`
   gives A's chain 2.00 mm a year at the seabed. But its "fastest rate" is 0.53, since the worn end
   has since hung in quiet water. So the plan fits X's chain, which at 2.00 is at its limit in July.

       2022-10-01 A: C1 20x8 new
       2023-10-01 A: C1 20x8 rev 19.9@0 18@8
       2026-10-01 A: C1 20x8 17.9@8
       2021-10-01 X: C1 20x8 new
       2025-10-01 X: C1 20x8 17@0 17@8
       2025-10-02 X: lifted

3. **The program's own sheet ends the warning for a part that was left off.** With
   `C1 20x8 19.7@0 19.7@8 # kinked; S1 20 14`, a worn-out shackle is left off, and the work is
   "measure". The sheet's line omits S1, so adding it to the log makes the work "later".
4. **A part that's left off the line that lays a lifted mooring again gets no warning.** README.md's
   two limits don't include this. The part is a spare at once, and a plan fitted such a shackle in
   another mooring.
5. **`from:` with no date takes the new part, if a lift or another line has come since the old one.**
   After `B: lifted` and `B: C1 20x8 new`, the line `C: C1 20x8 from:B/C1 17@0 19@8` is accepted, and
   files the old chain's wear under the new one. Straight after a replacement, it would be refused
   as doubtful. The only signs are that B is for "now", and a wild rate.
6. **A scrapped part is offered as a spare,** as README.md warns. After
   `S1 25 new # pin cracked, scrapped`, the plan fitted the old shackle. No mark can prevent that.
7. **Thin evidence is enough for "later".** A five-year-old chain that was only ever measured at its
   top is for "later". So is a 20 mm shackle that measured 16.1 twice, 181 days apart: it's "not
   wearing", though 0.1 mm is both its whole margin and the smallest step that a line can show.
8. **An offcut's rate can still bar a cut,** against the ticket. This is NOTES.md's open question,
   and its example does end in an order for new chain.

## 2027-01-09, a second review of the same code

No new bug was found. The one above is still open, and is wider than its examples.

### What was tried
- A crew that follows the plan every winter, on 2,000 moorings for 28 years, with steady wear and
  exact measurements, some of them skipped. No measured spot wore out before the deadline in a
  mooring for "later", or on the 4,418 chains just turned and 1,245 spares just fitted or cut. It
  happened 18 times to parts that the plan left alone, in moorings for "measure" or "this winter".
  In the four cases that were read, the spot hadn't been measured twice since a move or a turn.
- Those logs shuffled, in lower case and with every date shifted, which gave the same plans. A higher
  limit or a later deadline never made a mooring less urgent.
- The example cut short at every byte, UTF-16, 20,000 files, odd file names, a log behind a link,
  closed standard streams, and 300,000 faults sent to a slow reader, none of which was lost.
- The Python side with an empty environment, with look-alike modules in the working folder and on
  PYTHONPATH, and without main.foreign. The module by itself, on lines and values from a caller.
- 5,000 orders against 10,000 spares of which none serves, which took 7 s.

The runs below have `--until 2027-11-01`, and each plan has `--date 2027-01-09`.

### More cases of the open bug
A fix that only looks at the order of the chains would miss these. Both give "later".
- Two shackles swap places and keep their labels. S2 has 0.7 mm to spare, and moves to where S1 lost
  1.0 mm a year:

      2024-10-01 A: S1 20 new; C1 30x8 new; S2 20 used 16.9
      2026-10-01 A: S1 20 18; C1 30x8 28@0 29.8@8; S2 20 16.7
      2026-10-02 A: S2 20; C1 30x8; S1 20

- The chain below is cut, so C2 hangs 7 m lower, where metal lost 1.0 mm a year. Every mark is right,
  and the order is unchanged:

      2023-10-01 A: C1 20x8 new; C2 20x8 used 16.9@0 16.9@8
      2025-10-01 A: C1 20x1 cut:7/0 18@0 18@1; C2 20x8 16.7@0 16.7@8
      2026-10-01 A: C1 20x1 17.5@0 17.5@1; C2 20x8

### For the owner to decide
Each of these follows the written rules, but could hurt. The worst come first.

1. **A mooring that's lifted for the winter gets no winter work.** Below, both parts are past their
   limits, and the plan keeps them for A, as if it will be laid again. But `work` has no row for A,
   and the plan says `# nothing to order`. The warning only comes once they're back in the water.

       2022-04-01 A: C1 20x8 new; S1 25 new
       2026-10-01 A: C1 20x8 15@0 19@8; S1 25 18
       2026-10-02 A: lifted

2. **The first measurement after a turn can't raise the rate.** The plan's `rev` lines have no
   measurements, so this is the usual case. Below, the end that's now at the seabed went from 19.7 to
   16.7 in a year. `work` gives it 0.50 mm a year and a date in 2028, the work is "measure", and the
   plan does nothing. With `19.7@0` repeated on the turn's line, it's due on 2026-12-10 and replaced.

       2019-10-01 A: C1 20x8 new
       2025-10-01 A: C1 20x8 17@0 19.7@8
       2025-12-01 A: C1 20x8 rev
       2026-10-01 A: C1 20x8 16.7@0 16.9@8

3. **The measurement that condemns a part has no place in that day's line,** which lists only its
   replacement. Below, the plan fits A's old shackle in B, though it's 1 mm under its limit. This is
   point 6 above, but for plain wear. An extra line dated the day before would record it, but
   README.md doesn't say so.

       2022-10-01 A: S1 25 new
       2025-10-01 A: S1 25 23.5
       2026-10-01 A: S1 25 new # the old one measured 19
       2020-10-01 B: S1 25 new
       2026-10-01 B: S1 25 20.3

4. **One low measurement hides the next millimeter of wear.** A used 20 mm shackle measures 16.2,
   17.2, 16.7 and 16.2 in four autumns. It's "not wearing" and for "later", though the last three lose
   0.5 mm a year, and 0.2 mm is left.
5. **A year that's mistyped into the past is accepted,** on a mooring's first line. A new 25 mm
   shackle that measures 22 a year later is due in June 2027. With 2015 typed for 2025, it's for
   "later", and even 1025 gets no warning.
6. **The plan turns a chain on measurements too old for a spare.** A 20x8 that was new in 2014 has
   `19.7@0 20@8` in 2015 and `16.2@0` in 2026. The plan turns it, trusting an 11-year-old reading to
   say both that the top is sound and that nothing wears there. The work list's
   `measure C1 again at 8 m` isn't in the plan.
7. **New metal that's oversize hides its wear.** With `C1 20x8 new 21.5@8`, and `20@0 21.4@8` a year
   later, the bottom has most likely lost 1.5 mm. It's taken to have lost none, and the work is
   "later", with a date in 2080.
8. **The Python module refuses a line with a comment,** such as `2025-10-06 B7: S1 25 new 24.2 # ok`,
   or one that still has its newline. The command accepts it, and `compare` reports no difference,
   since it takes the comment off first. Is a comment part of the line in NOTES.md's rule 6?
