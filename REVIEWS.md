# Reviews

## 2027-01-09, after cut spares were added

### What was tried
- Every command on the example, an empty file, a folder, a pipe and the same file twice, with the
  program reached through a link, and with odd dates and limits. Plans and sheets were piped back in.
- 3,000 random harbors with turns, cuts, loans, lifts and parts left off. Each log was accepted, each
  plan took only parts that were ashore, and adding its lines left no work for this winter.
- 200,000 damaged lines, on which the two readers agreed, and nothing panicked.
- 5,000 moorings over 40 years, a chain with 20,000 inspections, a line with 50,000 parts and a chain
  with 100,000 spots. Each command took about a second or less, but for `compare`, at up to 8 s.
- The gaps that README.md and NOTES.md name, by hand.

The runs below have `--until 2027-11-01`, and each plan has `--date 2027-01-09`.

### Bug: a chain that's moved within its mooring is left for "later" on its old rate
The crew swaps two chains, and each keeps its label. That needs no mark, since each is still "the
same metal that had this label", and the line runs from the seabed to the buoy.

    2024-10-01 A: C1 20x8 new; C2 20x8 used 16.9@0 16.9@8
    2026-10-01 A: C1 20x8 18@0 18@8; C2 20x8 16.7@0 16.7@8
    2026-10-02 A: C2 20x8; C1 20x8

**The right answer** is anything but "later", or a refusal of the last line. Metal here loses a steady
1.0 mm a year in the lower place, and 0.1 in the upper. C2 now hangs in the lower place with 0.7 mm
to spare, so it goes below its limit in June 2027, and is at 15.6 mm by the deadline. NOTES.md's rule
7 says that this never happens in a mooring that's left for "later". The same swap gives "measure" if
it's written `C2 20x8 from:A/C2; C1 20x8 from:A/C1`.

**The program** accepts the log, and `work` doesn't mention C2:

    A        later  C1 at 0 m  20.0  18.0  2026-10-01     1.00  2028-09-30

That follows the rule for spots to measure again to the letter, so that rule and rule 7 disagree.
The same happens if the chain below is taken out, once the next line has ended the "left off" note.
Here C2 is past its limit by July 2026, and `work` says "later", with a date of 2032-10-02:

    2023-10-01 A: C1 20x8 new; C2 20x8 used 16.9@0 16.9@8
    2025-10-01 A: C1 20x8 18@0 18@8; C2 20x8 16.7@0 16.7@8
    2025-10-02 A: C2 20x8
    2026-10-01 A: C2 20x8

### For the owner to decide
Each of these follows the written rules, but could hurt. The worst come first.

1. **A cut can keep metal that's almost surely worn out.** A spare measures `10@0 12@3.9 19.6@12`,
   after 20 years as a 20x12. The plan fits it with `cut:4/0` and orders nothing, so the new end is
   10 cm from a spot that's 4 mm below the limit. README.md says to measure that end, but the plan's
   own lines don't. Should a cut need a sound measurement near it?
2. **A spare can be judged at a slower rate than the work list shows for its place.** Below, `work`
   gives A's chain 2.00 mm a year at the seabed. But its "fastest rate" is 0.53, since the worn end
   has since hung in quiet water. So the plan fits X's chain, which at 2.00 is at its limit in July.

       2022-10-01 A: C1 20x8 new
       2023-10-01 A: C1 20x8 rev 19.9@0 18@8
       2026-10-01 A: C1 20x8 17.9@8
       2021-10-01 X: C1 20x8 new
       2025-10-01 X: C1 20x8 17@0 17@8
       2025-10-02 X: lifted

3. **The program's own sheet ends the warning for a part that was left off.** With
   `C1 20x8 19.7@0 19.7@8 # kinked; S1 20 14`, a worn-out shackle is left off, and the work is
   "measure". The sheet's line omits S1, so adding it to the log makes the work "later".
4. **A part that's left off the line that lays a lifted mooring again gets no warning.** README.md's
   two limits don't include this. The part is a spare at once, and a plan fitted such a shackle in
   another mooring.
5. **`from:` with no date takes the new part, if a lift or another line has come since the old one.**
   After `B: lifted` and `B: C1 20x8 new`, the line `C: C1 20x8 from:B/C1 17@0 19@8` is accepted, and
   files the old chain's wear under the new one. Straight after a replacement, it would be refused
   as doubtful. The only signs are that B is for "now", and a wild rate.
6. **A scrapped part is offered as a spare,** as README.md warns. After
   `S1 25 new # pin cracked, scrapped`, the plan fitted the old shackle. No mark can prevent that.
7. **Thin evidence is enough for "later".** A five-year-old chain that was only ever measured at its
   top is for "later". So is a 20 mm shackle that measured 16.1 twice, 181 days apart: it's "not
   wearing", though 0.1 mm is both its whole margin and the smallest step that a line can show.
8. **An offcut's rate can still bar a cut,** against the ticket. This is NOTES.md's open question,
   and its example does end in an order for new chain.
