# Notes

## Open questions about the spec
- **What does the harbor's shorthand look like?** The spec gives no sample, so this project defines
  one. Real logs may need converting.
- **Which Python code does the command still call?** The spec has it both replace the Python reader
  and call Python. Logs are read in Stet. Python's writer writes the inspection sheets, and its
  reader is kept so that the two readers can be compared on a real log.
- **What is a part's limit?** Taken as 80% of its size when new, for chains and shackles alike,
  unless an option says otherwise. The harbor should confirm that figure before relying on a list.
- **Are measurements taken before or after the day's work?** Taken as after: a line describes the
  mooring as it was put back, so heights and cuts count from the end that is now at the seabed.

## Rules that must always hold
1. A part is never in two moorings at once.
2. Turning a chain end for end, or shortening it, keeps each measurement with the metal that was
   measured.
3. A new replacement never inherits the wear of the part it replaced.
4. The work list names the part of each mooring that is expected to reach its limit first, and a
   part that is already at its limit is never left for another winter.
5. A log that contradicts itself is refused, with the line at fault. No report is made from it.
6. A line means the same to the command as it did to the Python reader.
