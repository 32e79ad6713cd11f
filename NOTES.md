# Notes

## Open questions
- SPEC.md names no file format. The viewer reads one session from one CSV file, which README.md describes. Should it also compare laps from two files, such as a teammate's?
- Speed, throttle and brake don't say where a lap ends or where the pits are, so the file has to mark the timing lines and the pit lines. If a logger marks no pit lines, its pit laps can't be told from slow laps.
- SPEC.md bars pit laps and laps with missing samples only as the reference. They can still be compared with it, under a warning.

## Rules that must always hold
1. The gains and losses of all sections add up to the lap time difference, to the millisecond.
2. A lap through the pits, or with missing samples, is never the reference.
3. Both laps are measured between the same section boundaries, and every part of the track is in exactly one section.
4. At each timing line that both laps crossed, the gap is the one that the timing gives, however far the speed sensor has drifted.
5. A braking point, a lowest speed or a return to full throttle is only marked where the samples show it.
6. A damaged file is refused, with the line at fault. It's never shown as if it were sound.
