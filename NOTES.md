# Notes

## Rules that must always hold
They hold for one file and across two. A speed of the second file is its logged speed on the first's scale.

1. The gains and losses of all sections add up to the lap time difference, to the millisecond.
2. A lap through the pits, or with missing samples, is never the reference.
3. Both laps are measured between the same section boundaries, and every part of the track is in exactly one section.
4. At each timing line that both laps crossed, the gap is the one that the timing gives, however far the speed sensor has drifted.
5. A braking point, a lowest speed or a return to full throttle is only marked where the samples show it.
6. A damaged file is refused, with the line at fault. It's never shown as if it were sound.
7. Every extra lift that's told is in the samples, at the place given. Every "slowed more" is in both laps' samples, at the place and by the amount given.
8. A corner that both laps took alike has the same marks for both, whatever light, shared or extra lifts come before or after it.
9. Where a file's times are finer than a millisecond, a lap that lost a sample is never the reference, and a steady logger's whole lap never has missing samples, even if its clock drifts.
10. A sound lap with a stretch that's over 3% off the reference's is never shown without the warning.
11. A lap's number in its file, its time and its flaw never depend on the other file.
12. Two cars that drove alike are told no difference in speed, however their sensors differ within 5%, so long as A has a track length. But a brief dip that's just at a locked wheel's depth may count in one file and not in the other. And a slow logger can miss the start of a lift, so that the other car seems to have slowed more.
13. The table has the same numbers and words with the plots or without them.
14. t never changes the compared lap, the reference or the chosen section.
15. A straight that the reference takes flat out from one corner to the next belongs to the first, even if its speed fades, at least until 2.5 s before it lifts or brakes for the second. On the straight across the finish line, Start and Finish keep their parts.
16. A corner's marks come from the lap's own dip there, and the braking that leads into it.
17. A lap whose speed signal was lost is never the reference.

## Other rules
Laps
- The viewer reads a session from each file, and knows pit laps only from its pit lines.
- A flawed lap can be compared with the reference, under a warning.
- A lap runs between two finish crossings, and laps count from 1. What comes before the first or after the last isn't shown.
- A finish or sector line that fires again within a second was crossed once.
- After `pit_in`, the car counts as in the pits until the next pit line. Before `pit_out`, it counts as in them since the last one, or since the session began.
- Samples are missing if two are over 1.5 times the usual interval apart. That interval is the session's median, and at most a second.
- The speed signal is *lost* at a speed of exactly 0 straight after a sample of over 40 km/h, as logged, and at each 0 that follows it in a row. Those count as blank values, so as with any blank, a repeated time isn't damage. A blank pedal, or a row with just a line, doesn't break the run, but a blank speed does.
- A file's times are *fine* if any sample's is written with more than three decimals, even zeros. A sample with a blank value counts, and a row with just a line doesn't. An exponent moves the point, so 15e-4 has four.
- With fine times, the samples, the interval and the finish crossings are taken to the microsecond to tell what's missing. Everything else is in milliseconds.
- A wait that's too long flaws each lap that any of it falls in, so a sample that's lost beside the line can flaw both.
- Without fine times, between 500 and 1,000 samples a second, two that are 1 ms further apart than usual have lost one between them, unless they're in some second that has the usual number of samples. Where that can't be told, as in the session's first or last second, it counts as lost.
- A lap is "not one circuit" if it crosses a sector line twice, or is over 5% off the track's length, or would be nearer that length if it were joined to the lap before or after it, as when a false beacon cuts a small piece off. It can't be the reference either.
- Where a lap of under half the track's length has a lap on each side, the shorter of those two by distance is "not one circuit" too, or both if they're equal. That holds whatever other flaws the three have.
- The track's length is the median of the most laps that agree within 5%, and a tie goes to the longer. A lap has no say if it's through the pits, crosses a sector line twice, or has a gap of over 5% of its time.
- A *sound* lap has none of those three flaws. Of two equally fast ones, the earlier is chosen.
- If a lone file has only one sound lap, the lap before it is compared, or the one after if it's the first.
- Making the compared lap the reference swaps the two.
- A lone file with fewer than two laps, or no sound lap, is refused with exit code 1, as a damaged file is.
- A file is damaged if it has two samples in one millisecond that are half of one apart or less, a speed outside 0 to 1,000 km/h, a pedal outside -10% to 110%, an unknown line, or a byte that isn't UTF-8.
- Of two samples in one millisecond that are further apart, the first stands for both. The second's line still counts.

Two files
- With `a.csv --against b.csv`, the first is A and the second is B. Each is read and judged alone, by its own clock, rate, decimals, pit lines and track length. One lap in each is enough.
- It opens on A's fastest sound lap, or its first if none is sound, against B's fastest sound lap, even if that's the slower.
- Laps are called A1, B1 and so on, wherever a lap's number is shown. The list has A's and then B's, and both laps may be chosen from one file.
- [ and ] go round the compared lap's own file, past the reference. If it has no other lap, nothing changes.
- A row under the title and any warning, in the zoom too but not with the table alone, gives both names as they were typed, and B's scale to three decimals, with a half rounded up.
- If that row doesn't fit, the longer name loses its beginning first, and "…" marks the cut. If it doesn't fit with no names either, the row loses its own beginning.
- Every speed of B is multiplied by A's track length over B's, whichever laps are compared, and kept to a millionth of a km/h. It may then be over 1,000 km/h. Distances, corners, lifts, marks, plots and the 3% warning use the scaled speeds, and damage and flaws the logged ones. Times, pedals and A's speeds never change.
- A track's length has each sample's distance rounded to a millimetre. Only where that moves the scale by 0.2% or more, the same two laps' unrounded lengths stand in, for the scale and for the 5% refusal.
- If A has no track length, B stays as logged, whatever its length, and the row ends at its name.
- Sector lines are matched by name.
- The first of these is refused with exit code 1: A can't be read, is damaged or has no lap; the same for B; B has no sound lap; B's track length is over 5% of A's away from it. Each message names the file at fault, or both.
- `--against` with `--demo`, or with no first file, is a usage error with exit code 2.

Track and corners
- Track position is the reference's own distance. The other lap is scaled to it between the timing lines that both crossed. Speeds are shown as they were logged, apart from B's scale.
- If two laps cross the sector lines in different orders, or the compared lap crosses one twice, a crossing that's out of the reference's order isn't used.
- A *stretch* runs from one timing line that the laps are aligned on to the next. With no sector line in common, the whole lap is one, and its warning says "from finish to finish".
- Only the first stretch that's over 3% off is named, to the nearest metre, in the overview, with or without its plots, and in the zoom. The warning wraps on a narrow screen. On a short one, the list of laps may cover it while that's open. A flawed lap shows only its own warning, and this one makes no lap unsound.
- A corner is where the reference's speed falls by 8 km/h and rises by as much, once it's smoothed over 0.4 s, which takes a few km/h off a sharp dip. So a bend that's taken flat out isn't one, and the numbers may differ from the circuit's.
- A corner's section starts 1.5 s before the reference slows, or halfway from the last apex if that's later, and includes the straight after it.
- The reference *slows* where its top speed ends. But if it stays flat out for over a second from there, and not all the way to the apex, it slows where it next lifts or brakes, even for a light lift. For Finish, the line stands for the apex.
- Under 0.5 s off the throttle with no brake is still *flat out*. So is a press of the brake of any length, with 95% throttle or more at each of its samples.
- "Start" runs from the line to the first corner. There's a "Finish" section only if the reference slows before the line. That's so even if it only fades by 8 km/h, flat out, and Finish then takes some of the last corner's straight.

Marks
- Every mark is at a sample. On a timing line between two samples, the speed is interpolated and the pedals are as they were at the earlier one.
- The braking point is the first sample at 5% brake or more, in the press that follows the lap's top speed since its lowest in the last corner. With a light, shared or extra lift before the corner, that top speed counts from where the car stops slowing after the lift, and comes no later than the reference's. If no press follows it, one that follows the reference's top speed counts, or else a dab off the throttle that begins the lap's dip.
- A press with 95% throttle or more at each of its samples gives way to any later press that would count and that begins before the lowest speed, in either lap. So if there are only such presses, the last is the braking point.
- Whatever the top speed, a corner that's braked for in two or more goes keeps the first, unless the car is faster before the last than it was in the first. A first press that follows the top speed and slows the car by 2 km/h or less is kept even so.
- A press is no first go if the car is back to that speed before the last, with some full throttle between. Within 2 km/h will do if the press slowed it by no more, or after over 2.5 s of full throttle. The last press gives way too, if the car gets over it before its dip begins and the reference slows, and the lap then has no braking.
- The lowest speed is at the bottom of the lap's own dip, even if that comes before the reference slows. A lower one on the way up from the last corner, or down to the next, doesn't count, if the car is over 2 km/h faster in between.
- The lap's *own dip* is its fall of over 2 km/h that's nearest to the reference's slowing, or the last that overlaps it. It takes in any earlier one in the section, unless that's before the reference slows and the lap regains its speed in between, to within 2 km/h and at full throttle.
- A dip whose bottom is before the section only counts if the lap hasn't regained its speed where the reference slows, but later gains over 2 km/h. Unless the lap braked into it, it has to have gained that much by then.
- A lap has *left* its dip once it's at full throttle, and back to within 2 km/h of the speed that it slowed from. If it never is, it has left once it has been flat out for over 2.5 s in all since the apex, and has stopped slowing. A later dip that begins after the apex takes none of the corner's marks, however brief, and under 0.5 s it isn't told.
- The lowest speed ignores a dip of under about 0.2 s, such as a locked wheel. At the apex itself, one that's under 5 km/h deep may pass for a sharp apex, and count.
- Full throttle is 95% or more, held for 0.3 s or until a light, shared or extra lift.
- A light, shared or extra lift doesn't take a corner's marks, even if it isn't told. Nor does the braking that runs into it or on from it, or the low speed that it leaves. The marks all come before the first such lift after the apex.
- A pedal that crosses its threshold and is back within 0.1 s, at either end of such a lift or its braking, is part of that lift.
- If the brake is held from such a lift, or from before it, into the corner, the lap is "already braking" there.
- A lap has no marks in a corner where it's missing samples.
- Differences of under 5 m or 2 km/h aren't put into words.

Lifts
- A *lift* lasts from a sample under 95% throttle to the next at 95% or more, or to the lap's end, and is at least 0.5 s long. One that began before the finish line counts from the lap's first sample.
- The time off the throttle that ends at the reference's return to full throttle is its lift for that corner, however short it is. It counts as a lift of the reference in the rules below, but a short one is never light. That return is found as if the lifts that would be light without it took no marks.
- A lift *sheds* the speed at its first sample, less its lowest speed, counting the sample that ends it. If the lap ends between two samples, none does.
- A brief dip that a corner's lowest speed would ignore is left out of that, in either lap. If it's at either end of the lift, the nearest sample beyond it stands in. One that's no more than 2 km/h under the steady speed is taken for noise and counts, as does one of up to 4 km/h at the lift's bottom.
- A lift of the reference is *light* if it sheds under 20 km/h, is at least 0.5 s from the reference's other lifts in that lap, and isn't the last to begin at or before some corner's apex.
- A lift of the compared lap is *extra* if, by track position, it overlaps no lift of the reference and covers no corner's apex. Two lifts don't overlap if one ends where the other begins, but an apex at either end of a lift is covered.
- One that would be extra is the corner's *own* if it ends inside that corner's section, after its start, and the lap then stays at full throttle up to and including the apex. Even a gear change on the way leaves it extra. This holds whatever the reference did there, even if it took the corner flat out.
- A corner's own lift takes its marks, isn't told, and leaves the zoom as it is. The marks are looked for from its start, and its braking counts even if the car then regains its top speed. To the corner before, it's still like an extra lift.
- A lift of the compared lap is *shared* if it covers no apex, and overlaps one or more light lifts and no other lift of the reference.
- If it would be shared but lasts under 0.5 s, it takes no marks either. It's never told, and leaves the zoom as it is.
- An extra lift is told in the section where it begins, Start and Finish included, in the table and in the zoom: "lifted at 1240 m", or "braked at 1240 m" if the brake reaches 5% during it.
- A shared lift that sheds at least 2 km/h more than the light lifts that it overlaps do together is told as "slowed 11 km/h more at 100 m", to the nearest km/h, with a half rounded up. It follows an extra lift's rules for its section, its order, missing samples, the zoom and wrapping.
- Any other shared lift isn't told, and leaves the zoom as it is. So does a light lift where the compared lap is flat out.
- Extra lifts come after the corner's own differences, in track order. "much the same" is only for a corner with nothing to tell.
- A lift isn't told if it touches missing samples, even at one of its ends. A corner that says "samples are missing here" says only that.
- The zoom on a section with an extra lift takes in the whole section, even if the lift isn't told.
- In a section with an extra lift, words that are too long for one row go on in the next.

The table alone
- The overview opens with its plots. There, t switches to the table alone, and back. In the zoom and the list of laps, it does nothing.
- The choice lasts until the next t, through other laps, other references and the zoom.
- From the top, the table alone has the title, any warning (the 3% one too), the heading, the sections, and Total straight after them. The keys are on the screen's last row.
- The sections may use all the rows that are left, and scroll only if they don't fit.
- The overview's row of keys has "t table" before "q quit", or "t plots" while the table is alone.
