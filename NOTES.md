# Notes

## Rules that must always hold
They hold for one file and across two, where B's speeds are the scaled ones.

1. The gains and losses of all sections add up to the lap time difference, to the millisecond.
2. A lap through the pits, or with missing samples, is never the reference. A lost speed signal counts, and with fine times so does any one lost sample. But with those, a steady logger's whole lap never has missing samples, even if its clock drifts.
3. Both laps are measured between the same section boundaries, and every part of the track is in exactly one section.
4. At each timing line that both laps crossed, the gap is the one that the timing gives, however far the speed sensor has drifted.
5. A sound lap with a stretch that's over 3% off the reference's is never shown without the warning.
6. A straight that the reference takes flat out from one corner to the next belongs to the first, even if its speed fades, at least until 2.5 s before it lifts or brakes for the second. On the straight across the finish line, Start and Finish keep their parts.
7. A corner's marks are only where the samples show them, and come from the lap's own dip there and the braking that leads into it. So a corner that both laps took alike has the same marks for both, whatever light, shared or extra lifts come before or after it.
8. Every extra lift that's told is in the samples, at the place given. Every "slowed more" is in both laps' samples, at the place and by the amount given.
9. A damaged file is refused, with the line at fault. It's never shown as if it were sound.
10. A lap's number in its file, its time and its flaw never depend on the other file.
11. Two cars that drove alike are told no difference in speed, however their sensors differ within 5%, so long as A has a track length. README.md's limits on two files have the exceptions.
12. t never changes the table's numbers and words, the compared lap, the reference or the chosen section.

## Other rules
These are the ones that neither SPEC.md nor README.md gives.

Files
- A file is damaged if it has two samples in one millisecond that are half of one apart or less, a speed outside 0 to 1,000 km/h, a pedal outside -10% to 110%, an unknown line, or a byte that isn't UTF-8. If two are further apart, the second's line still counts.
- A damaged file is refused with exit code 1, and so is a lone file with fewer than two laps, or no sound lap.
- A finish or sector line that fires again within a second was crossed once.
- The zeros of a lost speed signal count as blank values, so as with any blank, a repeated time isn't damage. A blank pedal, or a row with just a line, doesn't break their run, but a blank speed does.
- For fine times, even zeros count as decimals. A sample with a blank value counts, and a row with just a line doesn't. An exponent moves the point, so 15e-4 has four.
- Fine times are only used to tell what's missing, by the samples, the interval and the finish crossings. Everything else is in milliseconds.

Laps
- Laps count from 1. What comes before the first finish crossing or after the last isn't shown.
- After `pit_in`, the car counts as in the pits until the next pit line. Before `pit_out`, it counts as in them since the last one, or since the session began.
- The usual interval is the session's median, and at most a second. A wait that's too long flaws each lap that any of it falls in, so a sample that's lost beside the line can flaw both.
- Without fine times, between 500 and 1,000 samples a second, two that are 1 ms further apart than usual have lost one between them, unless they're in some second that has the usual number of samples. Where that can't be told, as in the session's first or last second, it counts as lost.
- The track's length is the median of the most laps that agree within 5%, and a tie goes to the longer. A lap has no say if it's through the pits, crosses a sector line twice, or has a gap of over 5% of its time.
- A lap is "not one circuit" if it crosses a sector line twice, is over 5% off the track's length, or would be nearer that length if it were joined to the lap before or after it. So is the shorter by distance of the two beside a lap of under half that length, or both if they're equal, whatever other flaws the three have.
- Of two equally fast sound laps, the earlier is chosen. If a lone file has only one, the lap before it is compared, or the one after if it's the first.
- A flawed lap can be compared with the reference, under a warning.
- Making the compared lap the reference swaps the two.
- [ and ] go round the file, past the reference. If it has no other lap, nothing changes.

Two files
- Laps are called A1, B1 and so on, wherever a lap's number is shown.
- The row that gives the scale comes after any warning, in the zoom too. It has both names as they were typed, and the scale to three decimals, with a half rounded up. With no scale, it ends at B's name.
- If that row doesn't fit, the longer name loses its beginning first, and "…" marks the cut. If it doesn't fit with no names either, the row loses its own beginning.
- B's speeds are scaled whichever laps are compared, and kept to a millionth of a km/h. They may then be over 1,000 km/h. Distances, corners, lifts, marks, plots and the 3% warning use them.
- Only where rounding each sample's distance moves the scale by 0.2% or more, the same two laps' unrounded lengths stand in, for the scale and for the 5% refusal.
- The first of these is refused with exit code 1: A can't be read, is damaged or has no lap; the same for B; B has no sound lap; the track lengths differ. Each message names the file at fault, or both.
- `--against` with `--demo`, or with no first file, is a usage error with exit code 2.

Track position
- Track position is the reference's own distance. The other lap is scaled to it between the timing lines that both crossed, which changes none of its speeds.
- If two laps cross the sector lines in different orders, or the compared lap crosses one twice, a crossing that's out of the reference's order isn't used.
- A *stretch* runs from one timing line that the laps are aligned on to the next. With no sector line in common, the whole lap is one, and its warning says "from finish to finish".
- The 3% warning is to the nearest metre, and makes no lap unsound. It's under the title, in the zoom too, and wraps on a narrow screen. On a short one, the list of laps may cover it.

Corners and sections
- There are three ways to be hard on the throttle. *Full throttle* is 95% or more, whatever the brake does. *Throttle only* is that with under 5% brake. *Flat out* is full throttle, or under 0.5 s off it with no brake, as in a gear change.
- A *tap* is a press of the brake, of any length, with full throttle at each of its samples.
- A corner is where the reference's speed falls by 8 km/h and rises by as much, once it's smoothed over 0.4 s, which takes a few km/h off a sharp dip. So a bend that's taken flat out isn't one, and the numbers may differ from the circuit's.
- The reference *slows* where its top speed ends. But if it stays flat out for over a second from there, and not all the way to the apex, it slows where it next lifts or brakes, even for a light lift. For Finish, the line stands for the apex.
- "Start" runs from the line to the first corner. There's a "Finish" section only if the reference slows before the line. That's so even if it only fades by 8 km/h, flat out, and Finish then takes some of the last corner's straight.

Marks
- On a timing line between two samples, the speed is interpolated and the pedals are as they were at the earlier one.
- The lap's *own dip* is its fall of over 2 km/h that's nearest to the reference's slowing, or the last that overlaps it. It takes in any earlier one in the section, unless that's before the reference slows and the lap regains its speed in between, to within 2 km/h and at full throttle.
- A dip whose bottom is before the section only counts if the lap hasn't regained its speed where the reference slows, but later gains over 2 km/h. Unless the lap braked into it, it has to have gained that much by then.
- A lap has *left* its dip once it's at full throttle, and back to within 2 km/h of the speed that it slowed from. If it never is, it has left once it has been on the throttle only for over 2.5 s in all since the apex, and has stopped slowing. A later dip that begins after the apex takes none of the corner's marks, however brief, and under 0.5 s it isn't told.
- The lowest speed is at the bottom of the lap's own dip. A lower one on the way up from the last corner, or down to the next, doesn't count, if the car is over 2 km/h faster in between.
- The lowest speed ignores a *lock*, which is any dip of under about 0.2 s. At the apex itself, one that's under 5 km/h deep may pass for a sharp apex, and count.
- The braking point begins the press that follows the lap's top speed since its lowest in the last corner. With a light, shared or extra lift before the corner, that top speed counts from where the car stops slowing after the lift, and comes no later than the reference's. If no press follows it, one that follows the reference's top speed counts, or else a dab off the throttle that begins the lap's dip.
- A tap gives way to any later press that would count and that begins before the lowest speed, in either lap. So if there are only taps, the last is the braking point.
- Whatever the top speed, a corner that's braked for in two or more goes keeps the first, unless the car is faster before the last than it was in the first. A first press that follows the top speed and slows the car by 2 km/h or less is kept even so.
- A press is no first go if the car is back to that speed before the last, with some full throttle between. Within 2 km/h will do if the press slowed it by no more, or after over 2.5 s of full throttle. The last press gives way too, if the car gets over it before its dip begins and the reference slows, and the lap then has no braking.
- A return to full throttle has to be held for 0.3 s, or until a light, shared or extra lift.
- Such a lift takes no marks even if it isn't told. Nor does the braking that runs into it or on from it, or the low speed that it leaves. The marks all come before the first such lift after the apex.
- A pedal that crosses its threshold and is back within 0.1 s, at either end of such a lift or its braking, is part of that lift.
- If the brake is held from such a lift, or from before it, into the corner, the lap is "already braking" there.
- With a corner's own lift, the marks are looked for from its start, and its braking counts even if the car then regains its top speed. To the corner before, it's like an extra lift.
- A lap has no marks in a corner where it's missing samples.

Lifts
- A lift lasts from a sample under 95% throttle to the next at 95% or more, or to the lap's end. One that began before the finish line counts from the lap's first sample.
- The time off the throttle that ends at the reference's return to full throttle is its lift for that corner, however short it is. It counts as a lift of the reference in the rules below, but a short one is never light. That return is found as if the lifts that would be light without it took no marks.
- What a lift sheds counts the sample that ends it. If the lap ends between two samples, none does.
- If a lock is at either end of a lift, the nearest sample beyond it stands in. One that's no more than 2 km/h under the steady speed is taken for noise and counts, as does one of up to 4 km/h at the lift's bottom.
- A lift of the reference is light if it sheds under 20 km/h, is at least 0.5 s from the reference's other lifts in that lap, and isn't the last to begin at or before some corner's apex.
- A lift of the compared lap is extra if, by track position, it overlaps no lift of the reference and covers no corner's apex. Two lifts don't overlap if one ends where the other begins, but an apex at either end of a lift is covered.
- It's the corner's own instead if it ends inside that corner's section, after its start, and the lap then stays at full throttle up to and including the apex. Even a gear change on the way leaves it extra. This holds even if the reference took the corner flat out.
- A lift of the compared lap is shared if it covers no apex, and overlaps one or more light lifts and no other lift of the reference. One that would be shared but lasts under 0.5 s takes no marks either, and is never told.

Words and screens
- Differences of under 5 m or 2 km/h aren't put into words. A "slowed more" is to the nearest km/h, with a half rounded up.
- A section's lifts are told in the table and in the zoom, Start's and Finish's too. They come after the corner's own differences, in track order. "much the same" is only for a corner with nothing to tell.
- A lift isn't told if it touches missing samples, even at one of its ends. A corner that says "samples are missing here" says only that.
- Just where a section lists a lift, even one that isn't told for missing samples, its zoom takes in the whole section, and words that are too long for one row go on in the next.
- The overview opens with its plots, and t's choice lasts through other laps, other references and the zoom. Its row of keys has "t table" before "q quit", or "t plots" while the table is alone.
- From the top, the table alone has just the title, any warning, the heading, the sections, and Total straight after them. The keys are on the screen's last row.
- Its sections may use all the rows that are left, and scroll only if they don't fit. The scroll bar then takes a column, so a long row is cut or wrapped that much sooner.
