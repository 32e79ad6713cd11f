# Reviews

Bugs 1, 3, 7, 8, 9 and 11 have since been fixed, and a lost speed signal now counts as missing samples. The rest stand.

## 2027-01-07, of b966e6d

### What was tried
All of it was on the built program, in a terminal.
- The table alone, with wrapped rows, warnings, two files, bursts of keys, and resizing down to 1 by 1. No bug.
- 700 simulated circuits, each lap against itself and against a copy with other noise. Against itself, none was told a difference. Six of the copies were, in the return to full throttle, all with gear changes of 0.25 s and the most noise.
- 400 pairs of laps that were driven differently. Every table added up. They led to bugs 1 and 3.
- 1,500 sessions of nonsense, with stops, jumps, gaps and stray lines, at 1 to 50 samples a second. Nothing panicked.
- Files that were cut short, doubled, empty, linked or piped, or had a BOM, CR LF or odd numbers. No bug.
- An hour at 1,000 samples a second, with one noisy pit lap of 57 minutes. It opened in 6 s, or 16 s as a pair, and took under 3 s to compare that lap.

### How to read the inputs
There's a sample every 0.1 s. Each lap's first sample has `finish`, and so does one last sample. Times are from each lap's start. Speed runs in straight lines between the (second, km/h) pairs, and then stays at the last. Throttle is 100 and brake is 0, except that "braking" is throttle 0 with brake 80. A span runs up to but not including its end. The *plain lap* is (0, 180), (10, 180), (12, 108), (16, 180), braking from 10 to 12.

### Bugs, worst first
**1. Two laps that brake at the same spot read "braked 121 m later".**
- Input: two laps of 40 s. Lap 1 is (0, 150), (8, 150), (10, 180), (10.3, 170), (11, 174), (12.5, 174), (14, 108), (18, 150). Lap 2 has 175 for both 174s. Both are braking from 10 to 10.3 and from 12.5 to 14, with throttle 60 in between.
- Right: both braking points are at 425 m, and Turn 1 is "much the same". README.md says that a corner that's braked for in two goes keeps the first. NOTES.md says that it's the press that follows the top speed, which is 180 in both laps.
- Seen: lap 2's braking point is its second press, at 546 m, and Turn 1 is "braked 121 m later". A simulated car at 50 samples a second got "braked 119 m later" in the same way.

**2. A lap with missing samples makes two identical laps differ in speed.**
- Input: a lap of 80 s is (0, 180), (10, 180), (11.5, 54), (15, 180), (30, 180), (31, 144), (33, 180), braking from 10 to 11.5 and from 30 to 31. b.csv has it once. a.csv has it twice, but its second has no samples between those at 10 and 13.9. Open `a.csv --against b.csv`.
- Right: A1 against B1 is "much the same" in both corners. They're the same rows, and rule 12 says that two cars that drove alike are told no difference in speed. NOTES.md does give a lap with so short a gap a say in the track's length, but rule 12 makes no exception for that.
- Seen: B is scaled by 1.015, and Turn 2 is "2 km/h slower", 144.0 against 146.2, with no warning. With the files swapped, it's "2 km/h faster". Without the gap, it's right.

**3. A lap that's off the throttle for 0.8 s in a corner reads "no lift".**
- Input: lap 1 takes 40.7 s, and is (0, 180), (10, 180), (10.4, 162), (12.4, 144), (16.2, 180), with throttle 80 from 9.5 to 10, and braking from 10 to 10.4. Lap 2 takes 40.8 s, and is (0, 180), (9, 180), (9.8, 162), (12.6, 144), (16, 180), braking from 9 to 9.8.
- Right: Turn 1 is "braked 50 m earlier, throttle 31 m earlier", as it is if lap 1 doesn't ease to 80. Lap 2's whole lift is inside the section, and gives it its braking point.
- Seen: "braked 50 m earlier, no lift", and the zoom has no T for lap 2.

**4. A lap that's flat out for 13 s after a corner reads "no full throttle".**
- Input: the track climbs after Turn 1. Lap 1 takes 45 s, and is (0, 180), (10, 180), (12, 108), (15, 150), (18, 144), (30, 144), (32, 72), (38, 180), braking from 10 to 12 and from 30 to 32. Lap 2 takes 45.5 s, and is (0, 180), (10, 180), (12, 108), (17, 132), (20, 144), (30.5, 144), (32.5, 72), (38.5, 180), braking from 10 to 12 and from 30.5 to 32.5, with throttle 70 from 12 to 17.
- Right: Turn 1 says that the throttle came about 170 m later, since SPEC.md has the zoom mark the return to full throttle. Lap 2 holds it from 17 s until it brakes for Turn 2.
- Seen: "no full throttle" in the table, and "not reached" in the zoom.

**5. A beacon that keeps firing shortens every lap, or has the session refused.**
- Input: two plain laps, of 40 and 40.2 s. Each also has `finish` at 0.6 and at 1.2.
- Right: two laps, of 0:40.000 and 0:40.200. NOTES.md says that a line that fires again within a second was crossed once, and each firing is 0.6 s after the last.
- Seen: four laps. It opens on 0:39.000 against a reference of 0:38.800, with no warning. `finish` on 11 samples in a row takes 1 s off each lap in the same way. With `s1` on 11 in a row in each lap, the session is refused: "2 not one circuit".

**6. A locked wheel on the finish line adds a section.** This one is small.
- Input: three plain laps, of 40, 40.2 and 40.1 s. Lap 2's first sample reads 100 km/h.
- Right: just Start and Turn 1. NOTES.md has a Finish section only if the reference slows before the line, and the car never did.
- Seen: there's also Finish, at -0.017, and Turn 1 goes from +0.078 to +0.090.

### For the owner to decide
Each of these follows a written rule or limit, or has none against it, but could mislead a driver.

Not among README.md's limits:
- **A corner across the finish line loses a mark.** With the apex 1 s after the line, a lap that brakes 45 m earlier gets "much the same" and "already braking", and Finish has the loss with no words. With the apex 1 s before it, both laps' full throttle is "not reached", and a return that's 1 s late isn't told.
- **One long lap sets the scale in a short file.** In bug 2, make A's second lap whole but 100 m longer, as after a trip off the track. The identical A1 and B1 then read "4 km/h slower".
- **A lap with several short gaps can outvote a whole one.** With one whole lap, and one that loses 1.7 s in each of four slow corners, the whole one is "not one circuit" and the session is refused.
- **Two different presses can be compared.** Both laps dab the brake for a kink, and brake for the next corner at the same spot. If the lap stays at 90% throttle in between, where the reference is flat out, it reads "braked 146 m earlier".
- **Coasting isn't told.** A lap that comes off the throttle 3 s early, and brakes where the reference does, is "much the same".
- **A speed of 0 for a lost signal is trusted.** A lap with 0.5 s of zeros on a straight is still the reference, and gains a corner where the other lap is "180 km/h faster". A file whose speeds are all 0 opens too.
- **Pit laps depend on the pit lines.** Without them, a lap through the pits can be the reference. After a missed `pit_out`, every later lap is "through the pits".

Among its limits, and seen to give a wrong answer with no warning of the cause:
- Two halves of a lap outvote a whole one, and the reference is 0:20.000 for a lap of 40 s.
- A sector beacon that's 2.6% out moves 0.219 s between identical laps' sections, and they read "braked 13 m earlier, throttle 15 m earlier".
- Two loggers whose finish lines are 100 m apart give "no braking, 72 km/h faster, no lift, braked at 600 m" for the same driving.
- A tap of the brake up a hill, with the throttle at 94% for one sample, reads "braked 158 m earlier".
- A lap is still the reference if it loses a sample every second at 1,000 a second with three decimals, or two in every five at 10 a second.

## 2027-01-07, a second review, of 36b7050
The code hasn't changed since the review above, so its bugs stand. These are numbered on from them, and their inputs are written in the same way.

### What was tried
All of it was on the built program, in a terminal.
- Laps built by hand, with false beacons, spins, hills, gear changes, blips, dabs of the brake, a standing start and badly set pedals. They led to bugs 7 to 12.
- The plots, their axes and strips, and the zoom, read against the samples. They led to bug 13.
- 800 pairs of laps that were driven alike, at 10 to 100 samples a second. Each had speeds in whole km/h or mph, or held for 0.1 or 0.2 s as from a GPS, or sector lines beside the marks, or one or two brief locks, or a brief spike. All had the right number of corners. Just two were told a difference in speed, of 2 and 3 km/h: one with a spike, and one with two locks.
- The list of laps, changing the reference and changing it again, unused keys, pasted text, Ctrl-Z and `fg`, four signals, a closed terminal and redirected output. No bug.
- 24 hours at 50 samples a second, two files of 2,000 laps, and an hour with 200 other columns. Each opened in under a second. A clock that jumps by 57 years just flaws its lap.

### Bugs, worst first
**7. A false beacon makes a piece of the slowest lap the reference.**
- Input: five plain laps, of 80, 80.1, 81.3, 80.2 and 80.1 s. The third also has `finish` at 79.3.
- Right: the reference is lap 1, 1:20.000, as it is without that beacon. README.md says that a piece of a lap isn't sound in "a session of mostly whole laps, whose lengths differ by less than the piece". These differ by 65 m at most, and the beacon cuts off 100 m. NOTES.md's rule for "not one circuit" does let it through.
- Seen: the reference is lap 3, 1:19.300, a time that nobody drove. The real fastest lap is shown losing 0.700 s to it, with no warning.

**8. A dab of the brake on the next straight takes all three of a corner's marks.**
- Input: lap 1 takes 40 s, and is (0, 180), (10, 180), (11, 165), (14, 180), braking from 10 to 11. Lap 2 takes 40.2 s, and is the same, but goes on (25, 180), (25.4, 160), (29, 180), braking from 25 to 25.4.
- Right: both laps brake at 500 m, and are slowest at 548 m, at 165 km/h. They have the same samples for 14 s after the apex, and NOTES.md puts the lowest speed "at the bottom of the lap's own dip around the apex".
- Seen: Turn 1 is "braked 742 m later, 5 km/h slower, throttle 713 m later". A dab of 0.5 s gets the right marks.

**9. A lap that's 6 km/h slower in a corner reads "3 km/h faster".**
- Input: lap 1 takes 40 s, and is (0, 180), (10, 180), (10.8, 150), (13.8, 180), braking from 10 to 10.8. Lap 2 takes 40.1 s, and is (0, 180), (8.6, 180), (9.4, 144), (13, 180), braking from 8.6 to 9.4, with throttle 80 from 9.4 to 10.5.
- Right: "6 km/h slower", as it is without the throttle at 80. Lap 2 has just one dip, whose bottom is 144 km/h at 466 m, inside Turn 1's section.
- Seen: "3 km/h faster". Its lowest speed is "153.0 km/h at 503 m", and the zoom puts its L partway up the slope.

**10. A gear change is taken for the return to full throttle.**
- Input: the track climbs out of the corner. Two laps of 40 s are both (0, 180), (10, 180), (12, 108), (15, 104), (20, 180), braking from 10 to 12. Lap 2 has throttle 0 in its one sample at 14.5.
- Right: "much the same", with both returns at 580 m. NOTES.md asks that full throttle be held for 0.3 s, and lap 2 holds it for 2.5 s from there.
- Seen: "throttle 77 m later". It hides a real difference too: if both laps change gear there, and lap 2 stays at throttle 50 from 12 to 14, it's "much the same".

**11. A poor exit from Turn 1 is blamed on Turn 2, if the reference loses 3 km/h on the straight.**
- Input: lap 1 takes 50 s, and is (0, 180), (10, 180), (12, 108), (16, 180), (17, 180), (18, 177), (35, 177), (37, 108), (41, 180), braking from 10 to 12 and from 35 to 37. Lap 2 takes 51.2 s, and is (0, 180), (10, 180), (12, 108), (16, 160), (36.2, 177), (38.2, 108), (42.2, 180), braking from 10 to 12 and from 36.2 to 38.2, with throttle 70 from 12 to 13.
- Right: Turn 1 lost about 1.2 s, as it does with 180 for each 177. SPEC.md has the program show which corner lost the time, and NOTES.md says that a corner's section "includes the straight after it". It also starts a section "1.5 s before the reference slows", but the reference is flat out for all of that straight.
- Seen: it opens on Turn 2 as the worst, at +0.946 and "much the same", and Turn 1 has +0.258. Turn 2's section starts at 745 m, which is 930 m before its braking point.

**12. Three brief locks of a wheel add a corner, or become the lowest speed.**
- Input: two plain laps, of 40 and 40.1 s. Lap 1's samples at 10.6, 10.8 and 11 read 90 km/h.
- Right: one corner, and no difference in speed, as with just the first two of those. Each dip lasts one sample, and NOTES.md says that the lowest speed ignores one of under about 0.2 s.
- Seen: Turn 1 is "58 km/h faster", and the real corner becomes Turn 2, where both laps are "already braking". With the locks in lap 2 instead, it's "18 km/h slower".

**13. The strip between the plots calls Turns 11, 13 and 16 "T1".** This one is small.
- Input: long.csv, from the ticket for the table alone, at 80 by 24. It has 18 corners, 10 s apart.
- Right: each corner has its own number, or none where that doesn't fit.
- Seen: `▏T9 ▏T10▏T1▏T12▏T1▏T14▏T15▏T1▏T17▏T18`. At 90 columns, it's right.

### For the owner to decide
Each of these follows a written rule, or has none against it, but could mislead a driver. None is among README.md's limits.
- **A blip on a downshift can cost a lap its braking point.** Both laps blip to full throttle for one sample, 0.5 s into their braking, and the compared lap brakes 0.6 s earlier. It's then "already braking", with no B in the zoom, and reads "braked earlier, braked at 468 m".
- **A lock or wheelspin of 0.4 s in the reference is a corner.** Every later corner gets another number. With the lock, the other lap reads "38 km/h faster".
- **A badly set pedal gets no warning.** If the brake rests at 6%, or is logged as 0 or 1, a lap that brakes 50 m earlier is "much the same". If the throttle never passes 92%, full throttle is "not reached".
- **The plots can miss a stop.** A lap that spins after a corner and stands for 3 s reads just "braked at 613 m". Its line stays above 20 km/h, in the zoom too, and its lowest speed is 108 km/h.
- **"Its total is exact" is said of two laps that were joined.** If the one sample that's lost is the one with `finish`, laps of 40.1 and 40.2 s are shown as one of 1:20.300, at +40.300, and its only warning is of missing samples.
