# Reviews

## 2027-01-07, of b966e6d

### What was tried
All of it was on the built program, in a terminal.
- The table alone, with wrapped rows, warnings, two files, bursts of keys, and resizing down to 1 by 1. No bug.
- 700 simulated circuits, each lap against itself and against a copy with other noise. Against itself, none was told a difference. Six of the copies were, in the return to full throttle, all with gear changes of 0.25 s and the most noise.
- 400 pairs of laps that were driven differently. Every table added up. They led to bugs 1 and 3.
- 1,500 sessions of nonsense, with stops, jumps, gaps and stray lines, at 1 to 50 samples a second. Nothing panicked.
- Files that were cut short, doubled, empty, linked or piped, or had a BOM, CR LF or odd numbers. No bug.
- An hour at 1,000 samples a second, with one noisy pit lap of 57 minutes. It opened in 6 s, or 16 s as a pair, and took under 3 s to compare that lap.

### How to read the inputs
There's a sample every 0.1 s. Each lap's first sample has `finish`, and so does one last sample. Times are from each lap's start. Speed runs in straight lines between the (second, km/h) pairs, and then stays at the last. Throttle is 100 and brake is 0, except that "braking" is throttle 0 with brake 80. A span runs up to but not including its end. The *plain lap* is (0, 180), (10, 180), (12, 108), (16, 180), braking from 10 to 12.

### Bugs, worst first
**1. Two laps that brake at the same spot read "braked 121 m later".**
- Input: two laps of 40 s. Lap 1 is (0, 150), (8, 150), (10, 180), (10.3, 170), (11, 174), (12.5, 174), (14, 108), (18, 150). Lap 2 has 175 for both 174s. Both are braking from 10 to 10.3 and from 12.5 to 14, with throttle 60 in between.
- Right: both braking points are at 425 m, and Turn 1 is "much the same". README.md says that a corner that's braked for in two goes keeps the first. NOTES.md says that it's the press that follows the top speed, which is 180 in both laps.
- Seen: lap 2's braking point is its second press, at 546 m, and Turn 1 is "braked 121 m later". A simulated car at 50 samples a second got "braked 119 m later" in the same way.

**2. A lap with missing samples makes two identical laps differ in speed.**
- Input: a lap of 80 s is (0, 180), (10, 180), (11.5, 54), (15, 180), (30, 180), (31, 144), (33, 180), braking from 10 to 11.5 and from 30 to 31. b.csv has it once. a.csv has it twice, but its second has no samples between those at 10 and 13.9. Open `a.csv --against b.csv`.
- Right: A1 against B1 is "much the same" in both corners. They're the same rows, and rule 12 says that two cars that drove alike are told no difference in speed. NOTES.md does give a lap with so short a gap a say in the track's length, but rule 12 makes no exception for that.
- Seen: B is scaled by 1.015, and Turn 2 is "2 km/h slower", 144.0 against 146.2, with no warning. With the files swapped, it's "2 km/h faster". Without the gap, it's right.

**3. A lap that's off the throttle for 0.8 s in a corner reads "no lift".**
- Input: lap 1 takes 40.7 s, and is (0, 180), (10, 180), (10.4, 162), (12.4, 144), (16.2, 180), with throttle 80 from 9.5 to 10, and braking from 10 to 10.4. Lap 2 takes 40.8 s, and is (0, 180), (9, 180), (9.8, 162), (12.6, 144), (16, 180), braking from 9 to 9.8.
- Right: Turn 1 is "braked 50 m earlier, throttle 31 m earlier", as it is if lap 1 doesn't ease to 80. Lap 2's whole lift is inside the section, and gives it its braking point.
- Seen: "braked 50 m earlier, no lift", and the zoom has no T for lap 2.

**4. A lap that's flat out for 13 s after a corner reads "no full throttle".**
- Input: the track climbs after Turn 1. Lap 1 takes 45 s, and is (0, 180), (10, 180), (12, 108), (15, 150), (18, 144), (30, 144), (32, 72), (38, 180), braking from 10 to 12 and from 30 to 32. Lap 2 takes 45.5 s, and is (0, 180), (10, 180), (12, 108), (17, 132), (20, 144), (30.5, 144), (32.5, 72), (38.5, 180), braking from 10 to 12 and from 30.5 to 32.5, with throttle 70 from 12 to 17.
- Right: Turn 1 says that the throttle came about 170 m later, since SPEC.md has the zoom mark the return to full throttle. Lap 2 holds it from 17 s until it brakes for Turn 2.
- Seen: "no full throttle" in the table, and "not reached" in the zoom.

**5. A beacon that keeps firing shortens every lap, or has the session refused.**
- Input: two plain laps, of 40 and 40.2 s. Each also has `finish` at 0.6 and at 1.2.
- Right: two laps, of 0:40.000 and 0:40.200. NOTES.md says that a line that fires again within a second was crossed once, and each firing is 0.6 s after the last.
- Seen: four laps. It opens on 0:39.000 against a reference of 0:38.800, with no warning. `finish` on 11 samples in a row takes 1 s off each lap in the same way. With `s1` on 11 in a row in each lap, the session is refused: "2 not one circuit".

**6. A locked wheel on the finish line adds a section.** This one is small.
- Input: three plain laps, of 40, 40.2 and 40.1 s. Lap 2's first sample reads 100 km/h.
- Right: just Start and Turn 1. NOTES.md has a Finish section only if the reference slows before the line, and the car never did.
- Seen: there's also Finish, at -0.017, and Turn 1 goes from +0.078 to +0.090.

### For the owner to decide
Each of these follows a written rule or limit, or has none against it, but could mislead a driver.

Not among README.md's limits:
- **A corner across the finish line loses a mark.** With the apex 1 s after the line, a lap that brakes 45 m earlier gets "much the same" and "already braking", and Finish has the loss with no words. With the apex 1 s before it, both laps' full throttle is "not reached", and a return that's 1 s late isn't told.
- **One long lap sets the scale in a short file.** In bug 2, make A's second lap whole but 100 m longer, as after a trip off the track. The identical A1 and B1 then read "4 km/h slower".
- **A lap with several short gaps can outvote a whole one.** With one whole lap, and one that loses 1.7 s in each of four slow corners, the whole one is "not one circuit" and the session is refused.
- **Two different presses can be compared.** Both laps dab the brake for a kink, and brake for the next corner at the same spot. If the lap stays at 90% throttle in between, where the reference is flat out, it reads "braked 146 m earlier".
- **Coasting isn't told.** A lap that comes off the throttle 3 s early, and brakes where the reference does, is "much the same".
- **A speed of 0 for a lost signal is trusted.** A lap with 0.5 s of zeros on a straight is still the reference, and gains a corner where the other lap is "180 km/h faster". A file whose speeds are all 0 opens too.
- **Pit laps depend on the pit lines.** Without them, a lap through the pits can be the reference. After a missed `pit_out`, every later lap is "through the pits".

Among its limits, and seen to give a wrong answer with no warning of the cause:
- Two halves of a lap outvote a whole one, and the reference is 0:20.000 for a lap of 40 s.
- A sector beacon that's 2.6% out moves 0.219 s between identical laps' sections, and they read "braked 13 m earlier, throttle 15 m earlier".
- Two loggers whose finish lines are 100 m apart give "no braking, 72 km/h faster, no lift, braked at 600 m" for the same driving.
- A tap of the brake up a hill, with the throttle at 94% for one sample, reads "braked 158 m earlier".
- A lap is still the reference if it loses a sample every second at 1,000 a second with three decimals, or two in every five at 10 a second.
