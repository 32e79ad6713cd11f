# Where the Lap Went

A terminal program that aligns two racing laps by track position, and shows which corner lost the time and how.

    stet build
    tmp/main --demo                   # a simulated practice session
    tmp/main session.csv              # your own
    tmp/main a.csv --against b.csv    # yours against a teammate's, or an earlier session

It opens on the second fastest sound lap, against the fastest, with the worst corner selected. A lap is sound if it's one whole circuit, with no pit visit and no missing samples. A plus is time lost.

```
 Lap 4  1:12.379   against   reference lap 3  1:10.734   +1.645 s
                                ▾s1                     ▾s2
    1.65 │                                    ┊          ┊             ⢠⠔⠒⠒⠉⠉⠉⠉⠉
         │                                    ┊     ⢀⠔⠒⠉⠉⠉⠉⠉⠉⠉⠉⠉⠉⠉⠉⠉⠉⠉⠉⠁
 lost, s │                                    ┊     ⡎    ┊
         │                                    ┊    ⢠⠃    ┊
         │          ⣀⣀⣀⣀⣀⣀⣀⣀⡠⠤⠤⠤⠤⠤⠤⠤⠤⣀⣀⣀⣀⣀⣀⣀⣀⣀⣀⣀⣀⡠⠤⠊     ┊
   -0.05 └⠤⠤⠤⠤⠤⠤⠤⠤⠒⠉┈┈┈┈┈┈┈┈┈┈┈┈┈┈┈┈┈┈┈┈┈┈┈┈┈┈┈┈┈┈┈┈┈┈┈┈┈┈┈┈┈┈┈┈┈┈┈┈┈┈┈┈┈┈┈┈┈┈┈┈
          ▏    ▏T1      ▏T2     ▏T3           ▏T4        ▏T5      ▏T6
     280 │⠒⠒⠒⠒⠚⠉⠉⢳⡄      ⣀⣀     ⣀⡠⠤⡀     ⢀⣀⠤⠤⠖⠒⠒⠲⡄      ⢀⣀⠤⡀   ⢀⣠⠤⠤⠒⠢⡀     ⢀⣀⡤⠤⠔
    km/h │        ⠹⣆  ⡠⠔⠉⠁ ⢳⡀⡠⠒⠉   ⠱⡀ ⢀⠔⠊⠁    ┊  ⠙⡄  ⢀⡴⠚⠉┊ ⠘⡤⠔⠋⠁     ⠱⡄ ⢀⡤⠚⠉
         │         ⠸⡄⡜      ⠋       ⢳⠔⠁       ┊   ⠹⡀⣰⠋   ┊            ⢱⣠⠋
      50 └          ⠋                         ┊    ⢗⠇    ┊             ⠁
  metres  ╵0       ╵500     ╵1000   ╵1500    ╵2000    ╵2500    ╵3000    ╵3500
 Section     Lost  How
 Start     -0.006
 Turn 1    +0.229  braked 33 m earlier
 Turn 2    +0.114  6 km/h slower
 Turn 3    -0.104  3 km/h faster
 Turn 4    +1.130  braked 16 m earlier, 4 km/h slower, throttle 17 m later
 Turn 5    +0.017  much the same
 Turn 6    +0.265  throttle 12 m later
 Total     +1.645
 ↑↓ section  Enter zoom  w worst  [ ] next lap  l laps  t table  q quit
```

| Key | What it does |
|-|-|
| arrows | Choose a section |
| Enter, Esc | Zoom in and out. B, L and T mark each lap's braking point, lowest speed and return to full throttle |
| w | Go to the section that lost the most |
| [ and ] | Compare the previous or the next lap in the same file |
| l | List the laps. There, Enter compares one, and r makes it the reference |
| t | In the overview, show the table alone, or bring the plots back |
| q | Quit |

The table alone has room for 20 rows of sections on a screen of 24. It leaves out the plots and the row that names two files, but a lap's warning stays, and takes some of that room.

A corner's section starts 1.5 s before the reference slows for it, or halfway from the last apex if that's later, and includes the straight after it. Speed that the reference loses flat out on a straight isn't its slowing for a corner, unless it stays flat out to the apex, or for Finish, to the line.

A corner's marks come from the lap's own dip in speed there, and the braking that leads into it, even if that comes before the reference slows. Once the lap has left that dip at full throttle and regained its speed, a later dip takes none of them.

Where the lap comes off the throttle for half a second or more and the reference is flat out, the section says "lifted at 1240 m" or "braked at 1240 m", and its zoom takes in the whole section. Such an *extra lift* doesn't take a corner's marks. But if it ends inside a corner's section, and the lap then stays at full throttle to the apex, it's that corner's *own* lift: it takes the marks, and isn't told as a lift.

Nor does a bend that both laps lift for, if the reference's lift there is *light*: it sheds under 20 km/h, is at least half a second from its other lifts, and isn't its last to begin at or before an apex. If the lap's *shared* lift sheds at least 2 km/h more, the section says "slowed 11 km/h more at 100 m", and zooms out in the same way. A brief dip in the speed, such as a locked wheel, doesn't count toward what either lift sheds.

That's the limit of the rule. Any other lift of the reference counts toward a corner, so a corner that's braked for in two goes keeps the first as its braking point, so long as the car is no faster between them. A dab after which it regains its speed at full throttle isn't a first go. The time off the throttle that ends at the reference's return to full throttle is its lift for that corner, however short it is.

Timing lines are always trusted. But if the two laps' own speeds disagree by over 3% about the distance from one line to the next, as they do when a beacon is out of place, a warning under the title says "The laps differ by 200 m from finish to s1, so the sections may be wrong."

The reference is cyan and the other lap is yellow. A screen of 100 columns also shows each lap's section times.

## Two files
With `a.csv --against b.csv`, the first is A and the second is B. It opens on A's fastest sound lap, or its first if none is sound, against B's fastest sound lap. The list has A's laps and then B's, and any two can be compared.

```
 Lap A1  0:40.600   against   reference lap B2  0:40.000   +0.600 s
 A: a.csv   B: b.csv, speeds scaled by 0.962
```

Each file is read and judged alone, so the loggers may differ in clock, rate and decimals, and one lap in each is enough. Sector lines are matched by name.

Tyre sizes differ, so every speed of B is multiplied by A's track length over B's, and all that's shown uses the scaled speeds. If A has no track length, as when all its laps are through the pits, B stays as logged. The files are refused if B has no sound lap, or if its track length differs from A's by over 5%.

## The file
A session is a CSV file with these five columns, in any order. Other columns are ignored.

    time,speed,throttle,brake,line
    0.000,212.4,100,0,finish
    0.500,215.0,100,0,
    1.000,217.1,100,0,
    1.017,,,,finish
    1.500,218.9,100,0,
    2.000,220.2,100,0,
    2.021,,,,finish

- `time` is in seconds, and can't go backward. A logger may take from 1 to 1,000 samples a second. Lap and section times are in milliseconds, but if any sample's time has more than three decimals, the file's times are *fine*, and lost samples are looked for to the microsecond.
- `speed` is in km/h, and `throttle` and `brake` are in percent. A value that's blank or NaN makes the sample a missing one. So does a lost speed signal: a speed of exactly 0 straight after a sample of over 40 km/h, as logged, and each 0 that follows it in a row.
- `line` is the line that the car crossed at that time, if any: `finish`, a sector line (`s1`, `s2` and so on), `pit_in` or `pit_out`. A row with just a time and a line gives a crossing between two samples.

An hour at 1,000 samples a second opens in about a second, and takes about 300 MB. Two of them take twice as long, and about 500 MB.

## Limits
- **The track's length** comes from the laps alone, and there's no way to give it. So bad finish beacons can outvote good ones, with no warning. One whole lap loses to two halves, or to two laps that a missed beacon joined if there are no sector lines. A false beacon in every lap leaves all of them short.
- **A false finish beacon** cuts a lap in two, and the samples don't say which side the smaller piece came from. So where a lap of under half the track's length has a lap on each side, the shorter of those two is "not one circuit", or both if they're equal. If the cut lap was so long that the rest of it is still the longer, that flaws the whole lap instead, and the rest can be the reference. So can the rest of a long lap whose small piece is the file's first or last lap.
- **Two files.** Both loggers must use the same finish line. Another track of the same length isn't told apart, and a shorter line on every lap passes for a sensor's error.
  - The scale is one number, so it doesn't correct a sensor whose error changes with speed, or a track length that bad beacons have put out. It isn't exact either, so a brief dip that's just at the depth of a locked wheel can count in one car's lowest speed and not in the other's.
  - Every mark is at a sample, so a slow logger can be a sample late with a braking point, or miss the bottom of a sharp apex.
  - A slow logger can also miss the start of a lift. Two cars that drove alike, at 25 and 10 samples a second, can be told "slowed 2 km/h more".
- **Lost samples.** Samples are missing where two are over 1.5 times the session's usual interval apart. So a sample that's over half an interval late counts as lost, and a logger that loses a sample in most of its steps passes for a slower one.
  - With three decimals or fewer, from about 500 samples a second up, a lost sample can pass for rounding. One that's lost every second reads as a slower logger, and at 1,000 a second a clock that drifts has its session refused. Have such a logger write six decimals.
  - More decimals are taken at their word. If a clock that counts whole milliseconds is padded with zeros, then between 500 and 1,000 samples a second its uneven steps can read as lost samples.
- **A lost speed signal** is only seen if it reads exactly 0, straight after a sample of over 40 km/h. Any other 0 is trusted, such as one in a slow corner or after a blank speed, so it can make a corner or a lowest speed, and its lap can be the reference.
- **A beacon that's out of place.** Up to 3% of a stretch passes with no warning, which is about 0.9 s in a sector of 30 s. So does a beacon that's equally far out in both laps. The warning can't tell which lap is at fault, or a bad beacon from a bad speed sensor or a trip off the track, and it corrects nothing. Each sample's distance is rounded to a millimetre, so at 1,000 samples a second and a perfectly constant speed, a length can be off by 1% at 180 km/h, and more when slower.
- **A tap of the brake.** Once the top speed has ended, as it may up a hill, a tap is only passed over if the throttle is at 95% or more for all of it, and another press comes before the lowest speed. So it's still the braking point if the throttle dips for one sample, or if no press follows. And real braking that's all at full throttle is passed over if another press follows it.
- **A dab of the brake** that's under 0.5 s is part of a corner if the car hasn't regained its speed between the two. So one on the straight before is still the first of two goes if the car stays over 2 km/h slower, and one within 2.5 s of full throttle after the apex can still be the lowest speed.
- **A long lock.** A wheel that locks for 0.5 s passes for the lowest speed, so a lap that was 5 km/h slower can read "16 km/h slower".

## What's proved
The proofs start from the rows once they've been read, and end before anything is put into words or drawn. They don't cover the keys, or rule out a panic. They also take distances and corners as given, since finding those is only tested. REVIEWS.md has cases where the unproved parts went wrong.

All of this holds whether the two laps come from one file or from two. B's speeds are the scaled ones, except in judging damage and flaws. Of two samples in one millisecond, the first stands for both.

Times
- The sections' gains and losses add up to the lap time difference, to the millisecond.
- A lap's time is the time between its two finish crossings. Telling a crossing from a beacon that fires again is only tested.
- Both laps are timed between the same boundaries. The sections cover the track with no gap or overlap, and don't move when another lap is compared.
- At the finish line, the time between the two laps is the one that the beacons give, whatever the speed sensor says. So it is at the sector lines that both crossed, if they crossed them once each and in the same order.
- The warning that the laps differ is for the first stretch between timing lines that's over 3% off the reference's, and no lap with such a stretch is missed. Measuring the stretches is only tested, and so is showing the warning, on screens from 30 columns by 5 rows. A lap that isn't sound shows its flaw instead.

The reference
- The program opens with the fastest sound lap as the reference, or B's fastest with two files. Any sound lap can be made the reference, and no other.
- Where a lap of under half the track's length has a lap on each side, the shorter of those two is never the reference, nor either if they're equal. Finding the track's length is only tested, and so are the other reasons that a lap isn't one circuit.
- A lap is never the reference if the file's pit lines put it in the pits. A visit that they don't record isn't seen.
- A reference has no blank sample, and never goes over 1.5 s without a sample.
- With fine times, a lap has missing samples just when it has a blank one, two are over 1.5 intervals apart, or the file's samples begin or end over an interval inside the lap. That's to the microsecond. The interval is the session's median, or a second if that's less. Telling that the times are fine is only tested.
- Without fine times, no two samples of a reference are over 1.5 median intervals apart either. But between 500 and 1,000 samples a second, a step that's 1 ms longer than usual may pass for rounding, and so hide a lost sample. Finding the logger's rate is only tested.

Files
- A file that's accepted is UTF-8, and every sample that's read from it has its speed and pedals in range.
- A lap's number in its file, its time and its flaw never depend on the other file, and A's laps don't change at all.
- With two files, the first lap to be compared is A's fastest sound one, or its first if none is sound. Stepping to the next or the previous lap never leaves the compared lap's file.
- Two files that have been read, and have a lap each, are refused just when B has no sound lap, or their track lengths differ by over 5% of A's.
- If both have a track length, every speed of B goes through one scale, which is A's length over B's, and no time or pedal changes. Finding the lengths is only tested, and so is the multiplication. So it isn't proved that the scale matches the two sensors, and in a file of few laps, one odd lap can put it out.

Marks
- A braking point is at a sample with 5% brake or more, after one with less. A return to full throttle is at a sample with 95% or more, after one with less. A lowest speed is a sample's own, at that sample's place.
- Choosing the right sample is only tested. So is leaving a mark out, as in "no braking", "no lift" and "no full throttle".

Lifts
- A lap's lifts are just those in its samples, and none is missed. Each runs from a sample where the throttle drops under 95%, or the lap's first, to the next at 95% or more, or the lap's end. It counts as braked just when one of its samples has 5% brake or more. Its place is the lap's track position at its first sample.
- A lift of the reference is light just when it lasts half a second or more and meets the rule above. In that rule, its "other lifts" include all that last as long. Which shorter ones count is only tested.
- A section lists a lift just when it begins there, lasts half a second or more, covers no apex, and is either extra but no corner's own, or shared and sheds at least 2 km/h more. It's marked to be left out of the words just when it touches missing samples. Finding where in the lap those are is only tested.
- The amount of a "slowed more" is what the lift sheds, less what the light lifts that it overlaps shed together. A lift sheds its first speed less its lowest, leaving out any brief dip. If either end is in one, the nearest sample beyond it stands in. Finding the dips is only tested.

## What's only tested
- Reading the file's rows, and refusing a damaged file with the line at fault. That includes finding a lost speed signal, which then counts as blank samples.
- That two cars which drove alike are told no difference in speed, with sensors up to 5% apart and loggers from 2 to 1,000 samples a second. Lifts for a bend are only tried with both at one rate.
- Which refusal of two files comes first, and that the scale stays in sight on screens from 30 columns by 5 rows.
- That a whole session isn't taken for one with missing samples, and that one lost sample is found, for a steady logger at every whole rate from 1 to 1,000 a second. With fine times, its clock may drift too. Without them, from about 500 up, jitter or a rate that isn't whole can hide one lost sample.
- Distance, the time at a position between two samples, and the correction of drift between two timing lines.
- That a piece of a lap, cut off by a false beacon, isn't sound. That takes a session of mostly whole laps. Either their lengths differ by less than the small piece, or the large piece is shorter than the whole lap on the small one's other side.
- Finding the corners, and choosing the samples for their marks. That includes keeping each corner's marks when a lap brakes early or late for the next or the last, or locks a wheel at the apex, passing over a tap of the brake, and giving a corner's own lift its marks.
- That a straight which the reference takes flat out stays out of the next corner's section, however its speed fades, until 2.5 s or less before it lifts or brakes.
- That a corner's marks come from the lap's own dip, whether that's early, braked for in two goes, or has another dip on the straight before or after it.
- That a corner which both laps took alike has the same marks for both, whatever the light, shared or extra lifts. They're exactly the same on laps that share their samples. On corners of many shapes, with pedals that travel and up to 0.8 km/h of noise in the speed, each lap's braking point and return to full throttle are within 5 m of where it was driven.
- That a wheel which locks for under 0.2 s, anywhere in a lift, changes what it sheds by a few km/h at most, and that noise of up to 0.8 km/h isn't taken for one.
- The words, their rounding, and the screens, including that the table as it's printed adds up.
- That the table has the same numbers and words with the plots or without them, and that t never changes the compared lap, the reference or the chosen section. While the table scrolls, its scroll bar takes a column, so a long row is cut or wrapped that much sooner.
- That nothing panics, on generated sessions, screen sizes and keys.

All of the test data is simulated. That a lap's time and position never go backward is checked as each point is added.
