# Where the Lap Went

This is a terminal program for a race engineer who has to show a driver where she's slower. It lines up two laps by track position, and shows which corner lost the time and how.

## Try it
Build it, and open a simulated practice session:

    stet build
    tmp/main --demo

```
 Lap 4  1:12.379   against   reference lap 3  1:10.734   +1.645 s
                                ▾s1                     ▾s2
    1.65 │                                    ┊          ┊             ⢠⠔⠒⠒⠉⠉⠉⠉⠉
         │                                    ┊     ⢀⠔⠒⠉⠉⠉⠉⠉⠉⠉⠉⠉⠉⠉⠉⠉⠉⠉⠉⠁
 lost, s │                                    ┊     ⡎    ┊
         │                                    ┊    ⢠⠃    ┊
         │          ⣀⣀⣀⣀⣀⣀⣀⣀⡠⠤⠤⠤⠤⠤⠤⠤⠤⣀⣀⣀⣀⣀⣀⣀⣀⣀⣀⣀⣀⡠⠤⠊     ┊
   -0.05 └⠤⠤⠤⠤⠤⠤⠤⠤⠒⠉┈┈┈┈┈┈┈┈┈┈┈┈┈┈┈┈┈┈┈┈┈┈┈┈┈┈┈┈┈┈┈┈┈┈┈┈┈┈┈┈┈┈┈┈┈┈┈┈┈┈┈┈┈┈┈┈┈┈┈┈
          ▏    ▏T1      ▏T2     ▏T3           ▏T4        ▏T5      ▏T6
     280 │⠒⠒⠒⠒⠚⠉⠉⢳⡄      ⣀⣀     ⣀⡠⠤⡀     ⢀⣀⠤⠤⠖⠒⠒⠲⡄      ⢀⣀⠤⡀   ⢀⣠⠤⠤⠒⠢⡀     ⢀⣀⡤⠤⠔
    km/h │        ⠹⣆  ⡠⠔⠉⠁ ⢳⡀⡠⠒⠉   ⠱⡀ ⢀⠔⠊⠁    ┊  ⠙⡄  ⢀⡴⠚⠉┊ ⠘⡤⠔⠋⠁     ⠱⡄ ⢀⡤⠚⠉
         │         ⠸⡄⡜      ⠋       ⢳⠔⠁       ┊   ⠹⡀⣰⠋   ┊            ⢱⣠⠋
      50 └          ⠋                         ┊    ⢗⠇    ┊             ⠁
  metres  ╵0       ╵500     ╵1000   ╵1500    ╵2000    ╵2500    ╵3000    ╵3500
 Section     Lost  How
 Start     -0.006
 Turn 1    +0.229  braked 33 m earlier
 Turn 2    +0.114  6 km/h slower
 Turn 3    -0.104  3 km/h faster
 Turn 4    +1.130  braked 16 m earlier, 4 km/h slower, throttle 17 m later
 Turn 5    +0.017  much the same
 Turn 6    +0.265  throttle 12 m later
 Total     +1.645
 ↑↓ section  Enter zoom  w worst  [ ] next lap  l laps  t table  q quit
```

It opens on the second fastest sound lap, and compares that with the fastest, which is the *reference*. A lap is *sound* if it's one whole circuit, with no pit visit and no missing samples.

The top plot shows the time lost so far, and the one under it shows both speeds, with the reference in cyan and the other lap in yellow. The table has a row for each section of the track, and a plus is time lost. Here Turn 4 lost the most, so it's selected. Press Enter to zoom in on it.

| Key | What it does |
|-|-|
| arrows | Choose a section. |
| Enter, Esc | Zoom in and out. The zoom has three *marks* for each lap: B is its braking point, L its lowest speed, and T its return to full throttle. |
| w | Go to the section that lost the most. |
| [ and ] | Compare the previous or the next lap in the same file. |
| l | List the laps. There, Enter compares one, and r makes it the reference. |
| t | In the overview, show the table alone, or bring the plots back. |
| q | Quit. |

A screen of 100 columns also shows each lap's section times.

## Open your own session
A session is a CSV file with these five columns, in any order. Other columns are ignored. This one has two very short laps:

    time,speed,throttle,brake,line
    0.000,212.4,100,0,finish
    0.500,215.0,100,0,
    1.000,217.1,100,0,
    1.017,,,,finish
    1.500,218.9,100,0,
    2.000,220.2,100,0,
    2.021,,,,finish

Save it as session.csv, and run `tmp/main session.csv`. It shows that lap 1 lost 0.013 s to lap 2.

- `time` is in seconds, and can't go backward. A logger may take from 1 to 1,000 samples a second.
- `speed` is in km/h, and `throttle` and `brake` are in percent. A value that's blank or NaN makes the sample a missing one.
- `line` is the line that the car crossed at that time, if any: `finish`, a sector line (`s1`, `s2` and so on), `pit_in` or `pit_out`. A row with just a time and a line gives a crossing between two samples.

To compare your laps with a teammate's, or with an earlier session, give two files:

    tmp/main a.csv --against b.csv

The first file is A and the second is B. It opens on A's fastest sound lap, or its first if none is sound, against B's fastest sound lap. The list has A's laps and then B's, and any two can be compared.

An hour at 1,000 samples a second opens in about a second, and takes about 300 MB. Two of them take twice as long, and about 500 MB.

## The finer rules
NOTES.md has the exact thresholds, the ties and the other details.

**Sections.** A corner's section starts 1.5 s before the reference slows for it, or halfway from the last apex if that's later, and includes the straight after it.

**Marks.** A corner's marks come from the lap's own dip in speed there, and the braking that leads into it, even if that comes before the reference slows.

**Lifts.** A *lift* is half a second or more off full throttle. Where the lap lifts and the reference doesn't, that's an *extra* lift, and the section says "lifted at 1240 m" or "braked at 1240 m". Where the reference has only a *light* lift, as for a fast bend, the lap's lift is *shared*. If that sheds at least 2 km/h more, the section says "slowed 11 km/h more at 100 m". None of these takes a corner's marks. But a lift that would be extra, and leads straight into a corner, is that corner's *own*: it takes the marks, and isn't told as a lift.

**Timing lines** are always trusted. If the two laps' speeds disagree by over 3% about the distance from one line to the next, as they do when a beacon is out of place, a warning says "The laps differ by 200 m from finish to s1, so the sections may be wrong."

**Missing samples.** Samples are missing where two are over 1.5 times the session's usual interval apart. If any sample's time has more than three decimals, the file's times are *fine*, and this is judged to the microsecond. A lost speed signal counts as missing too. That's a speed of exactly 0 straight after a sample of over 40 km/h, as logged, and each 0 that follows it in a row.

**Two files** are each read and judged alone, so the loggers may differ in clock, rate and decimals, and one lap in each is enough. Sector lines are matched by name. Tyre sizes differ, so every speed of B is multiplied by A's track length over B's, and a row under the title gives that scale. If A has no track length, as when all its laps are through the pits, B stays as logged. The files are refused if B has no sound lap, or if its track length differs from A's by over 5%.

## What's proved
The proofs start from the rows once they've been read, and end before anything is put into words or drawn. They take distances and corners as given, and they don't cover the keys or rule out a panic. They hold for one file and for two, where B's speeds are the scaled ones except in judging damage and flaws. Of two samples in one millisecond, the first stands for both.

Times
- The sections' gains and losses add up to the lap time difference, to the millisecond.
- A lap's time is the time between its two finish crossings. Telling a crossing from a beacon that fires again is only tested.
- Both laps are timed between the same boundaries. The sections cover the track with no gap or overlap, and don't move when another lap is compared.
- At the finish line, the time between the two laps is the one that the beacons give, whatever the speed sensor says. So it is at the sector lines that both crossed, if they crossed them once each and in the same order.
- The warning that the laps differ is for the first stretch between timing lines that's over 3% off the reference's, and no lap with such a stretch is missed. Measuring the stretches and showing the warning are only tested. A lap that isn't sound shows its flaw instead.

The reference
- The program opens with the fastest sound lap as the reference, or B's fastest with two files. Any sound lap can be made the reference, and no other.
- A lap is never the reference if the file's pit lines put it in the pits.
- A reference has no blank sample, and never goes over 1.5 s without a sample.
- With fine times, a lap has missing samples just when it has a blank one, two are over 1.5 intervals apart, or the file's samples begin or end over an interval inside the lap. The interval is the session's median, or a second if that's less. Telling that the times are fine is only tested.
- Without fine times, no two samples of a reference are over 1.5 median intervals apart either. But between 500 and 1,000 samples a second, a step that's 1 ms longer than usual may pass for rounding. Finding the logger's rate is only tested.
- Where a lap of under half the track's length has a lap on each side, the shorter of those two is never the reference, nor either if they're equal. Finding the track's length is only tested, and so are the other reasons that a lap isn't one circuit.

Files
- A file that's accepted is UTF-8, and every sample that's read from it has its speed and pedals in range.
- A lap's number in its file, its time and its flaw never depend on the other file, and A's laps don't change at all.
- With two files, the first lap to be compared is A's fastest sound one, or its first if none is sound. Stepping to the next or the previous lap never leaves the compared lap's file.
- Two files that have been read, and have a lap each, are refused just when B has no sound lap, or their track lengths differ by over 5% of A's.
- If both have a track length, every speed of B goes through one scale, which is A's length over B's, and no time or pedal changes. Finding the lengths is only tested, and so is the multiplication, so it isn't proved that the scale matches the two sensors.

Marks and lifts
- A braking point is at a sample with 5% brake or more, after one with less. A return to full throttle is at a sample with 95% or more, after one with less. A lowest speed is a sample's own, at that sample's place. Choosing the right sample is only tested, and so is leaving a mark out, as in "no braking".
- A lap's lifts are just those in its samples, and none is missed. Each is at the lap's track position at its first sample, and counts as braked just when one of its samples has 5% brake or more.
- A lift of the reference is light just when the rule in NOTES.md says so. Which of its times off the throttle of under half a second count in that rule is only tested.
- A section lists a lift just when it begins there, covers no apex, and is either extra, or shared and sheds at least 2 km/h more. It's marked to be left out of the words just when it touches missing samples. Finding where in the lap those are is only tested.
- The amount of a "slowed more" is what the lift sheds, less what the light lifts that it overlaps shed together. A lift sheds its first speed less its lowest, leaving out a locked wheel. Finding the locks is only tested.

## What's only tested
All of the test data is simulated. Besides the jobs that are named above, the tests cover these:
- The file's rows are read rightly, a lost speed signal is found, and a damaged file is refused with the line at fault. Two files' refusals come in the right order.
- A whole session isn't taken for one with missing samples, and one lost sample is found, for a steady logger at every whole rate from 1 to 1,000 a second. With fine times, its clock may drift too.
- Distances, the times between samples, and the correction of drift between two timing lines are right.
- A piece of a lap that a false beacon cut off isn't sound, in a session of mostly whole laps and within the limits below.
- The corners are found, and a straight that the reference takes flat out stays out of the next corner's section until 2.5 s or less before it lifts or brakes.
- A corner's marks come from the lap's own dip, whatever the corners, dips, taps of the brake and locked wheels around it.
- A corner that both laps took alike has the same marks for both, whatever the light, shared or extra lifts. With up to 0.8 km/h of noise, each braking point and return to full throttle is within 5 m of where it was driven.
- A wheel that locks for under 0.2 s changes what a lift sheds by a few km/h at most, and noise of up to 0.8 km/h isn't taken for one.
- Two cars that drove alike are told no difference in speed, with sensors up to 5% apart and loggers from 2 to 1,000 samples a second. Lifts for a bend are only tried with both at one rate.
- The words and the screens are right, and the table adds up as it's printed. The warning and the scale stay in sight on screens from 30 columns by 5 rows.
- The table is the same with the plots or without them, and t never changes the laps or the section.
- Nothing panics on generated sessions, screen sizes and keys.

That a lap's time and position never go backward is checked as each point is added.

## Limits
Each of these can mislead you, mostly with no warning.

Laps and beacons
- The track's length comes from the laps alone, so bad laps can outvote good ones. One whole lap loses to two halves, to a lap with several short gaps, or to two laps that a missed beacon joined if there are no sector lines. A false beacon in every lap leaves all of them short.
- A false finish beacon cuts a lap in two. The larger piece can be the reference if it's still longer than the lap on the small piece's other side, which is then flawed instead, or if the small piece is the file's first or last lap.
- A beacon that keeps firing for a second or more counts as crossed again. That shortens every lap, or has the session refused.
- If the one sample that's lost is the one with `finish`, two laps are shown as one, and the warning still says "Its total is exact".
- Pit laps are known only from the pit lines. Without them, a lap through the pits can be the reference. After a missed `pit_out`, every later lap is "through the pits" until the next pit line.
- A sector beacon that's out by up to 3% of a stretch, or about 0.9 s in 30 s, moves time and marks between sections with no warning. So does one that's equally far out in both laps.
- The 3% warning corrects nothing. It can't tell which lap is at fault, or a bad beacon from a bad speed sensor or a trip off the track.

Loggers and sensors
- A sample that's over half an interval late counts as lost, and a logger that loses a sample in most of its steps passes for a slower one.
- With three decimals or fewer, from about 500 samples a second up, a lost sample can pass for rounding or a slower logger, and at 1,000 a clock that drifts has its session refused. Have such a logger write six decimals. But don't pad whole milliseconds with zeros, or its uneven steps can read as lost samples.
- Each sample's distance is rounded to a millimetre. At 1,000 samples a second and a perfectly constant speed, a length can be off by 1% at 180 km/h, and more when slower.
- A speed of 0 that isn't straight after one of over 40 km/h is trusted. It can make a corner or a lowest speed, and its lap can be the reference.
- A badly set pedal gets no warning. A brake that rests at 6%, or is logged as 0 or 1, hides every braking point, and a throttle that never reaches 95% is never full.

Two files
- Both loggers must use the same finish line. Another track of the same length isn't told apart, and a shorter line on every lap passes for a sensor's error.
- In a file of few laps, one lap that's long or has missing samples can set the scale. Two identical laps then read "2 km/h slower" or more.
- The scale is one number, so it doesn't correct a sensor whose error changes with speed. It isn't exact either, so a dip that's just at a locked wheel's depth can count in one car's lowest speed and not in the other's.
- A slow logger can be a sample late with a braking point, or miss a sharp apex or the start of a lift. Two cars that drove alike, at 25 and 10 samples a second, can be told "slowed 2 km/h more".

Corners and marks
- A corner across the finish line loses a mark. Braking before the line is just "already braking", and full throttle after it is "not reached", so a difference there isn't told.
- A wheel that locks on the finish line can add a Finish section.
- A lock or wheelspin of 0.4 s in the reference is a corner, so every later corner gets another number.
- A lock of 0.5 s passes for the lowest speed, so a lap that was 5 km/h slower can read "16 km/h slower".
- Three brief locks close together can also add a corner, or pass for the lowest speed.
- Coasting isn't told. A lap that comes off the throttle 3 s early, and brakes where the reference does, is "much the same".
- Two different presses can be compared. If both laps dab the brake for a kink, and only one gets back to full throttle before the corner, the other can read "braked 146 m earlier".
- Once the top speed has ended, as it may up a hill, a tap of the brake is the braking point if the throttle dips under 95% for one sample of it, or if no press follows. Real braking that's all at full throttle is passed over if another press follows it.
- A dab of the brake that's under 0.5 s is part of a corner if the car hasn't regained its speed between the two. One on the straight before can be the braking point, and one within 2.5 s of full throttle after the apex can be the lowest speed.
- A blip to full throttle on a downshift can cost a lap its braking point. It then reads "already braking", and its first braking is told as an extra lift.
- If the car is still slowing when it changes gear, as up a hill, that can be taken for the return to full throttle.
- A return to full throttle that comes after the reference has stopped gaining speed, as up a hill, can read "no full throttle".

The screen
- The plots can miss a stop. A lap that spins after a corner and stands for 3 s may read just "braked at 613 m", with a line that never reaches 0.
- On a narrow screen, the strip between the plots can cut a corner's number short, so that Turn 11 reads "T1".
