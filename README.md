# Where the Lap Went

A terminal program that aligns two racing laps by track position, and shows which corner lost the time and how.

    stet build
    tmp/main --demo         # a simulated practice session
    tmp/main session.csv    # your own

It opens on the second fastest sound lap, against the fastest, with the worst corner selected. A lap is sound if it's one whole circuit, with no pit visit and no missing samples. A plus is time lost.

```
 Lap 4  1:12.379   against   reference lap 3  1:10.734   +1.645 s
                                ▾s1                     ▾s2
    1.65 │                                    ┊          ┊             ⢠⠔⠒⠒⠉⠉⠉⠉⠉
         │                                    ┊     ⢀⠔⠒⠉⠉⠉⠉⠉⠉⠉⠉⠉⠉⠉⠉⠉⠉⠉⠉⠁
 lost, s │                                    ┊     ⡎    ┊
         │                                    ┊    ⢠⠃    ┊
         │          ⣀⣀⣀⣀⣀⣀⣀⣀⡠⠤⠤⠤⠤⠤⠤⠤⠤⣀⣀⣀⣀⣀⣀⣀⣀⣀⣀⣀⣀⡠⠤⠊     ┊
   -0.05 └⠤⠤⠤⠤⠤⠤⠤⠤⠒⠉┈┈┈┈┈┈┈┈┈┈┈┈┈┈┈┈┈┈┈┈┈┈┈┈┈┈┈┈┈┈┈┈┈┈┈┈┈┈┈┈┈┈┈┈┈┈┈┈┈┈┈┈┈┈┈┈┈┈┈┈
          ▏    ▏T1      ▏T2     ▏T3           ▏T4        ▏T5      ▏T6
     280 │⠒⠒⠒⠒⠚⠉⠉⢳⡄      ⣀⣀     ⣀⡠⠤⡀     ⢀⣀⠤⠤⠖⠒⠒⠲⡄      ⢀⣀⠤⡀   ⢀⣠⠤⠤⠒⠢⡀     ⢀⣀⡤⠤⠔
    km/h │        ⠹⣆  ⡠⠔⠉⠁ ⢳⡀⡠⠒⠉   ⠱⡀ ⢀⠔⠊⠁    ┊  ⠙⡄  ⢀⡴⠚⠉┊ ⠘⡤⠔⠋⠁     ⠱⡄ ⢀⡤⠚⠉
         │         ⠸⡄⡜      ⠋       ⢳⠔⠁       ┊   ⠹⡀⣰⠋   ┊            ⢱⣠⠋
      50 └          ⠋                         ┊    ⢗⠇    ┊             ⠁
  metres  ╵0       ╵500     ╵1000   ╵1500    ╵2000    ╵2500    ╵3000    ╵3500
 Section     Lost  How
 Start     -0.006
 Turn 1    +0.229  braked 33 m earlier
 Turn 2    +0.114  6 km/h slower
 Turn 3    -0.104  3 km/h faster
 Turn 4    +1.130  braked 16 m earlier, 4 km/h slower, throttle 17 m later
 Turn 5    +0.017  much the same
 Turn 6    +0.265  throttle 12 m later
 Total     +1.645
 ↑↓ section  Enter zoom  w worst  [ ] next lap  l laps  q quit
```

| Key | What it does |
|-|-|
| arrows | Choose a section |
| Enter, Esc | Zoom in and out. B, L and T mark each lap's braking point, lowest speed and return to full throttle |
| w | Go to the section that lost the most |
| [ and ] | Compare the previous or the next lap |
| l | List the laps. There, Enter compares one, and r makes it the reference |
| q | Quit |

Where the lap comes off the throttle for half a second or more and the reference is flat out, the section says "lifted at 1240 m" or "braked at 1240 m", and its zoom takes in the whole section. Such an *extra lift* doesn't take a corner's marks.

Nor does a bend that both laps lift for, if the reference's lift there is *light*: it sheds under 20 km/h, is at least half a second from its other lifts, and isn't its last to begin at or before an apex. If the lap's *shared* lift sheds at least 2 km/h more, the section says "slowed 11 km/h more at 100 m", and zooms out in the same way.

That's the limit of the rule. Any other lift of the reference counts toward a corner, so a corner that's braked for in two goes keeps the first as its braking point. The time off the throttle that ends at the reference's return to full throttle is its lift for that corner, however short it is.

The reference is cyan and the other lap is yellow. A screen of 100 columns also shows each lap's section times.

## The file
A session is a CSV file with these five columns, in any order. Other columns are ignored.

    time,speed,throttle,brake,line
    0.000,212.4,100,0,finish
    0.500,215.0,100,0,
    1.000,217.1,100,0,
    1.017,,,,finish
    1.500,218.9,100,0,
    2.000,220.2,100,0,
    2.021,,,,finish

- `time` is in seconds, and is read to the millisecond. It can't go backward. A logger may take from 1 to 1,000 samples a second.
- `speed` is in km/h, and `throttle` and `brake` are in percent. A value that's blank or NaN makes the sample a missing one.
- `line` is the line that the car crossed at that time, if any: `finish`, a sector line (`s1`, `s2` and so on), `pit_in` or `pit_out`. A row with just a time and a line gives a crossing between two samples.

An hour at 1,000 samples a second opens in about half a second, and takes 260 MB.

## What's proved
- The sections' gains and losses add up to the lap time difference, to the millisecond. A lap's time is the time between its two finish crossings.
- Both laps are timed between the same boundaries. The sections cover the track with no gap or overlap, and don't move when another lap is compared.
- A lap that crossed a pit line, was in the pit lane, or has a blank or skipped sample is never the reference. A sample counts as skipped by the logger's usual interval. Finding that interval is only tested, and so is reading the file's rows.
- The first reference is the fastest sound lap, and any sound lap can be made the reference. Telling that a lap isn't one circuit of the track is only tested.
- Every extra lift is in the lap's samples. It runs from a sample where the throttle drops under 95%, or the lap's first, to the next at 95% or more, or the lap's end, and lasts at least 0.5 s. It counts as braked just when one of its samples has 5% brake or more, and its place is read from the aligned lap at the time of its first sample.
- Every "slowed more" is a lift in the lap's samples, placed in the same way, that overlaps one or more lifts in the reference's samples which were found to be light. Its amount is what it sheds, less what those shed together, and what each sheds is read from its samples. Finding the light lifts is only tested, and so is rounding the amount for the screen.

These hold for calls that return. That nothing panics is only tested, on generated sessions, screen sizes and keys.

## What's only tested
- Refusing a damaged file, with the line at fault.
- Distance, the time at a position between two samples, the correction of drift, and that the gap at each timing line is the timed one.
- Finding the corners and their marks, and putting the differences into words.
- That no lift is missed, which lifts are light, shared or extra, which is the reference's for a corner, the section and the words that they're told in, and leaving out those that touch missing samples.
- That a corner which both laps took alike has the same marks for both, whatever the light, shared or extra lifts.
- The screens, including that the table as it's printed adds up.

That a lap's time and position never go backward is checked as each point is added.
