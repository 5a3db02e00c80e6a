# Reviews

## 2027-01-07, at 7e24ff0
One bug. The figures use the example's cars, with no payload or load and 1,000 trips a year, unless
they say otherwise.

### Bug: on a slow round, the choice of gear moves a cost by 40% and changes the ranking
**Input.** This trace, with 30 km/h as shown, and then with 31, 19 and 20:

    time_s,speed_kmh,grade_percent
    0,0,0
    10,30,0
    590,30,0
    600,0,0

**The right answer.** README.md said that "the choice of gears can account for about 2%", so that a
larger lead can be trusted. Going 1 km/h slower, and so less far, shouldn't cost much more.

**What it did.** It gave these yearly costs, with no warning:

| km/h | City 1.0 | Estate 1.6 diesel | SUV 2.0 | The Estate cruises in |
|-|-|-|-|-|
| 31 | 260.81 | 297.23 | 480.60 | third |
| 30 | 250.63 | **412.62** | 464.19 | second |
| 20 | 232.84 | 249.64 | 390.96 | second |
| 19 | 221.53 | **449.10** | 371.39 | first |

- At 30 km/h, the City leads the Estate by 65%. With the cheapest legal shifts for each, it's 2%
  (224.37 and 229.32).
- At 30 km/h, a copy of the Estate with a `final_drive` of 3.72, in place of 3.65, costs 290.82.
- With `accessory_kw` at 1.5, the Estate is first at 20 km/h (359.78) and last at 19 (558.43).
- On the example's own Town calls, the Estate burns 10% more than its cheapest legal shifts would,
  and the City 2% more. The City's lead there is 5.5%.

These trips do keep to the rules for the driver in NOTES.md, so the owner may want them. If so, it was
the 2% that was wrong. README.md now warns of this, but the rankings are as they were.

### For the owner to decide
Each of these follows a rule in README.md, NOTES.md or a ticket, but could mislead a user.
1. **Noise can turn parking into idling.** Take two 10-minute drives with 8 hours parked between them,
   and 1.5 kW. If the logger reports 4 km/h for two seconds in every 150, nothing counts as parked.
   The Estate's cost goes from 1,124.37 to 11,998.58, and it loses first place. The heading shows it.
2. **A logger that wakes up on the move adds driving.** With 590 s between a row at 0 km/h and one at
   40, a 16.3 km round becomes 19.5 km, and the City's cost goes from 908.12 to 1,125.21.
3. **A slipping clutch overcharges the accessories.** Their torque is worked out at idle, and kept when
   the engine revs up, so 4 kW takes 17.5 kW at 3,500 rpm. The City, with 350 kg and 4 kW, is flagged
   on a start from 0 to 30 km/h in 10 s up 12%. It would need 71 of its 93 Nm if they took just 4 kW.
4. **"It stalls" doesn't name the accessories.** At 5.1 kW, that's all that the City's flag says on
   each of the example's routes. At 5 kW it's ranked on two of them.
5. **A crawl counts as parked.** Half an hour at 2 km/h costs nothing, even with a fridge running.
6. **One false row can flag every car** in a recording with a row every 5 s, such as 120 km/h among 50s.
7. **A fuel table that's cut short can be accepted.** With petrol-1.0.csv cut after `5000,62,2`, the
   City costs 1,506.46 on the example's Motorway, in place of 1,795.85. Its last line has no ending.
8. **A clutch may slip for any length of time.** The City, with 1,500 kg, is ranked after slipping for
   10 minutes at 5 km/h up 15%.
9. **A car that its redline holds back can win.** At a steady 120 km/h, a City geared to lag by 0.9%
   came out 0.5% cheaper than one that kept up. The report does list it as lagging.
10. **The search can miss a way through.** The case in NOTES.md is still flagged. No other was seen.

### What else was tried, with no fault found
- About 2,300 drawn trips, with and without a load, against a separate model. Each second's rpm,
  torque and fuel agreed, and so did the costs.
- 2,500 drawn routes, with the example's cars and a 12-gear truck. A shorter time between shifts, or a
  wider tolerance, never got a car flagged. On 2,500 more, adding payload or load never removed a flag.
- 1,000 drawn recordings, against README.md's steps in exact fractions, and `--cleaned` used as a trace.
- 3,000 studies with cars and tables at the edges of their ranges. None crashed.
- Odd files: a BOM, CR LF, other encodings, extra or repeated columns and keys, a file given twice,
  the largest times, links and paths out of the folder, names that look alike, and a full disk.
- The time for an hour flat out, with the search and a load: under a second. A year wasn't rerun.

## 2027-01-07, second review, at 3c1b121
One new bug. The code hasn't changed since the review above, so its findings are still open. The
figures use the example's cars and fuels, with no payload or load and 1,000 trips a year, unless they
say otherwise.

### Bug: one false row makes a truck's week take five minutes, in place of two seconds
**Input.** This truck, with a `payload_kg` of 25000, no load and the default tolerance:

    {"name": "Truck", "mass_kg": 15000, "drag_coefficient": 0.6, "frontal_area_m2": 10,
     "rolling_resistance": 0.006, "wheel_radius_m": 0.5, "final_drive": 2.64,
     "gear_ratios": [14.94, 11.73, 9.04, 7.09, 5.54, 4.35, 3.44, 2.7, 2.08, 1.63, 1.27, 1],
     "drivetrain_efficiency": 0.93, "min_shift_seconds": 3, "idle_rpm": 600,
     "fuel": "diesel", "fuel_table": "truck.csv"}

Its table, and a week of level stop-and-go driving that ends in one false row:

    printf '%s\n' rpm,torque_nm,fuel_g_per_s 600,0,0.4 600,1100,3.9 1000,0,0.7 1000,2300,13 \
      1400,0,1 1400,2300,18 2100,0,1.8 2100,1200,15 > truck.csv
    awk 'BEGIN {
      print "time_s,speed_kmh,grade_percent"
      for (t = 0; t < 604800; t += 90)
        printf "%d,0,0\n%d,0,0\n%d,50,0\n%d,50,0\n%d,0,0\n", t, t + 10, t + 35, t + 70, t + 85
      print "604796,50,0"
    }' > week.csv

**The right answer.** A flag at 604796 s, in well under a minute. Without the last row, the truck is
ranked in 1.9 seconds. README.md says that the search takes two or three times as long, or 20 times
if the trace is beyond the car every few seconds. It allows more only for a long time between shifts.

**What it did.** It gave the right flag, but after 294 and 303 seconds in two runs, which is over 150
times as long. It printed nothing meanwhile. That's for one truck on one route. A day of the same
trace took 45 seconds, in place of 0.3. Like many a loaded truck, this one lags a little on each start.
With 28 seconds to reach 50 km/h, in place of 25, the false row at most doubled the time.

### For the owner to decide
Each of these follows a rule in README.md or NOTES.md, or CSV's own, but could mislead a user.
1. **A car that can't move on a ramp can be ranked first.** A crawl of up to 3 km/h is within the
   tolerance even for a car that stands still. Take 1,000 kg and these rows, which begin with a 35% ramp:
   `0,0,35`, `2,2.9,35`, `30,2.9,35`, `31,0,35`, `32,0,0`, `70,50,0`, `600,50,0` and `630,0,0`. The City's
   log has it at 0 km/h for the whole ramp, and then it drives on from the top. It wins, at 582.79, and
   the report says only that it "lags a little". The Estate, the one car that climbs the ramp, is
   second. With 3.1 km/h in place of 2.9, the City and the SUV are both flagged.
2. **Ditto marks in a spare column drop rows, with no warning.** Give a trace a `street` column, and
   these rows: `0,0,0,High St`, `20,50,0,"`, `60,90,0,"`, `300,90,0,"`, `320,50,0,"` and `340,0,0,Depot`.
   Each pair of marks is read as one quoted cell, which swallows a row. So 7.4 km becomes 6.1, and the
   City's cost goes from 653.78 to 454.79. It takes a file typed by hand, with an even number of marks.
3. **Two seconds without a height can flag a car.** In a level recording at 80 km/h and 60 m, set the
   height to 0 in two neighboring rows, as a logger might under a bridge. The City is flagged, with
   nothing to say why, and the other cars cost about 3% more.
4. **The search can also miss the 99% of the distance.** Take the SUV with 3,933 kg, 4 kW, a tolerance
   of 10, and the rows `0,0,0`, `49,101.31,0`, `126,101.31,-0.51`, `127,98.49,-0.51`, `178,98.49,6.82`,
   `211,60.61,6.82` and `267,60.61,6.03`. It's ranked with 6 seconds between shifts, but flagged with 5,
   which allows the same shifts. The two trips differ by a meter, and it only happens from 3,931 to
   3,934 kg.

### What else was tried, with no fault found
- 1,500 drawn studies with no load, or a load of 0, against a build from before `accessory_kw`
  (d6558ca). The reports, and the City's logs, were the same byte for byte.
- The same studies with 50 kg more, 0.1 kW more or a wider tolerance. No cost fell by more than 2.4%.
- 1,812 drawn cars and routes, each loaded to the very kilogram at which it's first flagged, against
  copies with a gear left out or slower shifts. Only in case 4 did a copy do better.
- A year's trace, with a stop every 30 seconds and the search run through all of it. It took 138
  seconds and 3.3 GB, as README.md says.
- The 23 cases in examples.jsonl and ticket.jsonl, through the built program.
- About 50 odd files and fields: decimal commas, semicolons, empty cells, blank rows, a spreadsheet's
  spare columns, two files joined, and numbers of the wrong kind. But for case 2, each was read
  rightly or refused.
- A study inside another, one reached through a link, a pipe as a trace, and a log used as a trace.
