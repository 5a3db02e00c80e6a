# Reviews

## 2027-01-07, at 7e24ff0
One bug. The figures use the example's cars, with no payload or load and 1,000 trips a year, unless
they say otherwise.

### Bug: on a slow round, the choice of gear moves a cost by 40% and changes the ranking
**Input.** This trace, with 30 km/h as shown, and then with 31, 19 and 20:

    time_s,speed_kmh,grade_percent
    0,0,0
    10,30,0
    590,30,0
    600,0,0

**The right answer.** README.md said that "the choice of gears can account for about 2%", so that a
larger lead can be trusted. Going 1 km/h slower, and so less far, shouldn't cost much more.

**What it did.** It gave these yearly costs, with no warning:

| km/h | City 1.0 | Estate 1.6 diesel | SUV 2.0 | The Estate cruises in |
|-|-|-|-|-|
| 31 | 260.81 | 297.23 | 480.60 | third |
| 30 | 250.63 | **412.62** | 464.19 | second |
| 20 | 232.84 | 249.64 | 390.96 | second |
| 19 | 221.53 | **449.10** | 371.39 | first |

- At 30 km/h, the City leads the Estate by 65%. With the cheapest legal shifts for each, it's 2%
  (224.37 and 229.32).
- At 30 km/h, a copy of the Estate with a `final_drive` of 3.72, in place of 3.65, costs 290.82.
- With `accessory_kw` at 1.5, the Estate is first at 20 km/h (359.78) and last at 19 (558.43).
- On the example's own Town calls, the Estate burns 10% more than its cheapest legal shifts would,
  and the City 2% more. The City's lead there is 5.5%.

These trips do keep to the rules for the driver in NOTES.md, so the owner may want them. If so, it was
the 2% that was wrong. README.md now warns of this, but the rankings are as they were.

### For the owner to decide
Each of these follows a rule in README.md, NOTES.md or a ticket, but could mislead a user.
1. **Noise can turn parking into idling.** Take two 10-minute drives with 8 hours parked between them,
   and 1.5 kW. If the logger reports 4 km/h for two seconds in every 150, nothing counts as parked.
   The Estate's cost goes from 1,124.37 to 11,998.58, and it loses first place. The heading shows it.
2. **A logger that wakes up on the move adds driving.** With 590 s between a row at 0 km/h and one at
   40, a 16.3 km round becomes 19.5 km, and the City's cost goes from 908.12 to 1,125.21.
3. **A slipping clutch overcharges the accessories.** Their torque is worked out at idle, and kept when
   the engine revs up, so 4 kW takes 17.5 kW at 3,500 rpm. The City, with 350 kg and 4 kW, is flagged
   on a start from 0 to 30 km/h in 10 s up 12%. It would need 71 of its 93 Nm if they took just 4 kW.
4. **"It stalls" doesn't name the accessories.** At 5.1 kW, that's all that the City's flag says on
   each of the example's routes. At 5 kW it's ranked on two of them.
5. **A crawl counts as parked.** Half an hour at 2 km/h costs nothing, even with a fridge running.
6. **One false row can flag every car** in a recording with a row every 5 s, such as 120 km/h among 50s.
7. **A fuel table that's cut short can be accepted.** With petrol-1.0.csv cut after `5000,62,2`, the
   City costs 1,506.46 on the example's Motorway, in place of 1,795.85. Its last line has no ending.
8. **A clutch may slip for any length of time.** The City, with 1,500 kg, is ranked after slipping for
   10 minutes at 5 km/h up 15%.
9. **A car that its redline holds back can win.** At a steady 120 km/h, a City geared to lag by 0.9%
   came out 0.5% cheaper than one that kept up. The report does list it as lagging.
10. **The search can miss a way through.** The case in NOTES.md is still flagged. No other was seen.

### What else was tried, with no fault found
- About 2,300 drawn trips, with and without a load, against a separate model. Each second's rpm,
  torque and fuel agreed, and so did the costs.
- 2,500 drawn routes, with the example's cars and a 12-gear truck. A shorter time between shifts, or a
  wider tolerance, never got a car flagged. On 2,500 more, adding payload or load never removed a flag.
- 1,000 drawn recordings, against README.md's steps in exact fractions, and `--cleaned` used as a trace.
- 3,000 studies with cars and tables at the edges of their ranges. None crashed.
- Odd files: a BOM, CR LF, other encodings, extra or repeated columns and keys, a file given twice,
  the largest times, links and paths out of the folder, names that look alike, and a full disk.
- The time for an hour flat out, with the search and a load: under a second. A year wasn't rerun.
