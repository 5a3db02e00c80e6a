# Fleet Fuel by Route

This program tells a fleet manager which car would cost least in fuel on the routes that the company
really drives. You describe each car, and give each route's speeds and hills. The program drives every
car along every route, choosing a gear each second. It then ranks the cars by yearly fuel cost, shows
where their energy goes, and flags any car that can't keep up.

Use it to compare cars, and not to set a budget. Read [its limits](#limits) before you trust a narrow
lead.

## Compare cars
The cars and routes that you compare are called a study. From the top of this project, these commands
build the program, and print the report for the study in example/:

    stet build
    tmp/main example

The example's cars and routes are made up. Here's the report for one of its three routes:

```
== Hill round ==
24.1 km in 23.6 min, carrying 350 kg, 440 trips a year

Rank  Car                Cost/year    Extra  L/year  L/100 km  At stops  Shifts
   1  Estate 1.6 diesel     929.27    +0.00   519.1      4.90        1%      35
   2  SUV 2.0             1,443.98  +514.71   839.5      7.93        1%      29

kWh/trip                 Air      Tires   Climbing     Brakes  =  Engine  Descents  Momentum
Estate 1.6 diesel  0.94  15%  1.06  17%  2.32  37%  1.98  31%  =    3.66      2.64      0.00
SUV 2.0            1.39  19%  1.44  20%  2.57  35%  1.96  27%  =    4.43      2.94      0.00

Can't keep up, so not ranked:
  City 1.0: at 443 s it does 81.9 km/h, and the trace does 85.6
```

- **Extra** is the cost above the cheapest car's, and **At stops** is the share of fuel burned idling.
- The energy is measured at the wheels. It's spent on air, tires, climbing and brakes, which include
  engine braking. It comes from the engine, from descents, and from momentum if the trip ends slower
  than it began.
- A car can't keep up if it's ever more than 3 km/h below the trace, stalls, or covers less than 99%
  of the distance. Nor can one that ends a second at 0 km/h when the trace doesn't, whatever the
  tolerance. Before it's flagged, the program searches for other shifts that would keep it up.
- A ranked car that covers less than the trace, however little less, is costed for the whole
  distance. Its yearly liters are multiplied by the trace's distance over its own, and then priced.
  L/100 km, At stops, Shifts, the energy and the log are those of the trip as it was driven.
- Ranked cars that are a meter or more short are listed after the energy, in the ranking's order,
  under "Lags a little, so costed for the whole distance".

To see what's behind a figure or a flag, print one trip as CSV. This log has a row for each second, with
the speed, the gear, the engine's speed and torque, and the fuel:

    tmp/main example --log "SUV 2.0" --on "Hill round"

The program exits with 0 even if cars are flagged, with 2 for faulty input, and with 3 if output was
lost.

## Write a study
A study is a folder with `study.json` and the CSV files that it names. The program reads nothing
outside that folder. To start one, copy [example/](example/study.json), put in your own cars and
routes, and give the program your folder in place of `example`.

| In `study.json` | Fields |
|-|-|
| `fuels`, by name | `price_per_liter`, in any currency, and `kg_per_liter` |
| `cars` | `name`, `mass_kg` with the driver, `drag_coefficient`, `frontal_area_m2`, `rolling_resistance`, `wheel_radius_m`, `gear_ratios` from first gear up, `final_drive`, `drivetrain_efficiency`, `min_shift_seconds` (a whole number, up to 60), `idle_rpm`, `fuel` and `fuel_table` |
| `routes` | `name`, either `trace` or `recording`, `payload_kg`, `trips_per_year` and, optionally, `accessory_kw`, `longest_gap_seconds` and, for a recording, `parked_after_seconds`. To compare payloads, list a trace twice |
| `speed_tolerance_kmh` | How far a car may fall below a trace, which is 3 km/h if you leave it out |

**A trace** has the columns `time_s`, `speed_kmh` and `grade_percent`. Times are whole seconds. If two
neighboring rows are more than 600 seconds apart, the study is refused, also under `--log`. A route
can set its own limit in `longest_gap_seconds`, a whole number, 1 or more. Raise it for a hand-written
trace, and lower it for a logger's.

A gap within the limit is joined by a straight line. It counts as idling if both rows are at 0 km/h,
and otherwise as driving. Give a GPS log as [a recording](#use-a-gps-recording), and not as a trace.

**A fuel table** has the columns `rpm`, `torque_nm` and `fuel_g_per_s`, in order of rpm and then of
torque. It needs two or more speeds, the lowest at idle or below. At each, the torques run from 0 or
less up to full load. The table's edges are the engine's limits. To give an engine a fuel cut-off
when it coasts, start each speed with its drag, as a negative torque that burns 0.

A CSV file can have spare columns and quoted cells, but each row must be on one line. A cell with a
line break in it refuses the study, and the message gives the line where it begins. So write a word
out again, in place of a ditto mark (").

## Add a fridge or air conditioning
A route, with a trace or a recording, can set `accessory_kw`: the power that accessories take from the
engine, from 0 to 100, and 0 by default. The load is constant, and the same for every car. Each engine
supplies it all through the trip, moving or stopped, but not while it's parked. The heading gives any
load above 0:

```
1.7 km in 4.3 min, carrying 200 kg, 1.5 kW of accessories, 2,000 trips a year
```

The extra torque, in Nm, is the load times 30000/π, over the rpm at which the engine really turns. The
drivetrain's losses don't apply to it.
- While the car pulls, it's added to the torque for the wheels. If the clutch slips, the engine revs
  up, if it must, to the lowest speed whose full load covers both.
- While the car slows in gear, it's added to the wheels' negative torque, before the engine's drag
  limits that. So firm braking runs the accessories for nothing.
- At a stop, or with the clutch open, the engine idles and makes just that torque.

The log's torque and fuel include the load, and so do the costs, the liters, At stops and the choice
of gear. The energy is measured at the wheels, so it leaves the load out.

The accessories are never cut back, so a load can make a car lag or be flagged.

## Use a GPS recording
To take a route straight from a GPS logger, give its file as `recording`, in place of `trace`:

    {"name": "Van 7", "recording": "van.csv", "payload_kg": 350, "trips_per_year": 440}

The file has the columns `time_s`, `speed_kmh` and `height_m` (-1000 to 10000), and is otherwise read
and checked as a trace is. The route can set `parked_after_seconds`, a whole number, 1 or more, which
is 180 by default. The file is cleaned in this order:

1. The rows are joined by straight lines, to give one each second. `longest_gap_seconds` applies,
   except to a gap that's longer than `parked_after_seconds` and has both rows under 3 km/h.
2. A speed under 3 km/h becomes 0.
3. Each speed and height, but for the first and last, becomes the median of itself and its two
   neighbors. A row that's now at 0 km/h is stopped.
4. Each speed becomes the mean of the five centered on it. Stopped rows and the first and last rows
   stay, and a row next to one of those takes the mean of three.
5. A row's grade is the rise from 100 m behind it to 100 m ahead, over that length, which is cut
   short at the road's ends. A change in height between two stopped rows is drift, and is left out.
   With no distance at all, the grade is 0. One beyond ±100% refuses the study.
6. A stop that lasts longer than `parked_after_seconds` is parked. Only its first row is kept, and
   what follows closes up. Other stops idle. If it's all parked, the study is refused.
7. Speeds and grades are rounded to two places.

The result is the route's trace. The heading gives that trace's distance and minutes, and adds a line:

```
Cleaned from a recording. Parked stops: 2, for 845.3 min
```

A flag's time and the log's `time_s` are the recording's own, and name the row that ends the second.
Parked time doesn't count toward the time between shifts.

To print that trace in place of the report, add `--cleaned "Van 7"` after your study's folder. Its
columns are `time_s`, which counts from 0, `speed_kmh`, `grade_percent` and `recorded_s`, the row's time
in the recording. Used as a `trace`, it gives the same costs, energy and flagged cars. `--cleaned` can't
go with `--log`.

## Limits

**The model**
- It leaves out wind, altitude, cold starts, stop-start systems, the inertia of turning parts, tire
  grip, clutch heat and the time that a shift takes. Nothing has been compared with a real vehicle.
- A car that lags pays for the distance that it skips, but not for the speed. It meets less air, so one
  that its redline holds back can still come out 1 or 2% cheaper than it would at the trace's speed.
- If the accessories take more than an engine has at `idle_rpm`, that car stalls where it has to stop
  or open the clutch, and its flag doesn't name them. The example's smallest engine has 5 kW there.

**The choice of gears**
- Any difference in cost ranks two cars, but the choice of gears can account for about 2% on open
  roads. The gears can be far from the thriftiest, so a cost may be higher than a car needs.
- The driver pulls in a gear below 1.5 times idle only if it turns the engine at idle or faster, and
  needs at most half of the full-load torque there, accessories included. So a steady slow route's cost
  jumps at the speed where a gear falls below idle. The Estate's second gear does so just under
  13.1 km/h, and on a level road it costs 85% more at 13.0. Its higher gears give jumps of 14 to 39%, up
  to 44 km/h. On a hill, there's a jump of about 10% where a gear passes half load. On such a round,
  check the gears with `--log` before you trust a lead.
- The search doesn't try every series of shifts, so others might have saved a flagged car. It missed a
  way through on about 1 in 70,000 traces that were aimed at a redline, and NOTES.md has such a case.
  It also missed one of 12,000 crawls and bursts with accessories, many of them more than the car could
  idle with.
- The search can also miss shifts that would cover 99% of the distance. In the one known case, a
  heavily loaded car is flagged for a meter or so in 6 km.

**Traces and fuel tables**
- A gap that's within the route's limit is driven or idled with no warning. So cut out of a trace any
  time that the car spent parked or the logger was off.
- A trace isn't cleaned, so one false spike in it can flag every car.
- A fuel table that's cut short can be accepted, if the rows that are left still make a table. The
  costs are then wrong, with no warning, so check that the file ends at the engine's last measurement.

**Recordings**
- A long traffic jam counts as parked, if it stays under 3 km/h for longer than
  `parked_after_seconds`. Its fuel is left out.
- A short call counts as idling, even if the engine was off.
- Noise of 3 km/h or more, for two seconds now and then, turns parking into idling. That can multiply a
  cost, so check the parked stops in the route's heading.
- A logger that wakes up on the move adds driving, since the gap before its first row is joined by a
  straight line. A gap of 590 seconds from 0 to 40 km/h adds over 3 km. To refuse such a gap, lower
  `longest_gap_seconds`.
- Short hills and sharp bursts are softened, so they cost less, and a car may keep up that couldn't
  on the road.
- Only a spike of one second is removed. If the rows are further apart than that, one false row is
  joined to its neighbors first, and much of it stays.
- Two seconds of false height make a hill that isn't there, which can flag a car. The grades that
  `--cleaned` prints will show it.

**Time and memory**
- A trace lasts at most a year. So does a recording, with its parked time.
- A week of driving, at a row a second, takes about a second for each car. A year takes a minute and
  3.4 GB, and a 12-gear truck's year takes two minutes and 5 GB. Cleaning a year's recording adds about
  10 seconds and up to 1 GB.
- A car that needs the search takes two or three times as long. If it's flagged at some second, that
  holds even if it lags at every start, since the search stays near the seconds where the driver's own
  shifts fail. If those come every few seconds, it can be 20 times, or more with many gears or a long
  time between shifts.
- A car that the search saves, or that covers too little distance, is searched wherever it lags. For a
  loaded 12-gear truck in stop-and-go driving, that takes about 40 times as long.

## What's proved
`stet prove` proves that these hold for every car, fuel table, payload, accessory load and trace. They're
about the figures behind the report and the log, and those on power, distance and energy allow for
rounding. Reading the files, printing and how well the gears are chosen are only tested. "The model" is
the formulas in [src/physics.stet](src/physics.stet).

**Gears**
- Each second of a trip is driven in a gear that the car has.
- No two shifts are closer together than the car's minimum time.

**Fuel**
- Each second's engine speed and torque lie inside the fuel table, and its fuel is interpolated from
  the four measured points around it. At full load, it's never below the lower of the two
  neighboring full-load figures.
- Every engine speed and torque inside the table has a fuel figure.

**Driving**
- Each second's engine speed and torque are what the model needs to take that car and its payload
  from one speed to the next, in that gear and on that slope, and to run the accessories. The engine's
  power, less the drivetrain's losses, always covers the motion.
- In every second of a ranked car's trip, the accessories get at least their whole load, from the
  engine or from the wheels while they turn it. While the car pulls, they take just that load.
- With no accessory load, no torque is added, and any car can stand, coast or brake.
- The car meets the trace whenever its gear can. Otherwise it's flat out: that gear can't take it a
  hair faster. For a slipping clutch, "can" goes by the engine speeds that are tried, and choosing
  those is only tested.
- If any legal series of shifts follows the whole trace exactly, the car does so too, and is ranked.
- A flag is about the first thing that went wrong, and its time, speeds or distances are the trip's.
- A stall means that the car can neither follow that second nor slow to a stop in it. That's proved
  for one gear that it could legally be in, and not for all of them.

**Ranking**
- A car is ranked, once, just when its trip drives every second within the tolerance, never ends one
  at 0 km/h unless the trace does, and covers 99% of the distance. Every other car is flagged, once.
- A car's liters are the sum of its own trip's readings, at its own fuel's density. Its distance,
  shifts and fuel at stops are that trip's too.
- Its yearly liters are those liters times the route's trips and, if it covers less than the trace,
  times the trace's distance over its own. Its yearly cost is that times its fuel's price, rounded.
- On a trace of a meter or more, every ranked car is costed for the trace's distance, at the liters
  per meter that it really burned.
- The ranked cars are in order of yearly cost, and ties are in the study's order.
- A ranking is only refused if a car that keeps up costs too much to count.

**Energy**
- Each part is its force times the distance, added up over the trip. None but momentum is negative.
- What's spent equals what's supplied. Even on the longest trace, the gap is under 0.001% of the two
  added together, leaving out momentum.

**Parking**
- Cleaning drops every second of a parked stop, and keeps every other second once, in order, with its
  recorded time and its smoothed speed.
- A second that's dropped begins and ends at 0 km/h, and the parked time is the total of those seconds.
- Both go by the smoothed speeds, so they don't show that the car was really parked. The smoothing,
  the rounding, when a recording is refused, and handing its rows on to the route, are only tested.

The proofs are about runs that finish. They don't rule out a crash or running out of memory.

## What's only tested
`stet test --scripts` checks these on chosen and generated cases, but they aren't proved.
- The model is meant to be sound physics. The forces, torques, fuel and costs are checked against hand
  calculations, and the energy against other formulas, on generated cars, payloads and routes.
- A car that's flat out, or stalls, couldn't reach some other, higher speed, past a flat spot in its
  torque or one that the accessories make.
- An engine whose clutch slips revs up to the lowest speed that will do, and none is missed between two
  of the table's speeds. It's proved that a hair slower wouldn't do.
- A route with an accessory load of 0 gives the same report as one with no load.
- At a steady speed, generated cars burn within 3% of what they would in any gear that's at idle or
  faster, and at half load or less.
- The search for shifts is compared with every legal series of shifts on short traces. On longer ones,
  a flag is compared with that of a search through the whole trace.
- Every line of a CSV file, unless it's blank, is read as a row or else refuses the study.
- The files are read rightly, and the gaps in a trace are filled. Each car gets the fuel and the table
  that it names, and each route its payload and accessory load. Each number's range, the length of each
  gap, and the order of the rows and the gears, are checked on every run.
- A recording's joining, smoothing, grading and rounding, and the count of its parked stops, are
  compared with a slow model on generated recordings.
- The cleaned CSV gives the same figures as its recording. Their reports and logs are compared on
  generated fleets and recordings, and their reports on a week of driving.
- The report and the log are printed rightly, with the places, the shares, the list of cars that lag
  and the other figures that are worked out there. On generated fleets, each car's cost, liters, shifts,
  lag and momentum are compared with its log.
