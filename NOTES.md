# Notes

## Open questions
None.

## Rules that must always hold
1. A car that can't keep up with a route is flagged, and is never ranked on that route. That includes
   any car that stands still while the trace moves.
2. Every car that keeps up is ranked, and never below one that costs more a year.
3. Every ranked car on a route is costed for the same distance, the trace's.
4. A car is only ever in a gear that it has, and two shifts are never closer together than its
   minimum time.
5. No second's fuel comes from outside the engine's table.
6. The energy adds up: what goes to air, tires, climbing and brakes is what the engine, the
   descents and the car's momentum supplied.
7. A ranked car supplies the whole accessory load in every second of its trip. While any car pulls,
   its accessories take just their load, no more and no less. A load of 0 means no load.
8. No row of a file is ever silently skipped.
9. No figure ever comes from a trace or a recording with a gap longer than its route allows. A
   recording may have a longer one only where it's parked.
10. No parked second is ever driven or costed, and cleaning drops no other second.
11. Saved and used as a `trace`, the cleaned CSV gives the same costs, energy and flagged cars as its
    recording.

## Other rules
These are the ones that neither SPEC.md nor README.md gives.

**Reading a study**
- One faulty file or an unknown field refuses the whole study. So do two cars or two routes whose
  names differ only in case, and a number far outside any road vehicle's, whose range the message
  gives.
- A route's optional fields can be left out, but can't be `null`.
- A car whose `idle_rpm` is outside its fuel table is refused, since idling would have no figure.
- A line break in a CSV cell is an LF or a CR, and the header's cells count too.
- A recording's speeds and grades are rounded with ties away from zero. The limit of 100% is on the
  grade before it's rounded, and the refusal gives the recording's time at the first such row.

**The engine**
- The clutch slips in first gear, and in any gear that would turn the engine below idle. It may slip
  for any length of time, but only while the car pulls.
- While the car slows in gear, the engine drags as hard as its table goes. If the engine and the wheels
  together can't turn the accessories, the car slows harder than the trace, until the wheels make up
  the rest.

**The driver**
- Among the gears that keep the car on the trace for longest, the driver looks ahead by the car's
  minimum shift time. Of those that follow that stretch without lugging, they take the thriftiest, but
  don't shift to save 3% or less. If there's none, they stay while the present gear suits, and then
  take the one that falls least behind. At a stop they take first.
- A gear lugs if it pulls more slowly or harder than README.md allows near idle. First gear never
  lugs. Pulling means driving the wheels, and not just the accessories.
- If that driver doesn't keep up, the trip is driven again with the shifts that a search finds. They
  put keeping up first, and are otherwise the driver's own. A flag, and the log, are about that trip.
- If no shifts get through some second, the trip has the driver's own shifts wherever those stay
  within the tolerance, and the search's only around the seconds where they don't.
- The search keeps only the two fastest attempts in each gear and wait, so it may miss a way through
  for a car that hovers at a redline. The tests' sample car, with 2800 kg and no minimum shift time,
  is flagged at 5 s on 61, 61, 59, 59, 59 and 59 km/h (level in the first row, and then 15%), though
  other shifts get through that second. For a car that can't idle with its accessories, it keeps the
  slowest attempt too.

**The report and the log**
- A car that ends a second at 0 km/h when the trace doesn't is flagged as too slow, even where the
  trace's speed prints as 0.0.
- Climbing is gross: all the energy spent going up. What the descents gave back is shown beside it.
- Yearly costs are rounded to two places before they're compared. Cars that tie share a place.
- A yearly cost that's too large to count ends the run with exit code 2, and no report.
- A trip of less than a meter has no figure for L/100 km.
- `--log` and `--cleaned` ignore case in names. A flagged car's log ends where it fell behind.
