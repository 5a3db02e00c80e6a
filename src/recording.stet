// Cleans a GPS logger's file of speeds and heights into a trace.
import csv
import ./linear { Fraction, blend }
import ./trace { Kmh, Time }

// A logger that stands still reports speeds below this.
const slowest_kmh = 3.0

type Height = F64 where -1000.0 <= it <= 10_000.0, "must be -1000 to 10000"
data Fix is csv.Csv { time_s: Time, speed_kmh: Kmh, height_m: Height }

// The speeds, in km/h, and the heights each have a row for every second from `start_time`.
data Track { start_time: Time, speeds: List<F64>, heights: List<F64> }

fn read_track(text: Str, longest_gap_seconds: Int, parked_after_seconds: Int) -> Track {
  fixes = trace.read_rows<Fix>(
    text,
    longest_gap_seconds,
    fix => fix.time_s,
    (from, to) => {
      to.time_s - from.time_s > parked_after_seconds
        and from.speed_kmh < slowest_kmh
        and to.speed_kmh < slowest_kmh
    },
  )

  var track = Track { start_time: fixes[0].time_s, speeds: [], heights: [] }
  track.add(fixes[0].speed_kmh, fixes[0].height_m)
  for at in 1..fixes.size {
    (from, to) = (fixes[at - 1], fixes[at])
    gap = to.time_s - from.time_s
    for elapsed in 1..gap {
      fraction = F64(elapsed) / F64(gap)
      kmh = speed_between(from.speed_kmh, to.speed_kmh, fraction)
      track.add(kmh, blend(from.height_m, to.height_m, fraction))
    }

    track.add(to.speed_kmh, to.height_m)
  }

  track
}

fn Track.add(edit self, kmh: F64, height: F64) {
  @speeds.push(if kmh < slowest_kmh { 0.0 } else { kmh })
  @heights.push(height)
}

// Where the line passes through exactly 3 km/h, a float's error mustn't make that row a stop.
fn speed_between(from: Kmh, to: Kmh, fraction: Fraction) -> F64 {
  kmh = blend(from, to, fraction)
  crosses = (from < slowest_kmh) != (to < slowest_kmh)
  if crosses and (kmh - slowest_kmh).abs() < 1e-12 { slowest_kmh } else { kmh }
}
