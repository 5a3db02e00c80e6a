// Cleans a GPS logger's file of speeds and heights into a trace.
import csv
import ./bad_input { BadInput }
import ./linear { Fraction, blend }
import ./parking
import ./road { Road }
import ./smoothing
import ./trace { Kmh, Sample, Time }

// A logger that stands still reports speeds below this.
const slowest_kmh = 3.0

type Height = F64 where -1000.0 <= it <= 10_000.0, "must be -1000 to 10000"
data Fix is csv.Csv { time_s: Time, speed_kmh: Kmh, height_m: Height }

// The speeds, in km/h, and the heights each have a row for every second from `start_time`.
data Track { start_time: Time, speeds: List<F64>, heights: List<F64> }

// Each sample is driven a second after the one before it, and has the recording's own time.
pub data Cleaned { samples: List<Sample>, parked_stops: Size, parked_seconds: Size }

pub fn parse(text: Str, longest_gap_seconds: Int, parked_after_seconds: Int) -> Cleaned {
  var track = read_track(text, longest_gap_seconds, parked_after_seconds)
  track.speeds = smoothing.without_spikes(track.speeds)
  track.speeds = smoothing.without_jitter(track.speeds)
  track.heights = smoothing.without_spikes(track.heights)
  without_parking(track, parked_after_seconds)
}

fn without_parking(track: Track, parked_after_seconds: Int) -> Cleaned {
  // No parked second is left, and each other one is there once, in order and at its own speed.
  claim if succeeds {
    every row in 0..track.speeds.size {
      result.samples.any(sample => sample.time_s == track.start_time + row)
        == not parking.is_parked(track.speeds, row, parked_after_seconds)
    }
  }

  claim if succeeds {
    (every at in 1..result.samples.size {
      result.samples[at - 1].time_s < result.samples[at].time_s
    })
      and every sample in result.samples {
        track.speeds.get(sample.time_s - track.start_time) is some(kmh)
          and sample.speed_kmh == two_places(kmh)
      }
  }

  claim if succeeds {
    result.samples.size + result.parked_seconds == track.speeds.size
  }

  parked = parking.find(track.speeds, parked_after_seconds)
  if parked.kept.size < 2 {
    fail BadInput { message: "it's parked from start to end, so there's nothing to drive" }
  }

  // A row that's dropped is at the same place as one that's kept, so it has no grade of its own.
  road = Road(track.speeds, track.heights)
  var samples = List<Sample>()
  for at, row in parked.kept {
    invariant samples.size == at
    invariant every done in 0..at {
      samples[done].time_s == track.start_time + parked.kept[done]
        and samples[done].speed_kmh == two_places(track.speeds[parked.kept[done]])
    }

    samples.push(rounded_sample(track.start_time + row, track.speeds[row], road.grade_percent(row)))
  }

  Cleaned { samples, parked_stops: parked.stops, parked_seconds: parked.seconds }
}

fn rounded_sample(time_s: Time, kmh: F64, percent: F64) -> Sample {
  if hundredths(percent).abs() > 10_000.0 {
    fail BadInput { message: "at {time_s} s, the heights give a grade beyond ±100%" }
  }

  Sample { time_s, speed_kmh: two_places(kmh), grade_percent: two_places(percent) }
}

// The rounding takes off a float's error, which would otherwise decide a tie, or a grade of 100%.
fn hundredths(figure: F64) -> F64 { (figure * 100.0).round_to(7) }

// This is the very float that the printed figure reads back as. Adding zero turns -0 into 0.
fn two_places(figure: F64) -> F64 { hundredths(figure).round() / 100.0 + 0.0 }

fn read_track(text: Str, longest_gap_seconds: Int, parked_after_seconds: Int) -> Track {
  fixes = trace.read_rows<Fix>(
    text,
    longest_gap_seconds,
    fix => fix.time_s,
    (from, to) => {
      to.time_s - from.time_s > parked_after_seconds
        and from.speed_kmh < slowest_kmh
        and to.speed_kmh < slowest_kmh
    },
  )

  var track = Track { start_time: fixes[0].time_s, speeds: [], heights: [] }
  track.add(fixes[0].speed_kmh, fixes[0].height_m)
  for at in 1..fixes.size {
    (from, to) = (fixes[at - 1], fixes[at])
    gap = to.time_s - from.time_s
    for elapsed in 1..gap {
      fraction = F64(elapsed) / F64(gap)
      kmh = speed_between(from.speed_kmh, to.speed_kmh, fraction)
      track.add(kmh, blend(from.height_m, to.height_m, fraction))
    }

    track.add(to.speed_kmh, to.height_m)
  }

  track
}

fn Track.add(edit self, kmh: F64, height: F64) {
  @speeds.push(if kmh < slowest_kmh { 0.0 } else { kmh })
  @heights.push(height)
}

// Where the line passes through exactly 3 km/h, a float's error mustn't make that row a stop.
fn speed_between(from: Kmh, to: Kmh, fraction: Fraction) -> F64 {
  kmh = blend(from, to, fraction)
  crosses = (from < slowest_kmh) != (to < slowest_kmh)
  if crosses and (kmh - slowest_kmh).abs() < 1e-12 { slowest_kmh } else { kmh }
}
