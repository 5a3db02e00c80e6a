// A route's speed and slope, second by second.
import csv
import ./bad_input { BadInput }
import ./linear { blend }
import ./rows

pub const kmh_per_m_per_s = 3.6

// A route is driven some number of times a year, so one trip can't take longer than that.
const longest_seconds = 366 * 24 * 60 * 60

pub type Time = Int where it >= 0, "must be 0 or more"
pub type Kmh = F64 where 0.0 <= it <= 1000.0, "must be 0 to 1000"
type Percent = F64 where -100.0 <= it <= 100.0, "must be -100 to 100"
pub data Sample is csv.Csv { time_s: Time, speed_kmh: Kmh, grade_percent: Percent }

// In m/s, with room for the fastest row.
pub type Speed = F64 where 0.0 <= it <= 280.0

// The rise over the run.
pub type Grade = F64 where -1.0 <= it <= 1.0

// `speed` is the one to reach by the second's end.
pub data Second { speed: Speed, grade: Grade }

// No tolerance lets a car stand still, or it could wait out a crawl that it can't drive.
pub fn Second.is_met_by(self, speed: Speed, tolerance_kmh: F64) -> Bool {
  if speed == 0.0 and @speed > 0.0 { return false }
  (@speed - speed) * kmh_per_m_per_s <= tolerance_kmh
}

// The time of each row in the route's file, so that a message can name a place there. A recording's
// are listed, since they jump at each parked stop.
pub type Times = counted_from(Int) | recorded(List<Int>)

pub data Trace { times: Times, start_speed: Speed, seconds: List<Second> }
  where seconds.size <= longest_seconds

// Rows that are more than a second apart are joined by straight lines.
pub fn parse(text: Str, longest_gap_seconds: Int) -> Trace {
  samples = read_rows<Sample>(text, longest_gap_seconds, sample => sample.time_s, excuses_no_gap)

  var seconds = List<Second>()
  for at in 1..samples.size {
    (from, to) = (samples[at - 1], samples[at])
    add_seconds(edit seconds, from, to, gap: to.time_s - from.time_s)
  }

  first = samples[0]
  Trace {
    times: :counted_from(first.time_s),
    start_speed: first.speed_kmh / kmh_per_m_per_s,
    seconds,
  }
}

// Unlike a recording, a trace is never parked, so all of a gap would be driven.
fn excuses_no_gap(_before: Sample, _after: Sample) -> Bool { false }

// Each row is driven one second after the row before it, whatever time it was recorded at.
pub fn close_up(samples: [Sample]) -> Trace {
  claim result.seconds.size == samples.size - 1
  claim every at, sample in samples { result.is_time_of_row(sample.time_s, at) }
  claim every at, second in result.seconds { second.speed == samples[at + 1].speed_kmh / 3.6 }

  var seconds = List<Second>()
  for at in 1..samples.size {
    invariant seconds.size == at - 1

    add_seconds(edit seconds, samples[at - 1], samples[at], gap: 1)
  }

  times = samples.map(sample => Int(sample.time_s))
  Trace { times: :recorded(times), start_speed: samples[0].speed_kmh / kmh_per_m_per_s, seconds }
}

// The file can't say what happened between two rows, so a gap of more than `longest_gap_seconds` is
// refused, unless `is_excused` accepts the rows before and after it.
pub fn read_rows<T: csv.Csv + Owned + Copy>(
  text: Str,
  longest_gap_seconds: Int,
  time_of: fn(T) -> Time,
  is_excused: fn(T, T) -> Bool,
) -> List<T> fails BadInput {
  var found = List<T>()
  rows.each_row<T>(text, row => {
    if found.last() is some(last) {
      gap = time_of(row) - time_of(last)
      if gap <= 0 {
        fail BadInput { message: "time_s: must be later than in the row before" }
      }

      if gap > longest_gap_seconds and not is_excused(last, row) {
        limit = "the route's longest_gap_seconds ({longest_gap_seconds})"
        fail BadInput { message: "time_s: a gap of {gap} seconds is more than {limit}" }
      }

      if time_of(row) - time_of(found[0]) > longest_seconds {
        fail BadInput { message: "time_s: must be within a year of the first row" }
      }
    }

    found.push(row)
  })

  if found.size < 2 { fail BadInput { message: "a trace needs at least two rows" } }
  found
}

fn add_seconds(edit seconds: List<Second>, from: Sample, to: Sample, gap: Int) {
  for elapsed in 1..=gap {
    end = F64(elapsed) / F64(gap)
    middle = (F64(elapsed) - 0.5) / F64(gap)
    seconds.push(Second {
      speed: blend(from.speed_kmh, to.speed_kmh, end) / kmh_per_m_per_s,
      grade: blend(from.grade_percent, to.grade_percent, middle) / 100.0,
    })
  }
}

pub fn Trace.speed_before(self, index: Size) -> Speed {
  if index == 0 { @start_speed } else { @seconds[index - 1].speed }
}

// The time in the route's file at which `seconds[index]` ends.
pub fn Trace.time_after(self, index: Size) -> Int {
  match @times {
    :counted_from(start) => start + index + 1
    :recorded(times) => times[index + 1]
  }
}

// For claims: the file has this time for the row that comes after `elapsed` seconds of driving.
pub spec fn Trace.is_time_of_row(self, time: Int, elapsed: Int) -> Bool {
  match @times {
    :counted_from(start) => time == start + elapsed
    :recorded(times) => 0 <= elapsed < times.size and time == times[elapsed]
  }
}

// For claims: the meters covered from `start` through these speeds, which are a second apart.
pub spec fn distance(start: F64, speeds: [F64]) -> F64 {
  last = speeds.last() else return 0.0
  before = speeds[..speeds.size - 1]
  distance(start, before) + ((before.last() else start) + last) / 2.0
}

pub fn Trace.meters(self) -> F64 {
  meters_covered(@start_speed, @seconds, second => second.speed)
}

// The distance that a run of seconds covers, if speed changes steadily within each.
pub fn meters_covered<T>(start_speed: F64, seconds: [T], end_speed: pure fn(T) -> F64) -> F64 {
  claim identical(result, distance(start_speed, seconds.map(end_speed)))

  var meters = 0.0, speed = start_speed
  for at, second in seconds {
    invariant identical(speed, if at == 0 { start_speed } else { end_speed(seconds[at - 1]) })

    meters += (speed + end_speed(second)) / 2.0
    speed = end_speed(second)
  }

  meters
}
