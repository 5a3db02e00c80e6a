// A recording's heights, laid along the distance that its speeds cover.
import ./trace { kmh_per_m_per_s }

// A grade is measured from this far behind a row to this far ahead.
const reach_meters = 100.0

// For each row, the distance from the start and the height above it.
pub type Road { meters: List<F64>, heights: List<F64> }

// The rows are a second apart, and the speeds are in km/h.
pub fn Road.new(speeds: [F64], heights: [F64]) -> Road {
  require speeds.size == heights.size

  var road = Road { meters: List.filled(speeds.size, 0.0), heights: List.filled(speeds.size, 0.0) }
  for at in 1..speeds.size {
    mean_kmh = (speeds[at - 1] + speeds[at]) / 2.0

    // Between two stopped rows, a change in height is the logger's drift.
    rise = if mean_kmh == 0.0 { 0.0 } else { heights[at] - heights[at - 1] }
    road.meters[at] = road.meters[at - 1] + mean_kmh / kmh_per_m_per_s
    road.heights[at] = road.heights[at - 1] + rise
  }

  road
}

pub fn Road.grade_percent(self, row: Size) -> F64 {
  behind = max(@meters[row] - reach_meters, 0.0)
  ahead = min(@meters[row] + reach_meters, @meters[@meters.size - 1])
  if ahead == behind { return 0.0 }
  (@height_at(ahead) - @height_at(behind)) / (ahead - behind) * 100.0
}

// This can't use ./linear, whose values end at a million. A road can be longer than that.
fn Road.height_at(self, place: F64) -> F64 {
  next = @meters.partition_point(meters => meters < place)
  if @meters[next] == place { return @heights[next] }

  fraction = (place - @meters[next - 1]) / (@meters[next] - @meters[next - 1])
  @heights[next - 1] + (@heights[next] - @heights[next - 1]) * fraction
}
