// Two searches for shifts that do better than the driver's own. They only propose gears:
// `trip.drive` drives them, and keeps the shift rules whatever they are.
// - `best_gears` goes through the whole trace, and tries every gear wherever the car is in trouble.
// - `gears_to_dead_end` only looks for a second that no shifts get through. It follows the driver,
//   and tries other gears just around the seconds where the driver's own fail.
import ./driver { Driver }
import ./foresight { Foresight }
import ./trace { Speed, Trace }

// Of the attempts that have the same gear and the same wait for a shift, this many go on. The
// fastest isn't always enough, since a car that's just past a gear's redline can't pull in it.
const speeds_kept = 2

// Each retry starts this many times further back than the last, and drives all of that way again.
// Growing this fast, the tries before the last add only about a third to its time.
const backoff_factor = 4

// A gear, and the second in which it was taken. Attempts share the history that they have in
// common.
data Shift { at: Size, gear: Size, before: Frozen<Shift>? }

// One way to drive the seconds so far.
data Attempt {
  speed: Speed,
  meters: F64 = 0.0,
  wait: Size = 0,       // The seconds until it may shift.
  overruled: Size = 0,  // How often it took a gear that the driver wouldn't have.
  latest: Frozen<Shift>? = none,
}

// The attempts that have kept up for the first `at` seconds.
data Progress { at: Size, attempts: List<Attempt> }

// No attempt gets through `seconds[at]`. `best` is the leader before it if every gear stalls, and
// otherwise the one that ends it least behind.
data DeadEnd { at: Size, is_stall: Bool, best: Attempt }

data Search { driver: read Driver, route: read Trace, sight: read Foresight, tolerance_kmh: F64 }

// Whether to follow the driver's own shifts alone, or to try every gear wherever the car isn't
// calm.
type Breadth = own_shifts | all_shifts

// Returns a gear for each second of the attempt that gets furthest.
pub fn best_gears(
  driver: Driver,
  route: Trace,
  sight: Foresight,
  tolerance_kmh: F64,
) -> List<Size> {
  search = Search { driver, route, sight, tolerance_kmh }
  finished = search.go_on(search.start(), route.seconds.size, :all_shifts) catch dead_end {
    return dead_end.gears()
  }

  longest = finished.attempts.min_by(attempt => (-attempt.meters, attempt.overruled))
    else panic("there's an attempt")
  longest.gears(route.seconds.size)
}

// If there's a second that no shifts get through, returns the gears that do best in it. This only
// searches where the driver's own shifts fail, so it's far quicker than `best_gears` for a car that
// often lags.
pub fn gears_to_dead_end(
  driver: Driver,
  route: Trace,
  sight: Foresight,
  tolerance_kmh: F64,
) -> List<Size>? {
  search = Search { driver, route, sight, tolerance_kmh }

  // The places that a search can start from, in order.
  var marks: List<Progress> = [search.start()]
  loop {
    search.scout(edit marks)
    if marks[marks.size - 1].at == route.seconds.size { return none }
    past_trouble = search.retry(marks) catch dead_end { return dead_end.gears() }
    marks.push(past_trouble)
  }
}

// Follows the driver's own shifts from the latest mark, a stretch of `notice_seconds` at a time,
// until they fail or the trace ends. A stretch's end only becomes a mark once the next stretch has
// been driven too, so that a search from that mark has time to prepare for the trouble.
fn Search.scout(self, edit marks: List<Progress>) {
  var pending = @drive_stretch(marks[marks.size - 1]) else return
  while marks[marks.size - 1].at < @route.seconds.size {
    next = @drive_stretch(pending) else return
    marks.push(replace(edit pending, next))
  }
}

// Returns none if the driver's own shifts fail in it.
fn Search.drive_stretch(self, from: Progress) -> Progress? {
  @go_on(from, from.at + @notice_seconds(), :own_shifts) catch _ { none }
}

// Tries all shifts, to get past the trouble that stopped the scout. A dead end only stands if a
// head start would meet it too. Otherwise earlier shifts might help, so it starts from an earlier
// mark.
fn Search.retry(self, marks: [Progress]) -> Progress fails DeadEnd {
  // The trouble is in one of the two stretches that follow the latest mark.
  until = marks[marks.size - 1].at + 2 * @notice_seconds()
  var marks_back = 1
  loop {
    mark = marks[max(marks.size - marks_back, 0)]
    return @go_on(mark, until, :all_shifts) catch dead_end {
      if mark.at == 0 or @head_start_meets(dead_end, mark.at, until) { fail dead_end }
      marks_back *= backoff_factor
      continue
    }
  }
}

fn Search.head_start_meets(self, dead_end: DeadEnd, at: Size, until: Size) -> Bool {
  _ = @go_on(@head_start(at), until, :all_shifts) catch other {
    return (other.at, other.is_stall, other.best.speed)
      == (dead_end.at, dead_end.is_stall, dead_end.best.speed)
  }

  false
}

fn Search.start(self) -> Progress {
  Progress { at: 0, attempts: [Attempt { speed: @route.start_speed }] }
}

// The most that earlier shifts could do for a car: it's on the trace, in any gear, and free to
// shift.
fn Search.head_start(self, at: Size) -> Progress {
  attempts = @driver.car.gears().map(gear => {
    Attempt { speed: @route.speed_before(at), latest: Frozen.of(Shift { at, gear, before: none }) }
  })

  Progress { at, attempts }
}

// Drives on until this second, or the trace's end.
fn Search.go_on(self, from: Progress, until: Size, breadth: Breadth) -> Progress fails DeadEnd {
  // A car that can't idle with its accessories gets through a crawl only while it pulls, which a
  // slower attempt has more room to do.
  keeps_slowest = @driver.car.idling(@driver.duty.accessory_kw) is none
  end = min(until, @route.seconds.size)
  var attempts = from.attempts
  for at in from.at..end {
    second = @route.seconds[at]
    var next = @advance(attempts, at, breadth)
    if next.is_empty() { fail DeadEnd { at, is_stall: true, best: leader(attempts) } }
    best = leader(next)
    if not second.is_met_by(best.speed, @tolerance_kmh) {
      fail DeadEnd { at, is_stall: false, best }
    }

    next.retain(attempt => second.is_met_by(attempt.speed, @tolerance_kmh))
    attempts = thin_out(next, keeps_slowest)
  }

  Progress { at: end, attempts }
}

// After a stall, there's no gear to propose for the second itself.
fn DeadEnd.gears(self) -> List<Size> {
  @best.gears(if @is_stall { @at } else { @at + 1 })
}

// The ways to drive one more second.
fn Search.advance(self, attempts: [Attempt], at: Size, breadth: Breadth) -> List<Attempt> {
  best = leader(attempts)
  match breadth {
    :own_shifts => @leave_to_driver(best, at)
    :all_shifts if @is_calm(best, at) => @leave_to_driver(best, at)
    :all_shifts => @try_every_gear(attempts, at)
  }
}

// It's empty if the driver's own gear stalls.
fn Search.leave_to_driver(self, attempt: Attempt, at: Size) -> List<Attempt> {
  longer = @extend(attempt, at, @own_gear(attempt, at)) else return []
  [longer]
}

fn Search.try_every_gear(self, attempts: [Attempt], at: Size) -> List<Attempt> {
  var next = List<Attempt>()
  for attempt in attempts {
    own = @own_gear(attempt, at)
    for gear in 0..@driver.car.gear_count() {
      if gear != own and attempt.wait > 0 { continue }
      var longer = @extend(attempt, at, gear) else continue
      if gear != own { longer.overruled += 1 }
      next.push(longer)
    }
  }

  next
}

// The car is on the trace, and can stay on it for long enough to prepare for anything. The driver
// is then left alone, which keeps the search quick on a long trace.
fn Search.is_calm(self, attempt: Attempt, at: Size) -> Bool {
  attempt.wait == 0
    and attempt.speed == @route.speed_before(at)
    and @sight.horizon_from(at) > at + @notice_seconds()
}

// How long before trouble the search starts to try other gears. It's a rule of thumb, with time to
// wait out a few shifts, and to gain or lose speed. More is slower, and less can miss a way
// through, so a change here can change a car's cost or its flag.
fn Search.notice_seconds(self) -> Size {
  (shifts, seconds_to_change_speed) = (4, 20)
  shifts * @driver.car.specs.min_shift_seconds + seconds_to_change_speed
}

fn Search.own_gear(self, attempt: Attempt, at: Size) -> Size {
  if attempt.wait > 0 and attempt.gear() is some(held) { return held }
  @sight.choose_gear(@driver, @route, at, attempt.gear(), attempt.speed)
}

// Returns none for a stall.
fn Search.extend(self, attempt: Attempt, at: Size, gear: Size) -> Attempt? {
  speed = (try @driver.follow(gear, attempt.speed, @route.seconds[at])).speed
  is_new = attempt.gear() != gear
  hold_seconds = if is_new and at > 0 { @driver.car.specs.min_shift_seconds } else { attempt.wait }
  Attempt {
    speed,
    meters: attempt.meters + (attempt.speed + speed) / 2.0,
    wait: max(hold_seconds - 1, 0),
    overruled: attempt.overruled,
    latest: if is_new {
      Frozen.of(Shift { at, gear, before: attempt.latest })
    } else {
      attempt.latest
    },
  }
}

// Lower is better. Keeping up comes first. After that the driver has their way, so that this car's
// fuel can be compared with that of cars which needed no search.
fn Attempt.standing(self) -> (F64, F64, Size) { (-@speed, -@meters, @overruled) }

fn leader(attempts: [Attempt]) -> read Attempt {
  attempts.min_by(attempt => attempt.standing()) else panic("there's an attempt")
}

fn thin_out(take attempts: List<Attempt>, keeps_slowest: Bool) -> List<Attempt> {
  attempts.sort_by(attempt => (attempt.gear() else 0, attempt.wait, attempt.standing()))
  attempts.dedup_by(attempt => (attempt.gear(), attempt.wait, attempt.speed))
  attempts.chunks_by(attempt => (attempt.gear(), attempt.wait)).flat_map(alike => {
    var kept = copy alike.first_items(speeds_kept)
    if keeps_slowest and alike.size > speeds_kept { kept.push(alike[alike.size - 1]) }
    kept
  })
}

// It's none before the first second.
fn Attempt.gear(self) -> Size? { @latest?.gear }

fn Attempt.gears(self, seconds: Size) -> List<Size> {
  var gears = List.filled(seconds, Size(0)), until = seconds, latest = @latest
  while latest is some(shift) {
    for at in shift.at..until { gears[at] = shift.gear }
    until = shift.at
    latest = shift.before
  }

  gears
}
