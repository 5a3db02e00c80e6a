// Looks for shifts that keep a car up with a trace where its driver's own don't. It only proposes
// gears: `trip.drive` drives them, and keeps the shift rules whatever they are.
import ./driver { Driver }
import ./foresight { Foresight }
import ./trace { Speed, Trace }

// Of the attempts that have the same gear and the same wait for a shift, this many go on. The
// fastest isn't always enough, since a car that's just past a gear's redline can't pull in it.
const speeds_kept = 2

// A gear, and the second in which it was taken. Attempts share the history that they have in
// common.
data Shift { at: Size, gear: Size, before: Frozen<Shift>? }

// One way to drive the seconds so far.
data Attempt {
  speed: Speed,
  meters: F64 = 0.0,
  wait: Size = 0,       // The seconds until it may shift.
  overruled: Size = 0,  // How often it took a gear that the driver wouldn't have.
  latest: Frozen<Shift>? = none,
}

// The attempts that have driven the first `at` seconds. If they've failed, they either fell behind
// in the last of those, or stall in the next.
data Progress { at: Size, attempts: List<Attempt>, has_failed: Bool = false }

data Search { driver: read Driver, route: read Trace, sight: read Foresight, tolerance_kmh: F64 }

// Whether to follow the driver's own shifts alone, or to try every gear wherever the car isn't
// calm.
type Breadth = own_shifts | all_shifts

// Returns a gear for each second of the attempt that gets furthest.
pub fn best_gears(
  driver: Driver,
  route: Trace,
  sight: Foresight,
  tolerance_kmh: F64,
) -> List<Size> {
  search = Search { driver, route, sight, tolerance_kmh }
  best = search.go_on(search.start(), route.seconds.size, :all_shifts)
  if best.has_failed { return best.leading_gears() }

  longest = best.attempts.min_by(attempt => (-attempt.meters, attempt.overruled))
    else panic("there's an attempt")
  longest.gears(route.seconds.size)
}

// If there's a second that no shifts get through, returns the gears that do best in it. This only
// searches where the driver's own shifts fail, so it's far quicker than `best_gears` for a car that
// often lags.
pub fn gears_to_dead_end(
  driver: Driver,
  route: Trace,
  sight: Foresight,
  tolerance_kmh: F64,
) -> List<Size>? {
  search = Search { driver, route, sight, tolerance_kmh }
  notice = search.notice_seconds()

  // The driver scouts ahead of the latest mark, so that a search from there has time to prepare.
  var marks: List<Progress> = [search.start()]
  var scout = search.go_on(marks[0], until: notice, breadth: :own_shifts)
  while marks[marks.size - 1].at < route.seconds.size {
    until = marks[marks.size - 1].at + 2 * notice
    further = search.go_on(scout, until, :own_shifts)
    if not further.has_failed {
      marks.push(replace(edit scout, further))
      continue
    }

    retried = search.retry(marks, until)
    if retried.has_failed { return retried.leading_gears() }
    scout = search.go_on(retried, until + notice, :own_shifts)
    marks.push(retried)
  }

  none
}

// Searches from the latest mark. A failure only stands if a head start would end the same way.
// Otherwise earlier shifts might help, so it goes further back.
fn Search.retry(self, marks: [Progress], until: Size) -> Progress {
  var back = 1
  loop {
    mark = marks[max(marks.size - back, 0)]
    found = @go_on(mark, until, :all_shifts)
    if not found.has_failed or mark.at == 0 { return found }
    if found.ends_like(@go_on(@head_start(mark.at), until, :all_shifts)) { return found }
    back *= 4
  }
}

fn Search.start(self) -> Progress {
  Progress { at: 0, attempts: [Attempt { speed: @route.start_speed }] }
}

// The most that earlier shifts could do for a car: it's on the trace, in any gear, and free to
// shift.
fn Search.head_start(self, at: Size) -> Progress {
  attempts = @driver.car.gears().map(gear => {
    Attempt { speed: @route.speed_before(at), latest: Frozen.of(Shift { at, gear, before: none }) }
  })

  Progress { at, attempts }
}

// Drives on until this second, unless the trace ends or every attempt fails.
fn Search.go_on(self, from: Progress, until: Size, breadth: Breadth) -> Progress {
  if from.has_failed { return from }

  // A car that can't idle with its accessories gets through a crawl only while it pulls, which a
  // slower attempt has more room to do.
  keeps_slowest = @driver.car.idling(@driver.duty.accessory_kw) is none
  end = min(until, @route.seconds.size)
  var attempts = from.attempts
  for at in from.at..end {
    second = @route.seconds[at]
    var next = @advance(attempts, at, breadth)
    if next.is_empty() { return Progress { at, attempts, has_failed: true } }  // Every gear stalls.
    if not second.is_met_by(leader(next).speed, @tolerance_kmh) {
      return Progress { at: at + 1, attempts: next, has_failed: true }
    }

    next.retain(attempt => second.is_met_by(attempt.speed, @tolerance_kmh))
    attempts = thin_out(next, keeps_slowest)
  }

  Progress { at: end, attempts }
}

fn Progress.ends_like(self, other: Progress) -> Bool {
  (@at, @has_failed, leader(@attempts).speed)
    == (other.at, other.has_failed, leader(other.attempts).speed)
}

fn Progress.leading_gears(self) -> List<Size> { leader(@attempts).gears(@at) }

// The ways to drive one more second.
fn Search.advance(self, attempts: [Attempt], at: Size, breadth: Breadth) -> List<Attempt> {
  best = leader(attempts)
  is_alone = breadth == :own_shifts or @is_calm(best, at)
  var next = List<Attempt>()
  for attempt in if is_alone { [best] } else { attempts } {
    own = @own_gear(attempt, at)
    for gear in 0..@driver.car.gear_count() {
      if gear != own and (is_alone or attempt.wait > 0) { continue }
      var longer = @extend(attempt, at, gear) else continue
      if gear != own { longer.overruled += 1 }
      next.push(longer)
    }
  }

  next
}

// The car is on the trace, and can stay on it for long enough to prepare for anything. The driver
// is then left alone, which keeps the search quick on a long trace.
fn Search.is_calm(self, attempt: Attempt, at: Size) -> Bool {
  attempt.wait == 0
    and attempt.speed == @route.speed_before(at)
    and @sight.horizon_from(at) > at + @notice_seconds()
}

fn Search.notice_seconds(self) -> Size { 20 + 4 * @driver.car.specs.min_shift_seconds }

fn Search.own_gear(self, attempt: Attempt, at: Size) -> Size {
  if attempt.wait > 0 and attempt.gear() is some(held) { return held }
  @sight.choose_gear(@driver, @route, at, attempt.gear(), attempt.speed)
}

// Returns none for a stall.
fn Search.extend(self, attempt: Attempt, at: Size, gear: Size) -> Attempt? {
  speed = (try @driver.follow(gear, attempt.speed, @route.seconds[at])).speed
  is_new = attempt.gear() != gear
  hold_seconds = if is_new and at > 0 { @driver.car.specs.min_shift_seconds } else { attempt.wait }
  Attempt {
    speed,
    meters: attempt.meters + (attempt.speed + speed) / 2.0,
    wait: max(hold_seconds - 1, 0),
    overruled: attempt.overruled,
    latest: if is_new {
      Frozen.of(Shift { at, gear, before: attempt.latest })
    } else {
      attempt.latest
    },
  }
}

// Lower is better. Keeping up comes first. After that the driver has their way, so that this car's
// fuel can be compared with that of cars which needed no search.
fn Attempt.standing(self) -> (F64, F64, Size) { (-@speed, -@meters, @overruled) }

fn leader(attempts: [Attempt]) -> read Attempt {
  attempts.min_by(attempt => attempt.standing()) else panic("there's an attempt")
}

fn thin_out(take attempts: List<Attempt>, keeps_slowest: Bool) -> List<Attempt> {
  attempts.sort_by(attempt => (attempt.gear() else 0, attempt.wait, attempt.standing()))
  attempts.dedup_by(attempt => (attempt.gear(), attempt.wait, attempt.speed))
  attempts.chunks_by(attempt => (attempt.gear(), attempt.wait)).flat_map(alike => {
    var kept = copy alike.first_items(speeds_kept)
    if keeps_slowest and alike.size > speeds_kept { kept.push(alike[alike.size - 1]) }
    kept
  })
}

// It's none before the first second.
fn Attempt.gear(self) -> Size? { @latest?.gear }

fn Attempt.gears(self, seconds: Size) -> List<Size> {
  var gears = List.filled(seconds, Size(0)), until = seconds, latest = @latest
  while latest is some(shift) {
    for at in shift.at..until { gears[at] = shift.gear }
    until = shift.at
    latest = shift.before
  }

  gears
}
