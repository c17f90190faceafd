// The recent readings of one level sensor, and how fast they're changing.
import ./ledger { Uptime }
import ./site { Flow, Litres, Timing }

pub data Reading { litres: Litres, taken: Uptime }

pub type Gauge {
  pub readonly readings: List<Reading> = [],  // Oldest first.
  // How the level moves when no pump affects it, as last measured: a tank falls as its tower draws
  // water, and the cistern rises with the street's supply.
  pub readonly drift: Flow? = none,
  // No pump has affected the level since this time.
  pub readonly calm_since: Uptime,
  pub readonly is_held: Bool = false,
  pub readonly released: Uptime? = none,  // When the vessel's latest hold ended.
}
  claim every later in 0..@readings.size {
    every earlier in 0..later { @readings[earlier].taken < @readings[later].taken }
  }

pub fn Gauge.new(calm_since: Uptime) -> Gauge { Gauge { calm_since } }

// The drift is measured over this long, once the level has been calm for that long.
pub fn memory(timing: Timing) -> Duration { timing.check * 5 }

pub spec fn newer(latest: Reading?, reading: Reading) -> Reading {
  if latest is some(was) and was.taken >= reading.taken { was } else { reading }
}

// Ignores a reading that's no newer than the latest, as a gateway may repeat one.
pub fn Gauge.add(edit self, reading: Reading, timing: Timing) {
  claim @readings.last() == newer((old @readings).last(), reading)

  if @latest() is some(latest) and latest.taken >= reading.taken { return }
  oldest = reading.taken - memory(timing)
  @readings.retain(kept => kept.taken >= oldest)
  @readings.push(reading)
  if @rate_since(@calm_since, timing) is some(rate) { @drift = rate }
}

pub fn Gauge.latest(self) -> Reading? { @readings.last() }

// The latest reading, unless it's stale.
pub fn Gauge.fresh(self, now: Uptime, timing: Timing) -> Reading? {
  latest = try @latest()
  if now - latest.taken < timing.stale { latest } else { none }
}

pub spec fn Gauge.is_after_hold(self, reading: Reading) -> Bool {
  not @is_held and if @released is some(at) { reading.taken > at }
}

// Whether the reading may show a fault or a tower's draw.
pub fn Gauge.is_evidence(self, reading: Reading) -> Bool {
  claim result == @is_after_hold(reading)

  if @is_held { return false }
  reading.taken > (@released else return true)
}

// The latest reading, unless it's stale or was taken during a hold.
pub fn Gauge.fresh_evidence(self, now: Uptime, timing: Timing) -> Reading? {
  level = try @fresh(now, timing)
  if @is_evidence(level) { level } else { none }
}

// The middle level of the last three, so that one wild reading doesn't move it. After an outage or
// a hold it's just the latest.
pub fn Gauge.steady(self, timing: Timing) -> Reading? {
  recent = @readings_since((try @latest()).taken - timing.stale * 2).last_items(3)
  if recent.size < 3 { recent.last() } else { recent.sorted_by(reading => reading.litres)[1] }
}

pub fn Gauge.hold(edit self) {
  @is_held = true
  @drift = none
}

// Does nothing unless it's held.
pub fn Gauge.release(edit self, now: Uptime) {
  if not @is_held { return }
  @is_held = false
  @released = now
  @disturb_until(now)
}

// Like `drift`, but over just the last check, so that it follows a recent change.
pub fn Gauge.recent_drift(self, now: Uptime, timing: Timing) -> Flow? {
  @rate_since(max(@calm_since, now - timing.check), timing) else @drift
}

// Notes that a pump may affect the level until this time.
pub fn Gauge.disturb_until(edit self, until: Uptime) { @calm_since = max(@calm_since, until) }

// How fast the level has changed since this time, or none if the readings cover less than half of a
// check.
pub fn Gauge.rate_since(self, since: Uptime, timing: Timing) -> Flow? {
  median_rate(@readings_since(since), at_least: timing.check / 2)
}

// How fast the level has changed over the gauge's whole memory. None unless it was calm for all of
// that time, and the readings cover all but a check of it.
pub fn Gauge.long_drift(self, now: Uptime, timing: Timing) -> Flow? {
  since = now - memory(timing)
  if since < @calm_since { return none }
  median_rate(@readings_since(since), at_least: memory(timing) - timing.check)
}

// How fast the level changed in the half of a check from this time. That's rougher than a whole
// check's rate, but shows a brief rush.
pub fn Gauge.brief_rate(self, from: Uptime, timing: Timing) -> Flow? {
  run = @readings_since(from).filter(reading => reading.taken <= from + timing.check / 2)
  median_rate(run, at_least: timing.check / 3)
}

// How fast the level climbed after this time, leaving out any time that it has since stood at the
// top, as a cistern does once its float valve shuts. None if the climb was too brief, or too small
// for a sensor that may be off by `step` litres.
pub fn Gauge.climb_since(self, since: Uptime, step: Int, timing: Timing) -> Flow? {
  top = (try @latest()).litres
  climb = @readings_since(since).filter(reading => reading.litres < top - step)
  rate = try clear_rate(climb, step, timing)
  if rate > 0 { rate } else { none }
}

// Likewise, how fast the level fell until the vessel was empty. None if it isn't empty.
pub fn Gauge.fall_since(self, since: Uptime, step: Int, timing: Timing) -> Flow? {
  if not @is_empty(step) { return none }
  fall = @readings_since(since).filter(reading => reading.litres > step)
  rate = try clear_rate(fall, step, timing)
  if rate < 0 { rate } else { none }
}

pub fn Gauge.is_empty(self, step: Int) -> Bool { @latest() is some(level) and level.litres <= step }

fn Gauge.readings_since(self, since: Uptime) -> [Reading] {
  // Every rate is measured by these.
  claim every reading in result { @is_after_hold(reading) }

  @readings[
    @readings.partition_point(reading => reading.taken < since or not @is_evidence(reading))..
  ]
}

// The rate of a short run, unless the sensor's steps could account for too much of it.
fn clear_rate(run: [Reading], step: Int, timing: Timing) -> Flow? {
  rate = try median_rate(run, at_least: timing.settle())
  took = run[run.size - 1].taken - run[0].taken
  if rate.abs() > 4 * step * 1h.ms() / took.ms() { rate } else { none }
}

// None unless the readings cover `at_least`. It pairs each reading with the one half a run later,
// and takes the median of their slopes, so a few wild readings don't move it.
fn median_rate(run: [Reading], at_least: Duration) -> Flow? {
  if (try run.last()).taken - (try run.first()).taken < at_least { return none }

  half = run.size / 2
  pairs = List.filled_by(run.size - half, at => (run[at], run[at + half]))

  // An outage leaves some pairs so close together that one step of a sensor looks steep.
  apart = pairs.filter(((from, to)) => to.taken - from.taken >= at_least / 3)
  if apart.size * 2 < pairs.size { return none }

  var slopes = apart.map(((from, to)) => slope(from, to))
  slopes.sort()
  slopes[slopes.size / 2]
}

// Time is counted in whole milliseconds, which keeps the steepest slope small enough to multiply.
fn slope(from: Reading, to: Reading) -> Flow {
  (to.litres - from.litres) * 1h.ms() / (to.taken - from.taken).round_up(1ms).ms()
}
