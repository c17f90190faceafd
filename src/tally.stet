// The saved sum of the keeper's count, whose rules are in keeper_count.stet. Wherever it's unknown
// how long a pump ran, the sum takes the longest.
import time
import ./gauge { Reading }
import ./ledger { Uptime }
import ./site { Flow, Litres, Rate, Timing }

// The part of a fill that counts. While it's open, `until` is when the pump's lease ends.
pub data Run { rate: Rate, from: Uptime, until: Uptime, is_open: Bool }

fn Run.time(self, now: Uptime) -> Duration {
  end = if @is_open { min(now, @until) } else { @until }
  max(end - @from, 0s)
}

pub data Tally {
  reading: Litres = 0,
  last_seen: Uptime = 0s,
  run: Run? = none,  // Of the latest fill.
  earlier_litres: Size = 0,
  earlier_time: time.Milliseconds = 0s,
}

// The count in litres, with the latest fill's rounded up.
pub spec fn Tally.total(self, now: Uptime) -> Int {
  opaque
  run = @run else return @earlier_litres
  end = if run.is_open and now < run.until { now } else { run.until }
  if end <= run.from { return @earlier_litres }
  @earlier_litres + (run.rate * (end - run.from).micros() + 3_599_999_999) / 3_600_000_000
}

pub fn Tally.litres(self, now: Uptime) -> Int {
  claim result == @total(now)

  run = @run else return @earlier_litres
  @earlier_litres + site.litres_rounded_up(run.rate, run.time(now))
}

pub fn Tally.time(self, now: Uptime) -> Duration { @earlier_time + (@run?.time(now) else 0s) }

pub fn Tally.after_reading(self, level: Reading, timing: Timing) -> Tally {
  seen = Tally { ..self, reading: level.litres, last_seen: level.taken }
  if level.litres == @reading { return seen }

  // A sensor that was silent may have stuck at any time since it last answered.
  seen.counted_from(if level.taken - @last_seen < timing.stale { level.taken } else { @last_seen })
}

// Starts the count again.
pub fn Tally.counted_from(self, since: Uptime) -> Tally {
  run = @run.map(latest => Run { ..latest, from: max(latest.from, since) })
  Tally { ..self, run, earlier_litres: 0, earlier_time: 0s }
}

// Nothing is counted for the new fill until the panel may have given it a lease.
pub fn Tally.after_start(self, rate: Rate, now: Uptime) -> Tally {
  claim result.total(now) == @total(now) and result.time(now) == @time(now)

  run = Run { rate, from: now, until: now, is_open: true }
  Tally { ..self, run, earlier_litres: @litres(now), earlier_time: @time(now) }
}

pub fn Tally.at_rate(self, rate: Rate) -> Tally {
  Tally { ..self, run: @run.map(run => Run { ..run, rate }) }
}

pub fn Tally.after_lease(self, until: Uptime) -> Tally {
  Tally { ..self, run: @run.map(run => Run { ..run, until }) }
}

pub fn Tally.after_stop(self, now: Uptime) -> Tally {
  run = @run else return self
  if not run.is_open { return self }
  Tally { ..self, run: Run { ..run, until: min(run.until, now), is_open: false } }
}

// A keeper that died in a fill may have renewed the lease for a lease after its last save, and the
// pump then ran on for one more.
pub fn Tally.after_restart(self, saved: Uptime, timing: Timing) -> Tally {
  run = @run else return self
  if not run.is_open or run.until < saved { return self }
  Tally {
    ..self,
    run: Run { ..run, until: max(run.until, saved + timing.lease() * 2), is_open: false },
  }
}

// Whether the count could soon be more than `after_restart` would make up for.
pub fn Tally.needs_saving(self, now: Uptime, timing: Timing) -> Bool {
  @time(now) >= timing.lease() / 2
}

// Counts the latest fill's litres at this flow for good, and drops its time.
pub fn Tally.settled_at(self, flow: Flow, now: Uptime) -> Tally {
  run = @run else return self
  moved = site.litres_rounded_up(max(flow, 0), run.time(now))
  Tally { ..self, run: none, earlier_litres: @earlier_litres + moved }
}
