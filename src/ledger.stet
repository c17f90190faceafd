// What the keeper has to remember across restarts: each pump's starts and wear, the faults, what it
// takes to judge the next, and how far it has got with the manager's works.
import json { Json }
import time
import ./tally { Tally }
import ./works { Progress }

// A time on the keeper's own clock, which counts how long keepers have run on this ledger. It
// ignores the date and stands still between runs, so it's never ahead of the time that really
// passed, and neither a restart nor a new date makes a start look older than it is.
pub type Uptime = time.Milliseconds

// How long a start counts against its pump. The two minutes over the hour allow for the time that
// a start may take to be saved, and then to reach the panel.
pub const start_window = 62m

pub data Start { pump: Text, at: Uptime }

pub table Problem | title: Str                   | effect: Str {
  dry_running     | "Dry running"                | "The pump is out of service."
  weak_pump       | "Weak pump"                  | "The pump is out of service."
  line_leak       | "Likely leak"                | "The tank is still being filled."
  burst_line      | "Burst pipe or stuck sensor" | "The tank isn't being filled."
  blocked_line    | "Blocked pipe or valve"      | "The tank isn't being filled."
  cistern_leak    | "Likely leak"                | "Pumping goes on."
  stuck_sensor    | "Stuck sensor"               | "Pumping goes by that count, down to the reserve."
}

// `subject` names the pump or the tank that has the problem, and `filling` the tank that was being
// filled when it showed. `evidence` is for the manager to read.
pub data Finding { problem: Problem, subject: Text, evidence: Text, filling: Text? = none }

// A number is never used twice, so clearing one fault can't clear a later one.
pub data Fault { number: Int, found: Moment, finding: Finding }

pub fn Fault.describe(self) -> Text {
  "{@finding.problem.title} at {@finding.subject}: {@finding.evidence}. {@finding.problem.effect}"
}

// Since the fault with this number put another pump out, this one's flows into the same tank have
// been measured as sound.
pub data SoundFill { pump: Text, fault: Int }

// Pumps are kept by name, and stay here when they leave the site's file, so that taking one out of
// that file and putting it back clears nothing.
pub type Ledger {
  pub readonly clock: Uptime = 0s,
  pub readonly starts: List<Start> = [],
  pub readonly run_times: Map<Text, time.Milliseconds> = Map(),
  pub readonly faults: List<Fault> = [],
  pub readonly faults_found: Size = 0,
  pub readonly sound_fills: List<SoundFill> = [],
  pub readonly tally: Tally = Tally {},
  pub readonly progress: Progress = Progress {},
}
  // No two faults share a number, and nor will the next. A ledger that's read is tested for this.
  claim every fault in @faults { fault.number <= @faults_found }
  // allow(slow-guard): a pump or a tank is listed at most once for each problem.
  claim every later in 0..@faults.size {
    every earlier in 0..later { @faults[earlier].number != @faults[later].number }
  }

  // A new fault's number has never been used, even by a fault that has since been cleared.
  claim every method {
    @faults_found >= old @faults_found
      and every fault in @faults { (old @faults).has(fault) or fault.number > old @faults_found }
  }

  // Only `clear` takes a fault off the list.
  claim every method except [clear] {
    every fault in old @faults { @faults.has(fault) }
  }

  claim every method except [record_start] { @starts == old @starts }
  claim every method except [add_run_time, reset_run_time] { identical(@run_times, old @run_times) }
  claim every method except [set_tally, clear] { @tally == old @tally }

pub Ledger is Json { is_saved = true }

pub fn Ledger.new() -> Ledger { Ledger {} }

pub fn Ledger.advance_to(edit self, now: Uptime) { @clock = max(@clock, now) }

pub fn Ledger.set_tally(edit self, count: Tally) { @tally = count }
pub fn Ledger.set_progress(edit self, progress: Progress) { @progress = progress }

pub spec fn Ledger.differs_only_in_tally(self, other: Ledger) -> Bool {
  identical(self, Ledger { ..other, tally: @tally })
}

pub spec fn Ledger.differs_only_in_wear(self, other: Ledger) -> Bool {
  identical(self, Ledger { ..other, run_times: @run_times })
}

// ## Starts and wear

// How many of the pump's starts were at this time or later.
pub spec fn starts_since(starts: [Start], pump: Str, since: Uptime) -> Int {
  starts.count(start => start.pump == pump and start.at >= since)
}

// The clock hasn't gone back, and no start that still counts by it has been forgotten.
pub spec fn remembers_starts(was: Ledger, now: Ledger) -> Bool {
  now.clock >= was.clock and every pump: Text {
    every since: Uptime {
      if since >= now.clock - 62m {
        starts_since(now.starts, pump, since) >= starts_since(was.starts, pump, since)
      }
    }
  }
}

pub fn Ledger.recent_starts(self, pump: Str) -> Int {
  claim result == starts_since(@starts, pump, @clock - start_window)

  since = @clock - start_window
  @starts.count(start => start.pump == pump and start.at >= since)
}

pub fn Ledger.may_start(self, pump: Str, starts_per_hour: Int) -> Bool {
  not @is_out(pump) and @recent_starts(pump) < starts_per_hour
}

pub fn Ledger.record_start(edit self, pump: Str, starts_per_hour: Int) {
  proved require @may_start(pump, starts_per_hour)

  // With this start, the pump is still within its allowance.
  claim starts_since(@starts, pump, @clock - start_window) <= starts_per_hour

  // This start is counted, and no pump's start is forgotten while it still counts.
  claim @starts
    == (old @starts).filter(start => start.at >= @clock - 62m) + [Start { pump, at: @clock }]

  since = @clock - start_window
  @starts.retain(start => start.at >= since)
  @starts.push(Start { pump, at: @clock })
}

pub fn Ledger.run_time(self, pump: Str) -> Duration { @run_times.get(pump) else 0s }

pub fn Ledger.add_run_time(edit self, pump: Str, ran: Duration) {
  claim @run_times.get(pump) == ((old @run_times).get(pump) else 0s) + ran
  claim every other: Text {
    other == pump or @run_times.get(other) == (old @run_times).get(other)
  }

  @run_times[pump] = @run_time(pump) + ran
}

pub fn Ledger.reset_run_time(edit self, pump: Str) { @run_times[pump] = 0s }

// ## Faults

// None of these faults says that the pump is dry or weak.
pub spec fn is_in_service(faults: [Fault], pump: Str) -> Bool {
  every fault in faults {
    if fault.finding.problem is :dry_running | :weak_pump { fault.finding.subject != pump }
  }
}

// None of these faults says that the tank's line is burst or blocked.
pub spec fn has_open_line(faults: [Fault], tank: Str) -> Bool {
  every fault in faults {
    if fault.finding.problem is :burst_line | :blocked_line { fault.finding.subject != tank }
  }
}

pub fn Ledger.has(self, problem: Problem, subject: Str) -> Bool {
  @faults.any(fault => fault.finding.problem == problem and fault.finding.subject == subject)
}

pub fn Ledger.is_out(self, pump: Str) -> Bool {
  claim result == not is_in_service(@faults, pump)

  @has(:dry_running, pump) or @has(:weak_pump, pump)
}

// Whether the tank's line is too bad to pump into.
pub fn Ledger.is_cut_off(self, tank: Str) -> Bool {
  claim result == not has_open_line(@faults, tank)

  @has(:burst_line, tank) or @has(:blocked_line, tank)
}

// A pump is out for failing on this tank, and this one hasn't been measured as sound there since.
pub spec fn doubts_line(faults: [Fault], sound: [SoundFill], tank: Str, pump: Str) -> Bool {
  any fault in faults {
    fault.finding.problem is :dry_running | :weak_pump
      and fault.finding.filling == tank
      and every fill in sound { fill.fault != fault.number or fill.pump != pump }
  }
}

fn Fault.is_pump_failure_on(self, tank: Str) -> Bool {
  @finding.problem is :dry_running | :weak_pump and @finding.filling == tank
}

// Whether the tank's line would explain both this pump's failure and an earlier one's.
pub fn Ledger.is_line_in_doubt(self, tank: Str, pump: Str) -> Bool {
  claim result == doubts_line(@faults, @sound_fills, tank, pump)

  @faults.any(fault => {
    fault.is_pump_failure_on(tank) and not @sound_fills.has(SoundFill { pump, fault: fault.number })
  })
}

pub fn Ledger.record_sound_fill(edit self, tank: Str, pump: Str) {
  claim identical(self, Ledger { ..old self, sound_fills: @sound_fills })

  for fault in @faults {
    if fault.is_pump_failure_on(tank) {
      @sound_fills.push_unique(SoundFill { pump, fault: fault.number })
    }
  }
}

// Lists the fault and returns it, unless its subject is already listed with that problem.
pub fn Ledger.add_fault(edit self, take finding: Finding, found: Moment) -> Fault? {
  claim @has((old finding).problem, (old finding).subject)
  claim every fault in @faults { (old @faults).has(fault) or fault.finding == old finding }

  if @has(finding.problem, finding.subject) { return none }
  @faults_found += 1
  fault = Fault { number: @faults_found, found, finding }
  @faults.push(fault)
  fault
}

// Returns whether such a fault was listed.
pub fn Ledger.clear(edit self, number: Int) -> Bool {
  claim @faults == (old @faults).filter(fault => fault.number != number)

  // The count starts again just if the manager vouches for the reading.
  claim if any fault in old @faults {
    fault.number == number and fault.finding.problem is :stuck_sensor
  } {
    @tally == (old @tally).counted_from(@clock)
  } else {
    @tally == old @tally
  }

  if @faults.any(fault => fault.number == number and fault.finding.problem is :stuck_sensor) {
    @tally = @tally.counted_from(@clock)
  }

  listed = @faults.size
  @faults.retain(fault => fault.number != number)
  @sound_fills.retain(fill => fill.fault != number)
  @faults.size < listed
}
