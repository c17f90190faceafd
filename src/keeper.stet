// The keeper's decisions. It uses no ports: it's given readings, the time and the panel's answers,
// and returns one order in each round. This file has its state, and each part has one of its jobs.
part keeper_round     // Deciding on an order, and hearing the answer.
part keeper_choice    // Choosing a tank and a pump.
part keeper_refusals  // Passing over a tank that the panel refuses.
part keeper_count     // Counting the water that the cistern's reading doesn't show.
part keeper_faults    // Watching the flows, and listing faults.
part keeper_works     // Holds, top-ups and replacements.
part keeper_forecast  // The hours of supply.
part keeper_rules     // The terms that the claims use.

import ./diagnosis { Checked, Flows, Rates }
import ./gauge { Gauge, Reading }
import ./interlock { Hazard }
import ./ledger { Fault, Finding, Ledger, Problem, SoundFill, Uptime }
import ./site { Flow, Litres, Pump, Rate, Site, Tank, Timing }
import ./supply { Forecast, Tower }
import ./tally { Tally }
import ./works { Progress, Target, Works }

// Tanks and pumps are numbered by their places in the site's lists.
pub type Vessel = cistern | tank(Size)
pub data Job { pump: Size, tank: Size }

// `keep` renews the lease of a pump that's running, and never starts one.
pub type Order = start(Job) | keep(Job) | stop

// After `error`, or `unknown` for no answer at all, the panel may or may not have followed the
// order.
pub table Answer | panel_state: Str {
  done           | "answering"
  refused        | "refusing orders"
  error          | "not answering"
  unknown        | "not answering"
}

pub data TankState {
  levels: Gauge,
  has_run_low: Bool = false,  // It has reached its low mark since it was last full.
  last_filled: Uptime? = none,
  checked_drift: Flow? = none,  // How its level moved in the check after its last fill, if any.
}

// The first and the latest times at which the panel said that the pump was running.
pub data Confirmed { first: Uptime, latest: Uptime }

pub data Fill {
  job: Job,
  began: Uptime,
  before: Rates,      // How the levels were moving as it began, or 0 for one that wasn't known.
  began_empty: Bool,  // An empty tank's level doesn't show what its tower would draw.
  measured: Measured? = none,
  confirmed: Confirmed? = none,
  doubted_since: Uptime? = none,  // The flows have looked wrong since this time.
}

// Only one pump runs at a time, so the water that leaves the cistern has just one place to go.
pub type Phase =
  | filling(Fill)
  | stopping(tank: Size?)  // The panel has yet to say that every pump is off.
  | resting(since: Uptime)

pub type Keeper {
  pub readonly site: Site,
  pub readonly ledger: Ledger,
  pub readonly cistern: Gauge,
  pub readonly tanks: List<TankState>,
  pub readonly phase: Phase = :stopping(none),
  pub readonly last_answer: Answer = :unknown,
  // The pumps that didn't run when they were last told to, and when that was.
  pub readonly balked: Map<Size, Uptime> = Map(),
  // When this keeper last acted on each pump's replacement.
  pub readonly replaced: Map<Size, Uptime> = Map(),
  pub readonly refusals: Refusals = Refusals {},
  pub readonly suspicion: Suspicion? = none,
  pub readonly delivery: Delivery? = none,    // Of the latest fill.
  pub readonly planned: Works = Works.new(),  // As they were last read.
  pub readonly can_read_holds: Bool = true,
  // What each pump was last measured to move into each tank, by watching the levels after it
  // stopped.
  checked: Map<Job, Checked> = Map(),
  news: List<Text> = [],
  logged_answer: Answer? = none,  // What the news last said of the panel.
}
  claim @tanks.size == @site.tanks.size
  claim if @suspicion is some(it) { is_rated(@site, it.job, it.measured) }
  claim if @phase is :filling(fill) and fill.measured is some(it) { is_rated(@site, fill.job, it) }
  claim if @phase is :filling(fill) and @suspicion is some(it) { it.job == fill.job }
  claim if @refusals.trial is some(it) {
    match @phase {
      :filling(fill) => it.job == fill.job and it.is_refusal == (fill.confirmed is none)
      :stopping(_) => true
      :resting(_) => false
    }
  }

  // No fill involves what's held, nor any check that can list a fault. A held cistern's readings
  // are no evidence.
  claim if @phase is :filling(fill) { @can_read_holds and is_unheld(@site, fill.job, @planned) }
  claim if @suspicion is some(it) {
    @can_read_holds
      and has_unheld_vessels(@site, it.job, @planned)
      and (it.is_only_for_count or is_unheld(@site, it.job, @planned))
  }
  claim if not @can_read_holds or works.is_standing(@planned.holds, :cistern) { @cistern.is_held }

  claim every method except [heed, lose_holds] {
    @planned == old @planned and @can_read_holds == old @can_read_holds
  }

  claim every method { identical(@site, old @site) }
  claim every method except [hear] { @last_answer == old @last_answer }
  claim every method except [hear, change_phase, heed, heed_replacements, replace_pump] {
    identical(@balked, old @balked)
  }

  claim every method except [hear, continue_or_settle, record_refusal, heed, heed_tank] {
    identical(@refusals.jobs, old @refusals.jobs)
      and identical(@refusals.passed_over, old @refusals.passed_over)
  }

  // Only `observe` changes what's known of a level, and only a hold forgets what follows from it.
  claim every method except [observe] {
    @cistern.readings == old @cistern.readings
      and every at, state in @tanks { state.levels.readings == (old @tanks)[at].levels.readings }
  }

  claim every method except [observe, heed, heed_tank] {
    every at, state in @tanks {
      was = (old @tanks)[at]
      state.levels.is_held == was.levels.is_held
        and state.levels.released == was.levels.released
        and state.levels.drift == was.levels.drift
        and state.has_run_low == was.has_run_low
    }
  }

  claim every pub method except [decide, clear] { @ledger.faults == old @ledger.faults }
  claim every pub method except [observe, decide, hear, clear] {
    @ledger.tally == old @ledger.tally
  }

  claim every method { ledger.remembers_starts(old @ledger, @ledger) }

  // Only a replacement lowers a pump's hours, and nothing makes one that was heeded look new.
  claim if @phase is :filling(fill) and fill.confirmed is some(it) { it.latest <= @ledger.clock }
  claim every _, at in @replaced { at <= @ledger.clock }
  claim every method except [heed] { @ledger.progress.heeded == old @ledger.progress.heeded }
  claim every method except [heed, heed_replacements, replace_pump] {
    identical(@replaced, old @replaced)
      and every pump: Text { @wear(pump) >= (old self).wear(pump) }
  }

  // Only `clear` takes a fault off the list.
  claim every method except [clear] {
    every fault in old @ledger.faults { @ledger.faults.has(fault) }
  }

pub fn Keeper.new(take site: Site, take ledger: Ledger) -> Keeper {
  claim result.ledger.differs_only_in_tally(old ledger)
  claim result.ledger.tally.total(result.now()) >= (old ledger).tally.total(result.now())
  claim identical(result.site, old site)
  claim result.phase is :stopping(_)

  // An earlier keeper may have left a pump running.
  ledger.set_tally(ledger.tally.after_restart(ledger.clock, site.timing))
  levels = Gauge.new(ledger.clock + site.timing.settle())
  tanks = site.tanks.map(_ => TankState { levels })
  Keeper { site, ledger, cistern: levels, tanks }
}

pub fn Keeper.now(self) -> Uptime { @ledger.clock }

pub fn Keeper.job(self) -> Job? {
  if @phase is :filling(fill) { fill.job } else { none }
}

// Returns a line for each thing that has happened since the last call.
pub fn Keeper.take_news(edit self) -> List<Text> { replace(edit @news, []) }

pub fn Keeper.observe(edit self, vessel: Vessel, reading: Reading) {
  // A reading goes to its own vessel, and to no other.
  claim if vessel is :cistern {
    @cistern.readings.last() == gauge.newer((old @cistern).readings.last(), reading)
  } else {
    @cistern == old @cistern
  }

  claim every at, state in @tanks {
    if vessel == :tank(at) {
      state.levels.readings.last() == gauge.newer((old @tanks)[at].levels.readings.last(), reading)
    } else {
      state == (old @tanks)[at]
    }
  }

  // A tank has run low from when it's at its low mark, outside a hold, until it's full.
  claim if vessel is :tank(at) and @tanks[at].levels.readings.last() is some(level) {
    is_low = level.litres <= @site.tanks[at].low_litres and @tanks[at].levels.is_after_hold(level)
    @tanks[at].has_run_low
      == (level.litres < @site.tanks[at].full_litres and (is_low or (old @tanks)[at].has_run_low))
  }

  // Only a change in the cistern's reading starts the count again.
  claim if vessel is :cistern and @cistern.readings.last()?.litres == old @ledger.tally.reading {
    @ledger.tally == Tally { ..old @ledger.tally, last_seen: @ledger.tally.last_seen }
  }

  // A tank's reading only changes the flow that its own fill counts at, and never to under the
  // pump's rating.
  claim if vessel is :tank(at) and @ledger.tally != old @ledger.tally {
    @delivery is some(delivery)
      and delivery.job.tank == at
      and @ledger.tally.run is some(run)
      and run.rate >= @site.pumps[delivery.job.pump].litres_per_hour
      and old @ledger.tally.run is some(was)
      and @ledger.tally == Tally { ..old @ledger.tally, run: tally.Run { ..was, rate: run.rate } }
  }

  match vessel {
    :cistern => {
      // The jump of a sensor that comes unstuck is neither the street nor a leak.
      if reading.litres != @ledger.tally.reading and @has_stood_still(checks: 1) {
        @cistern.disturb_until(reading.taken)
      }

      @cistern.add(reading, @site.timing)
      @count_cistern_reading()
    }
    :tank(at) => {
      edit state = @tanks[at]
      state.levels.add(reading, @site.timing)
      level = state.levels.latest() else panic("a reading was just added")
      is_low = level.litres <= @site.tanks[at].low_litres
      if is_low and state.levels.is_evidence(level) { state.has_run_low = true }
      if level.litres >= @site.tanks[at].full_litres { state.has_run_low = false }
      @count_tank_reading(at)
    }
  }
}
