// How the keeper finds faults. It watches the flows of each fill. If they raise a suspicion, it
// watches the levels for a check with the pump off, and then judges the pump and the line.
part of keeper

// What the levels showed while a pump ran.
pub data Measured {
  pumping: Rates,  // Over the latest check.
  least: Flows,    // The smallest flows of any check, if the street and the tower were as before.
}

// A fill that was cut short because its flows looked wrong, or that ended with the tank getting
// less than the pump's whole flow. The tower and the street can fake a fault or hide one, so
// nothing is decided until the levels have been watched with the pump off.
pub data Suspicion {
  job: Job,
  measured: Measured,
  was_cut_short: Bool,
  // Its pump was held, so the check only decides whether the fill stays in the count.
  is_only_for_count: Bool = false,
}

fn Suspicion.pump_looked_bad(self) -> Bool {
  @measured.least.problem() is some(:dry_running | :weak_pump)
}

// ## Measuring the flows

// How the job's two levels have moved since this time.
fn Keeper.rates_since(self, job: Job, since: Uptime) -> Rates? {
  Rates {
    cistern: try @cistern.rate_since(since, @site.timing),
    tank: try @tanks[job.tank].levels.rate_since(since, @site.timing),
  }
}

// Likewise while the pump runs, but leaving out a rush of showers that has ended.
fn Keeper.rates_pumping(self, job: Job, since: Uptime) -> Rates? {
  rates = try @rates_since(job, since)
  lately = @now() - @site.timing.check / 2
  tank = @tanks[job.tank].levels.brief_rate(lately, @site.timing) else return rates
  rated = @site.pumps[job.pump].litres_per_hour
  if diagnosis.is_clearly_above(tank, rates.tank, rated) { Rates { ..rates, tank } } else { rates }
}

fn Keeper.rates_before(self, job: Job) -> Rates {
  Rates {
    cistern: @cistern.recent_drift(@now(), @site.timing) else 0,
    tank: @tanks[job.tank].levels.recent_drift(@now(), @site.timing) else 0,
  }
}

// What the street and the tower have done since the pump stopped. A strong street may soon have
// filled the cistern to its float valve, a thirsty tower emptied its tank, or a rush of showers
// ended, and each only shows until then.
fn Keeper.rates_after(self, job: Job, stopped: Uptime) -> Rates? {
  calm = try @rates_since(job, stopped + @site.timing.settle())
  (pump, levels) = (@site.pumps[job.pump], @tanks[job.tank].levels)
  step = @site.timing.coarsest_step(pump)
  at_first = levels.brief_rate(stopped, @site.timing) else calm.tank
  was_rushed = diagnosis.is_clearly_above(calm.tank, at_first, pump.litres_per_hour)
  tank = if was_rushed { at_first } else { calm.tank }
  Rates {
    cistern: @cistern.climb_since(stopped, step, @site.timing) else calm.cistern,
    tank: levels.fall_since(stopped, step, @site.timing) else tank,
  }
}

fn Keeper.flows(self, job: Job, pumping: Rates, idle: Rates) -> Flows {
  diagnosis.flows(@site.pumps[job.pump].litres_per_hour, pumping, idle)
}

// ## Watching a fill

// Returns a reason to stop, if the flows over the last check have looked wrong for long enough.
fn Keeper.watch_flows(edit self, fill: Fill) -> Text? {
  proved require @phase == :filling(fill)

  claim identical(self, Keeper { ..old self, phase: @phase, suspicion: @suspicion })
  claim if result is none { @suspicion == old @suspicion } else { @is_paused_for_check(fill) }

  // A pump that has stopped without the keeper's knowing would look dry.
  if @last_answer is not :done { return none }
  steady_since = (try fill.confirmed).first + @site.timing.settle()
  pumping = try @rates_pumping(fill.job, max(steady_since, @now() - @site.timing.check))
  flows = @flows(fill.job, pumping, fill.before)
  latest = Measured { pumping, least: flows.least(fill.measured?.least else flows) }

  // Part of a check is enough to raise a doubt, but too rough to judge by.
  measured: Measured? = if @now() - steady_since >= @site.timing.check { latest } else { none }
  if not @looks_wrong(fill, pumping) {
    @phase = :filling(Fill { ..fill, measured, doubted_since: none })
    return none
  }

  // A sudden failure looks like a partial one until it fills the whole check, so the doubt has
  // to last for a while.
  doubted_since = fill.doubted_since else @now()
  if @now() - doubted_since < @site.timing.check / 2 {
    @phase = :filling(Fill { ..fill, measured, doubted_since })
    return none
  }

  @suspicion = Suspicion { job: fill.job, measured: latest, was_cut_short: true }
  "the flows look wrong, so the levels will be watched with it off"
}

// The flows of the fill that's under way, if a whole check of them has raised no doubt.
fn Keeper.undoubted_flows(self) -> Flows? {
  :filling(fill) = @phase else return none
  if fill.doubted_since is not none { return none }
  @flows(fill.job, (try fill.measured).pumping, fill.before)
}

fn Keeper.record_if_sound(edit self, job: Job, flows: Flows) {
  if flows.are_sound() {
    @ledger.record_sound_fill(@site.tanks[job.tank].name, @site.pumps[job.pump].name)
  }
}

// Whether the flows suggest a new problem, if the street and the tower are as before the fill.
fn Keeper.looks_wrong(self, fill: Fill, pumping: Rates) -> Bool {
  job = fill.job
  drift = @tanks[job.tank].levels.drift
  var flows = @flows(job, pumping, Rates { cistern: @cistern.drift else 0, tank: drift else 0 })

  // A tower that hasn't been measured is taken to draw its usual amount, but that guess mustn't
  // keep a pump running dry or into a burst pipe.
  usual = @site.tanks[job.tank].usual_litres_per_hour
  if drift is none and flows.problem() is not some(:dry_running | :burst_line) {
    flows.arrived += usual
  }

  // An empty tank's tower may be drawing what seems to be missing. Only a draw that a check has
  // measured can excuse the pump, and a true leak is still found once the fill has ended.
  if fill.began_empty and flows.problem() is some(:line_leak | :weak_pump) {
    guess = if flows.problem() == :line_leak { Int(usual) } else { 0 }
    draw = max(guess, -(@tanks[job.tank].checked_drift else 0))
    flows.arrived = max(flows.arrived, pumping.tank + draw)
  }

  // The draw may have ended since it was measured, and then no water is reaching a tank that
  // hardly rises. So that takes a check's word, or flows that agree.
  is_stalled = flows.is_trickle(pumping.tank - (@tanks[job.tank].checked_drift else 0))
  if is_stalled and not flows.add_up() { return true }

  problem = flows.problem() else return false
  if problem is :line_leak and @ledger.has(:line_leak, @site.tanks[job.tank].name) { return false }

  // If the float valve hid a strong street, even a small loss makes the pump look weak.
  not (@checked.get(job) is some(last) and flows.are_as_checked(last))
}

// A street that wasn't measured before the fill makes up for a leak's water, and a draw that has
// ended makes up for a burst pipe's, so the flows look right.
fn Keeper.suspect_hidden_leak(edit self, fill: Fill) {
  proved require @phase == :filling(fill)

  if @suspicion is not none { return }
  measured = fill.measured else return
  is_listed = @ledger.has(:line_leak, @site.tanks[fill.job.tank].name)
  has_stalled = measured.least.is_trickle(measured.pumping.tank)
  if has_stalled or (measured.least.fell_short() and not is_listed) {
    @suspicion = Suspicion { job: fill.job, measured, was_cut_short: false }
  }
}

// ## Judging a check

fn Keeper.settle_suspicion(edit self, resting_since: Uptime, date: Moment) {
  claim if old @suspicion is none { identical(self, old self) }
  claim if @now() - resting_since >= @site.timing.stale + @site.timing.check { @suspicion is none }
  claim if (old @ledger).has(:stuck_sensor, "the cistern") {
    @ledger.has(:stuck_sensor, "the cistern")
  }

  if @now() - resting_since < @site.timing.settle() + @site.timing.check { return }
  suspicion = @suspicion.take() else return

  // The street and the tower may have changed while the panel was silent, or was worked by hand.
  ended = @tanks[suspicion.job.tank].last_filled else panic("a check follows a fill")
  if resting_since - ended > @site.timing.lease() {
    @news.push("The pumps were stopped too late to judge the flows.")
    return
  }

  idle = @rates_after(suspicion.job, resting_since) else {
    @news.push("There were too few readings to judge the flows.")
    return
  }

  if suspicion.is_only_for_count {
    @count_unjudged_fill(suspicion, idle)
    return
  }

  flows = @judged_flows(suspicion, idle)
  if @blame(suspicion, flows) is some(finding) {
    if finding.problem is :dry_running | :blocked_line { @count_failed_fill(flows, idle) }
    @list_fault(finding, date)
  } else if flows.problem() is none {
    @news.push("The flows were right after all.")
  } else {
    @news.push("The flows were too unclear to judge.")
  }

  @record_if_sound(suspicion.job, flows)
}

// The flows to judge a fill by, given how the levels moved after it. The check is remembered.
fn Keeper.judged_flows(edit self, suspicion: Suspicion, idle: Rates) -> Flows {
  proved require is_rated(@site, suspicion.job, suspicion.measured)

  claim result.rated == @site.pumps[suspicion.job.pump].litres_per_hour

  // A pump doesn't look bad if the cistern fell faster by 70% of its flow while it ran.
  claim if (idle.cistern - suspicion.measured.pumping.cistern) * 10
      >= @site.pumps[suspicion.job.pump].litres_per_hour * 7 {
    not result.are_under(70)
  }

  Suspicion { job, measured, .. } = suspicion
  after = @flows(job, measured.pumping, idle)
  earlier = @checked.get(job)?.flows
  flows = diagnosis.reconcile(measured.least, after, earlier)
  is_repeat = earlier is some(last) and last.problem() == after.problem()
  @checked[job] = Checked { flows: after, is_repeat }
  @tanks[job.tank].checked_drift = idle.tank
  flows
}

fn Keeper.blame(self, suspicion: Suspicion, flows: Flows) -> Finding? {
  claim every problem: Problem {
    every subject: Text {
      suspicion.bears_out(flows, @site, @ledger.faults, @ledger.sound_fills, problem, subject)
        == (result is some(finding) and finding.problem == problem and finding.subject == subject)
    }
  }

  claim if result is some(finding) { finding.filling == @site.tanks[suspicion.job.tank].name }

  job = suspicion.job
  (pump, tank) = (@site.pumps[job.pump].name, @site.tanks[job.tank].name)
  problem = try flows.problem()
  evidence = flows.evidence(pump, tank)
  if problem is not :dry_running | :weak_pump {
    return Finding { problem, subject: tank, evidence, filling: tank }
  }

  // A street that goes off as the pump stops makes it look weak, but only afterward.
  if not suspicion.was_cut_short or not suspicion.pump_looked_bad() { return none }

  // One shut valve mustn't take out every pump in turn, and leave the other towers dry. If this
  // pump is bad too, it will be caught on the next tank.
  if @site.tanks.size > 1 and @ledger.is_line_in_doubt(tank, pump) {
    return Finding {
      problem: :blocked_line,
      subject: tank,
      evidence: "{evidence}, and another pump failed there too",
      filling: tank,
    }
  }

  Finding { problem, subject: pump, evidence, filling: tank }
}

// ## The cistern's own faults

// Water that leaves the cistern while no pump runs isn't arriving anywhere.
fn Keeper.check_cistern(edit self, date: Moment) {
  claim if @cistern.is_held { @ledger.faults == old @ledger.faults }

  drift = @cistern.long_drift(@now(), @site.timing) else return
  if diagnosis.is_cistern_leaking(drift, @site.smallest_flow()) {
    evidence = "it lost {(-drift).with_commas()} L/h with every pump off"
    @list_fault(Finding { problem: :cistern_leak, subject: "the cistern", evidence }, date)
  }
}

fn Keeper.check_cistern_sensor(edit self, date: Moment) {
  claim if @cistern.is_held { @ledger.faults == old @ledger.faults }
  claim if @cistern.readings.last() is some(latest)
      and @cistern.is_after_hold(latest)
      and @now() - latest.taken < @site.timing.stale
      and @ledger.tally.time(@now()) >= @site.timing.check * 5 {
    @ledger.has(:stuck_sensor, "the cistern")
  }

  claim every tank: Text {
    every pump: Text {
      ledger.doubts_line(@ledger.faults, @ledger.sound_fills, tank, pump)
        == ledger.doubts_line(old @ledger.faults, old @ledger.sound_fills, tank, pump)
    }
  }

  level = @cistern.fresh_evidence(@now(), @site.timing) else return
  if @has_stood_still(checks: 5) or (@has_stood_still(checks: 1) and @is_short_of_water()) {
    evidence = "it has read {level.litres.with_commas()} litres while the pumps ran for "
      + "{@counted_litres().with_commas()} litres"
    @list_fault(Finding { problem: :stuck_sensor, subject: "the cistern", evidence }, date)
  }
}

// Whether the reserve stops the pump that's running, or keeps one from starting for a waiting tank.
fn Keeper.is_short_of_water(self) -> Bool {
  if @job() is some(job) {
    return @cistern_hazard(job.pump, @site.timing.lease()) == :reserve
  }

  // A fill that's being checked may yet be judged dry, and then it won't count.
  if @suspicion is not none or @next_tank() is none { return false }
  for at, pump in @site.pumps {
    if @ledger.may_start(pump.name, pump.starts_per_hour)
        and not @is_pump_held(pump)
        and @cistern_hazard(at, @shortest_run()) == :reserve {
      return true
    }
  }

  false
}

// ## The list of faults

fn Keeper.list_fault(edit self, take finding: Finding, date: Moment) {
  fault = @ledger.add_fault(finding, date) else return
  @news.push("Fault {fault.number}. {fault.describe()}")
}

// Only the manager's request may lead here.
pub fn Keeper.clear(edit self, number: Int) {
  claim @ledger.faults == (old @ledger.faults).filter(fault => fault.number != number)

  if not @ledger.clear(number) { return }
  @news.push("The manager cleared fault {number}.")

  // Readings from before a repair mustn't list the cistern's leak again.
  @cistern.disturb_until(@now())
}
