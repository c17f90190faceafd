// The terms that the keeper's claims are written in. They restate the rules without calling the
// code that applies them, so that one slip can't change both.
part of keeper

// ## Running a pump

// Neither the pump nor the tank's line is listed as out, nothing that the job involves is held, and
// by fresh readings the tank has room and the cistern has water for a whole lease, even if its
// sensor is stuck.
pub spec fn Keeper.is_safe(self, job: Job) -> Bool {
  @can_take_water(job.tank) and @can_run(job.pump, @site.timing.lease())
}

pub spec fn Keeper.can_take_water(self, tank: Int) -> Bool {
  0 <= tank < @site.tanks.size
    and tank < @tanks.size
    and ledger.has_open_line(@ledger.faults, @site.tanks[tank].name)
    and not works.is_standing(@planned.holds, :tank(@site.tanks[tank].name))
    and interlock.has_room(
      @site.tanks[tank],
      @tanks[tank].levels.readings.last(),
      @ledger.clock,
      @site.timing,
    )
}

pub spec fn Keeper.can_run(self, pump: Int, run: Duration) -> Bool {
  latest = @cistern.readings.last()
  0 <= pump < @site.pumps.size
    and ledger.is_in_service(@ledger.faults, @site.pumps[pump].name)
    and @can_read_holds
    and not works.is_standing(@planned.holds, :cistern)
    and not works.is_standing(@planned.holds, :pump(@site.pumps[pump].name))
    and interlock.has_water(@site.cistern, latest, @ledger.clock, @site.timing)
    and interlock.spares_reserve(@site.cistern, latest, @site.pumps[pump], run, @ledger.clock)
    and latest is some(level)
    and interlock.has_enough(
      @site.cistern,
      level.litres - @ledger.tally.total(@ledger.clock),
      @site.pumps[pump],
      run,
    )
}

// These works hold neither the job's pump, its tank nor the cistern.
pub spec fn is_unheld(plan: Site, job: Job, planned: Works) -> Bool {
  plan.pumps.get(job.pump) is some(pump)
    and not works.is_standing(planned.holds, :pump(pump.name))
    and has_unheld_vessels(plan, job, planned)
}

pub spec fn has_unheld_vessels(plan: Site, job: Job, planned: Works) -> Bool {
  plan.tanks.get(job.tank) is some(tank)
    and not works.is_standing(planned.holds, :tank(tank.name))
    and not works.is_standing(planned.holds, :cistern)
}

// No fresh reading says that the tank is full.
pub spec fn Keeper.has_had_room(self, tank: Int) -> Bool {
  0 <= tank < @site.tanks.size
    and tank < @tanks.size
    and interlock.all_show_room(
      @site.tanks[tank],
      @tanks[tank].levels.readings,
      @ledger.clock,
      @site.timing,
    )
}

// No fresh reading says that this pump could reach the reserve within a lease.
pub spec fn Keeper.has_had_water(self, pump: Int) -> Bool {
  0 <= pump < @site.pumps.size
    and interlock.all_show_water(
      @site.cistern,
      @cistern.readings,
      @site.pumps[pump],
      @ledger.clock,
      @site.timing,
    )
}

// The ledger's latest start is this pump's, and with it the pump is within its allowance.
pub spec fn has_counted(book: Ledger, pump: Pump) -> Bool {
  book.starts.last() is some(start)
    and start.pump == pump.name
    and start.at == book.clock
    and ledger.starts_since(book.starts, pump.name, start.at - 62m) <= pump.starts_per_hour
}

// ## Choosing a tank

pub spec fn Keeper.is_waiting(self, tank: Int) -> Bool {
  @can_take_water(tank)
    and @has_had_room(tank)
    and (@tanks[tank].has_run_low or @ledger.progress.topping_up.has(@site.tanks[tank].name))
    and not @is_set_aside(tank)
}

// The tank was passed over under ten checks ago, or its retry would take a start that's needed. It
// isn't being tried, and every pump that can start was refused on it.
pub spec fn Keeper.is_set_aside(self, tank: Size) -> Bool {
  @refusals.passed_over.get(tank) is some(since)
    and (@ledger.clock - since < @site.timing.check * 10 or @refusals.is_last_start_needed)
    and not (@phase is :filling(fill) and fill.job.tank == tank)
    and @has_tried_every_pump(tank)
}

// With this answer, a start into the tank counts as refused. The panel refuses it, or refuses to
// keep it within a check of accepting it, or it got an error and ends unconfirmed.
pub spec fn Keeper.is_refused_by(
  self,
  order: Order,
  answer: Answer,
  tank: Size,
  now: Uptime,
) -> Bool {
  got_error = @refusals.trial is some(trial) and trial.job.tank == tank and trial.is_refusal
  :filling(fill) = @phase else return got_error
  answer is :refused and fill.job.tank == tank and match fill.confirmed {
    none => order is :start(_) or got_error
    some(confirmed) => now - confirmed.first <= @site.timing.check
  }
}

// A start into the tank was accepted, and its fill has ended or run for a check with no refusal.
pub spec fn Keeper.stays_accepted(self, tank: Size, now: Uptime) -> Bool {
  @refusals.trial is some(trial)
    and trial.job.tank == tank
    and not trial.is_refusal
    and if @phase is :filling(fill) {
      fill.confirmed is some(confirmed) and now - confirmed.first > @site.timing.check
    }
}

pub spec fn Keeper.was_refused(self, tank: Size) -> Bool {
  any job, _ in @refusals.jobs { job.tank == tank }
}

pub spec fn Keeper.has_tried_every_pump(self, tank: Size) -> Bool {
  every pump in 0..@site.pumps.size {
    if @can_start(pump) { @refusals.jobs.has(Job { pump, tank }) }
  }
}

// At the tower's measured draw, or its usual one if that's more.
pub spec fn seconds_left(tank: Tank, levels: Gauge) -> Int {
  opaque
  litres = levels.readings.last()?.litres else 0
  litres * 3600 / max(tank.usual_litres_per_hour, -(levels.drift else 0))
}

spec fn Keeper.agrees_with(self, entry: supply.Waiting) -> Bool {
  at = entry.tank
  @is_waiting(at)
    and entry.lasts.micros() == seconds_left(@site.tanks[at], @tanks[at].levels) * 1_000_000
    and entry.filled == @tanks[at].last_filled
}

// The tank is waiting for water, and no other that's waiting will run out sooner. Nor will one run
// out in the same second that was filled longer ago.
pub spec fn Keeper.is_most_urgent(self, tank: Int) -> Bool {
  @is_waiting(tank) and every other in 0..@tanks.size {
    if @is_waiting(other) {
      lasts = seconds_left(@site.tanks[tank], @tanks[tank].levels)
      other_lasts = seconds_left(@site.tanks[other], @tanks[other].levels)
      is_due = (@tanks[tank].last_filled else -forever) <= (@tanks[other].last_filled else -forever)
      lasts < other_lasts or (lasts == other_lasts and is_due)
    }
  }
}

// ## Choosing a pump

// The pump is in service, and the cistern has water for half as long again as a lease, a pause and
// a check.
pub spec fn Keeper.is_worth_starting(self, pump: Int) -> Bool {
  @can_run(pump, (@site.timing.stale * 2 + @site.timing.check) * 3 / 2)
}

pub spec fn Keeper.can_start(self, pump: Int) -> Bool {
  @is_worth_starting(pump)
    and @has_had_water(pump)
    and ledger.starts_since(@ledger.starts, @site.pumps[pump].name, @ledger.clock - 62m)
      < @site.pumps[pump].starts_per_hour
}

// No other pump that can start has run less, except that one which the panel didn't run in the last
// hour comes after all the rest. Those that it has refused for this tank come last of all, in the
// order of their refusals.
pub spec fn Keeper.is_least_worn(self, job: Job) -> Bool {
  pump = job.pump
  pump < @site.pumps.size and every other in 0..@site.pumps.size {
    if @can_start(other) {
      has_balked = @balked.get(pump) is some(when) and @ledger.clock - when < 1h
      other_has_balked = @balked.get(other) is some(when) and @ledger.clock - when < 1h
      wear = @ledger.run_times.get(@site.pumps[pump].name) else 0s
      other_wear = @ledger.run_times.get(@site.pumps[other].name) else 0s
      refused = @refusals.jobs.get(job) else -forever
      other_refused = @refusals.jobs.get(Job { ..job, pump: other }) else -forever
      if refused != other_refused {
        refused < other_refused
      } else if has_balked == other_has_balked {
        wear <= other_wear
      } else {
        other_has_balked
      }
    }
  }
}

// ## Starting and going on

pub spec fn Keeper.has_waiting_tank(self) -> Bool {
  any tank in 0..@tanks.size { @is_waiting(tank) }
}

pub spec fn Keeper.has_ready_pump(self) -> Bool {
  any pump in 0..@site.pumps.size { @can_start(pump) }
}

// A pump can start that didn't fail to run when it was last told to.
pub spec fn Keeper.has_trusted_pump(self) -> Bool {
  any pump in 0..@site.pumps.size { @can_start(pump) and not @balked.has(pump) }
}

pub spec fn Keeper.is_filling(self, job: Job, began: Uptime) -> Bool {
  @phase is :filling(fill) and fill.job == job and fill.began == began
}

// The panel said that every pump was off at least this long ago.
pub spec fn Keeper.has_rested(self, time: Duration) -> Bool {
  @phase is :resting(since) and @ledger.clock - since >= time
}

// The panel is answering, the pause between fills is over, and no check is under way.
pub spec fn Keeper.is_idle(self) -> Bool {
  @last_answer is :done and @has_rested(@site.timing.stale) and @suspicion is none
}

// The panel has said that the pump is running within the last lease, or it was started since then.
pub spec fn Keeper.has_lease(self, fill: Fill) -> Bool {
  @ledger.clock - (fill.confirmed?.latest else fill.began) < @site.timing.stale
}

// Another tank is waiting, and will run out no later than this one if that's waiting too.
pub spec fn Keeper.has_rival(self, tank: Int) -> Bool {
  any other in 0..@tanks.size {
    other != tank
      and @is_waiting(other)
      and if @is_waiting(tank) {
        seconds_left(@site.tanks[other], @tanks[other].levels)
          <= seconds_left(@site.tanks[tank], @tanks[tank].levels)
      }
  }
}

// A trusted pump can start the next fill, and this one has had an hour, or a quarter of one against
// a rival.
pub spec fn Keeper.has_had_turn(self, fill: Fill) -> Bool {
  ran = @ledger.clock - fill.began
  @has_trusted_pump() and (ran >= 1h or (ran >= 15m and @has_rival(fill.job.tank)))
}

// If a trusted pump can start the next fill, this one has had under an hour, and under a quarter of
// one unless no other tank is more urgent.
pub spec fn Keeper.is_within_turn(self, fill: Fill) -> Bool {
  ran = @ledger.clock - fill.began
  if @has_trusted_pump() {
    ran < 1h and (ran < 15m or not @has_waiting_tank() or @is_most_urgent(fill.job.tank))
  }
}

// Its flows have looked wrong for half a check, and they're to be judged with the pump off.
pub spec fn Keeper.is_paused_for_check(self, fill: Fill) -> Bool {
  fill.doubted_since is some(since)
    and @ledger.clock - since >= @site.timing.check / 2
    and @suspicion is some(suspicion)
    and suspicion.job == fill.job
    and suspicion.was_cut_short
}

// A fill is only stopped for one of these reasons.
pub spec fn Keeper.has_cause_to_stop(self, fill: Fill, can_save: Bool) -> Bool {
  not @is_safe(fill.job)
    or not @has_lease(fill)
    or @has_had_turn(fill)
    or @is_paused_for_check(fill)
    or (not can_save and @ledger.tally.time(@ledger.clock) >= @site.timing.stale / 2)
}

// ## Listing faults

// The panel said that every pump was off within a lease of the end of this job's fill.
pub spec fn Keeper.rested_promptly(self, job: Job) -> Bool {
  @phase is :resting(since)
    and @tanks.get(job.tank)?.last_filled is some(ended)
    and since - ended <= @site.timing.stale
}

// The flows are set against the rated flow of this job's own pump.
spec fn is_rated(plan: Site, job: Job, measured: Measured) -> Bool {
  plan.pumps.get(job.pump) is some(pump) and measured.least.rated == pump.litres_per_hour
}

// Whether the check's flows bear out this problem with this pump or tank, given the faults that are
// already listed, and the sound fills since.
pub spec fn Suspicion.bears_out(
  self,
  flows: Flows,
  plan: Site,
  listed: [Fault],
  sound: [SoundFill],
  problem: Problem,
  subject: Str,
) -> Bool {
  pump = plan.pumps.get(@job.pump) else return false
  tank = plan.tanks.get(@job.tank) else return false
  has_failed = @was_cut_short and @measured.least.are_under(70) and flows.are_under(70)
  is_second = plan.tanks.size > 1 and ledger.doubts_line(listed, sound, tank.name, pump.name)

  match problem {
    :dry_running | :weak_pump =>
      subject == pump.name and flows.show(problem) and has_failed and not is_second
    :blocked_line => subject == tank.name and has_failed and is_second
    :line_leak | :burst_line => subject == tank.name and flows.show(problem)
    :cistern_leak | :stuck_sensor => false
  }
}

// ## Planned works

// The job's pump, its tank or the cistern has been held since the command with this number.
pub spec fn was_interrupted(plan: Site, job: Job, planned: Works, command: Int) -> Bool {
  pump = plan.pumps.get(job.pump) else return false
  works.has_stood_since(planned.holds, :pump(pump.name), command)
    or was_vessel_held(plan, job, planned, command)
}

pub spec fn was_vessel_held(plan: Site, job: Job, planned: Works, command: Int) -> Bool {
  tank = plan.tanks.get(job.tank) else return false
  works.has_stood_since(planned.holds, :tank(tank.name), command)
    or works.has_stood_since(planned.holds, :cistern, command)
}

// The tank has no measured draw, no need for water and no refusals.
spec fn Keeper.starts_afresh(self, tank: Size) -> Bool {
  @tanks.get(tank) is some(state)
    and state.levels.drift is none
    and not state.has_run_low
    and not @refusals.passed_over.has(tank)
    and not @was_refused(tank)
}

// Those are all as they were.
pub spec fn Keeper.keeps_tank(self, earlier: Keeper, tank: Size) -> Bool {
  @tanks.get(tank) is some(state)
    and earlier.tanks.get(tank) is some(was)
    and state.levels.drift == was.levels.drift
    and state.has_run_low == was.has_run_low
    and @refusals.passed_over.get(tank) == earlier.refusals.passed_over.get(tank)
    and every job: Job {
      job.tank != tank or @refusals.jobs.get(job) == earlier.refusals.jobs.get(job)
    }
}

// The tank isn't cut off. If its reading is fresh, it isn't full, and either it's being filled or
// it has room for over a check of some pump's flow.
spec fn Keeper.is_worth_topping_up(self, at: Int) -> Bool {
  tank = @site.tanks.get(at) else return false
  ledger.has_open_line(@ledger.faults, tank.name)
    and if @tanks.get(at)?.levels.readings.last() is some(level)
        and @ledger.clock - level.taken < @site.timing.stale {
          room = tank.full_litres - level.litres
          room > 0
            and ((@phase is :filling(fill) and fill.job.tank == at) or any pump in @site.pumps {
              room * 3_600_000 > pump.litres_per_hour * @site.timing.check.ms()
            })
        }
}

// ## Replacements

pub spec fn Keeper.wear(self, pump: Str) -> Duration { @ledger.run_times.get(pump) else 0s }

// The order that the pump didn't run, its checks and the time that its hours count from are all as
// they were.
pub spec fn Keeper.keeps_pump(self, earlier: Keeper, pump: Size) -> Bool {
  @balked.get(pump) == earlier.balked.get(pump)
    and @replaced.get(pump) == earlier.replaced.get(pump)
    and every job: Job {
      job.pump != pump or @checked.get(job) == earlier.checked.get(job)
    }
}

// It has no order against it, and its hours count from now.
pub spec fn Keeper.is_just_fitted(self, pump: Size) -> Bool {
  not @balked.has(pump) and @replaced.get(pump) == @ledger.clock
}

// Apart from the pumps' records and the log, all is as it was.
spec fn Keeper.differs_only_in_pumps(self, earlier: Keeper) -> Bool {
  @ledger.differs_only_in_wear(earlier.ledger) and identical(self, Keeper {
    ..earlier,
    ledger: @ledger,
    balked: @balked,
    replaced: @replaced,
    checked: @checked,
    news: @news,
  })
}
