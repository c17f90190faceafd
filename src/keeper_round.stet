// A round: the keeper decides on an order, and then hears the panel's answer.
part of keeper

// How long a tank is filled before one that will run out sooner may take its place.
const tank_turn = 15m

// How long a pump runs before the pumps are chosen from again.
const pump_turn = 1h

// ## Deciding on an order

// Whether the pump may run into the tank for one more lease.
fn Keeper.hazard(self, job: Job) -> Hazard? {
  claim (result is none) == @is_safe(job)

  if @ledger.is_out(@site.pumps[job.pump].name) { return :pump_out }
  if @ledger.is_cut_off(@site.tanks[job.tank].name) { return :tank_cut_off }
  if @is_cistern_held() or @is_tank_held(job.tank) or @is_pump_held(@site.pumps[job.pump]) {
    return :held
  }

  @tank_hazard(job.tank) else @cistern_hazard(job.pump, @site.timing.lease())
}

// Decides what the panel should be told now. A `start` is already counted in the ledger, which has
// to be saved before it's sent, so pass false for `can_save` while saves are failing.
pub fn Keeper.decide(edit self, now: Uptime, date: Moment, can_save: Bool) -> Order {
  claim @ledger.clock == max(old @ledger.clock, now)
  claim if result is :start(job) | :keep(job) { @is_safe(job) }
  claim if result is :start(job) { @is_most_urgent(job.tank) }
  claim if result is :start(job) { @is_worth_starting(job.pump) and @is_least_worn(job) }
  claim if result is :start(job) { @has_had_room(job.tank) and @has_had_water(job.pump) }
  claim if result is :start(job) { can_save and has_counted(@ledger, @site.pumps[job.pump]) }
  claim if result is not :start(_) { @ledger.starts == old @ledger.starts }

  // Only the end of a check lowers the count, and a new fill is counted at its own pump's rated
  // flow.
  claim @ledger.tally.total(@now()) == (old @ledger.tally).total(@now())
    or Keeper.judged_flows returned _
    or (old @suspicion is some(suspicion) and suspicion.is_only_for_count and @suspicion is none)
  claim if result is :keep(_) { @ledger.tally == old @ledger.tally }
  claim if result is :start(job) {
    @ledger.tally.run is some(run)
      and run.from == @now()
      and run.rate == @site.pumps[job.pump].litres_per_hour
  }

  // A pump is only started after a rest, and only the fill that's under way is kept going.
  claim match (old @phase, result) {
    (:resting(since), :start(job)) =>
      @is_filling(job, @now()) and @now() - since >= @site.timing.stale
    (:filling(fill), :keep(job)) => @is_filling(job, fill.began) and job == fill.job
    (:filling(fill), :stop) => @phase == :stopping(fill.job.tank)
    (_, :stop) => @phase == old @phase
    else => false
  }

  // It never stays idle while a tank is waiting and a pump can start.
  claim if can_save {
    not (@is_idle() and @has_waiting_tank() and @has_ready_pump())
  }

  // A check only begins as a fill ends, and it ends on time.
  claim if old @suspicion is none and old @phase is not :filling(_) { @suspicion is none }
  claim if @has_rested(@site.timing.stale + @site.timing.check) { @suspicion is none }

  claim if old @phase is :filling(fill) and result is :stop { @has_cause_to_stop(fill, can_save) }
  claim if old @phase is :filling(fill) and result is :keep(_) { @is_within_turn(fill) }

  // A check that ends is judged, unless its pump was held, it began late or had too few readings.
  claim if old @suspicion is some(suspicion)
      and not suspicion.is_only_for_count
      and (old self).rested_promptly(suspicion.job)
      and @has_rested(@site.timing.stale + @site.timing.check) {
    Keeper.rates_after returned none or Keeper.judged_flows(suspicion: suspicion) returned _
  }

  claim before Keeper.judged_flows(_, suspicion, _) { old @suspicion == suspicion }

  // No fill is judged by a rest that began over a lease after it ended.
  claim before Keeper.judged_flows(_, suspicion, _) { (old self).rested_promptly(suspicion.job) }

  // Apart from the cistern's own faults, it lists what that check bears out, and nothing else.
  claim every Keeper.judged_flows(_, suspicion, _) returned flows {
    every problem: Problem {
      every subject: Text {
        if suspicion.bears_out(
          flows,
          @site,
          old @ledger.faults,
          old @ledger.sound_fills,
          problem,
          subject,
        ) {
          @ledger.has(problem, subject)
        }
      }
    }
  }

  claim every fault in @ledger.faults {
    Finding { problem, subject, .. } = fault.finding
    (old @ledger.faults).has(fault)
      or problem is :cistern_leak
      or (problem is :stuck_sensor and (old @ledger.tally).time(@now()) >= @site.timing.check)
      or any Keeper.judged_flows(_, suspicion, _) returned flows {
        suspicion.bears_out(
          flows,
          @site,
          old @ledger.faults,
          old @ledger.sound_fills,
          problem,
          subject,
        )
      }
  }

  // Nothing is listed while the cistern may be held, and no fill of what's held is judged.
  claim if not old @can_read_holds or works.is_standing(old @planned.holds, :cistern) {
    @ledger.faults == old @ledger.faults
  }

  claim before Keeper.judged_flows(keeper, suspicion, _) {
    is_unheld(keeper.site, suspicion.job, keeper.planned) and not suspicion.is_only_for_count
  }

  // A fresh reading that has stood still through five checks of pumping is listed, outside a hold.
  claim if @cistern.readings.last() is some(level)
      and @cistern.is_after_hold(level)
      and @now() - level.taken < @site.timing.stale
      and (old @ledger.tally).time(@now()) >= @site.timing.check * 5 {
    @ledger.has(:stuck_sensor, "the cistern")
  }

  @ledger.advance_to(now)
  @review_top_up()
  @refusals.is_last_start_needed = @needs_last_start()
  @check_cistern_sensor(date)
  order: Order = match copy @phase {
    :filling(fill) => @continue_fill(fill, can_save)
    :stopping(_) => :stop
    :resting(since) => {
      @settle_suspicion(since, date)
      @check_cistern(date)
      is_settled = @last_answer is :done and @now() - since >= @site.timing.settle()
      if can_save and is_settled and @suspicion is none { @begin_fill() } else { :stop }
    }
  }

  @disturb_gauges()
  order
}

// Whether a start that was decided earlier may still be sent.
pub fn Keeper.is_still_safe(edit self, job: Job, now: Uptime) -> Bool {
  claim @ledger.clock == max(old @ledger.clock, now)
  claim result == (@is_safe(job) and now - old @ledger.clock < @site.timing.stale)

  // `ledger.start_window` only allows for so much time between counting a start and sending it.
  is_prompt = now - @now() < @site.timing.stale
  @ledger.advance_to(now)
  is_prompt and @hazard(job) is none
}

fn Keeper.begin_fill(edit self) -> Order {
  proved require @phase is :resting(_) and @suspicion is none

  claim match result {
    :start(job) => @is_filling(job, @now()) and has_counted(@ledger, @site.pumps[job.pump])
    :keep(_) => false
    :stop => identical(self, old self) and not (@has_waiting_tank() and @has_ready_pump())
  }

  claim if result is :start(job) { @is_safe(job) and @has_had_water(job.pump) }
  claim if result is :start(job) { @is_worth_starting(job.pump) and @is_least_worn(job) }
  claim if result is :start(job) { @is_most_urgent(job.tank) }
  claim if result is :start(job) {
    @ledger.tally.run is some(run)
      and run.from == @now()
      and run.rate == @site.pumps[job.pump].litres_per_hour
  }

  tank = @next_tank() else return :stop
  job = Job { tank, pump: @next_pump(tank) else return :stop }
  pump = copy @site.pumps[job.pump]
  @ledger.record_start(pump.name, pump.starts_per_hour)
  @count_start(job)
  began_empty = @tanks[job.tank].levels.is_empty(@site.timing.coarsest_step(pump))
  @phase = :filling(Fill { job, began: @now(), before: @rates_before(job), began_empty })
  @news.push("Starting {pump.name} to fill {@site.tanks[job.tank].name}.")

  // A start makes no pump ready, so it ends no other tank's passing over.
  prove every at in 0..@site.pumps.size {
    if @can_start(at) { (old self).can_start(at) }
  }

  prove every at in 0..@tanks.size {
    if at != tank and (old self).is_set_aside(at) { @is_set_aside(at) }
  }

  prove every at in 0..@tanks.size {
    if @is_waiting(at) { (old self).is_waiting(at) }
  }

  :start(job)
}

fn Keeper.continue_fill(edit self, fill: Fill, can_save: Bool) -> Order {
  proved require @phase == :filling(fill)

  claim if result is :stop { @has_cause_to_stop(fill, can_save) } else { @is_within_turn(fill) }
  claim if result is :stop {
    @phase == :stopping(fill.job.tank)
  } else {
    result == :keep(fill.job) and @is_filling(fill.job, fill.began)
  }

  claim @ledger.faults == old @ledger.faults

  doubt = @watch_flows(fill)
  if @undoubted_flows() is some(flows) { @record_if_sound(fill.job, flows) }
  reason =
    doubt else @reason_to_stop(fill) else @unsaved_count(can_save) else return :keep(fill.job)
  @end_fill(reason)
  :stop
}

// Returns a reason to stop, if a restart could lose what the pump goes on to move.
fn Keeper.unsaved_count(self, can_save: Bool) -> Text? {
  if can_save or not @ledger.tally.needs_saving(@now(), @site.timing) { return none }
  "the cistern's reading isn't changing, and what's pumped can't be saved"
}

fn Keeper.reason_to_stop(self, fill: Fill) -> Text? {
  claim if result is none {
    @is_safe(fill.job) and @has_lease(fill) and @is_within_turn(fill)
  } else {
    not @is_safe(fill.job) or not @has_lease(fill) or @has_had_turn(fill)
  }

  if @hazard(fill.job) is some(hazard) { return hazard.reason }
  if @now() - (fill.confirmed?.latest else fill.began) >= @site.timing.lease() {
    return "the panel hasn't confirmed that it's running"
  }

  // Water is better than none, so a turn only ends when a pump can be expected to start the next.
  if @ready_pumps().all(pump => @balked.has(pump)) { return none }
  ran = @now() - fill.began
  if ran >= tank_turn and @next_tank() is some(next) and next != fill.job.tank {
    return "{@site.tanks[next].name} will run out sooner"
  }

  if ran >= pump_turn { "it has had its turn" } else { none }
}

// Ends the fill that's under way, if there is one. The caller then has to order a stop.
pub fn Keeper.end_fill(edit self, reason: Str) {
  :filling(fill) = copy @phase else return
  @count_run_time(fill)
  @suspect_hidden_leak(fill)
  @tanks[fill.job.tank].last_filled = @now()
  @tanks[fill.job.tank].checked_drift = none
  @phase = :stopping(fill.job.tank)
  @news.push("Stopping {@site.pumps[fill.job.pump].name}: {reason}.")
}

fn Keeper.count_run_time(edit self, fill: Fill) {
  proved require @phase == :filling(fill)

  // A new pump is charged with no time from before its replacement.
  claim if @replaced.get(fill.job.pump) is some(at) {
    name = @site.pumps[fill.job.pump].name
    @wear(name) <= (old self).wear(name) + (@now() - at)
  }

  confirmed = fill.confirmed else return
  since = max(confirmed.latest, @replaced.get(fill.job.pump) else confirmed.latest)
  @ledger.add_run_time(@site.pumps[fill.job.pump].name, @now() - since)
}

fn Keeper.disturb_gauges(edit self) {
  // It changes nothing that the round was decided by.
  claim identical(self, Keeper { ..old self, cistern: @cistern, tanks: @tanks })
  claim @cistern.is_held == old @cistern.is_held and @cistern.released == old @cistern.released
  claim every fill: Fill {
    every can_save: Bool {
      @has_cause_to_stop(fill, can_save) == (old self).has_cause_to_stop(fill, can_save)
    }
  }

  claim every at in 0..@site.pumps.size { @can_start(at) == (old self).can_start(at) }
  claim every at in 0..@tanks.size { @is_waiting(at) == (old self).is_waiting(at) }
  claim every at in 0..@tanks.size { @is_most_urgent(at) == (old self).is_most_urgent(at) }

  tank: Size? = match @phase {
    :filling(fill) => fill.job.tank
    :stopping(tank) => tank
    :resting(_) => return
  }

  until = @now() + @site.timing.settle()
  @cistern.disturb_until(until)
  if tank is some(at) { @tanks[at].levels.disturb_until(until) }
}

// ## Hearing the answer

// Takes the panel's answer to the order that was just sent.
pub fn Keeper.hear(edit self, order: Order, answer: Answer, now: Uptime) {
  claim @last_answer == answer and @ledger.clock == max(old @ledger.clock, now)

  // The rest begins just when the panel confirms the stop. Only a refusal ends a rest or a fill.
  claim match (old @phase, answer) {
    (:stopping(_), :done) => @phase == :resting(@now())
    (_, :refused) => @phase is :stopping(_)
    (:filling(fill), :done) => @phase is :filling(next)
      and next.job == fill.job
      and next.began == fill.began
      and @has_lease(next)
    else => @phase == old @phase
  }

  // Unless the panel has said that it ran, a pump that was told to is the last choice next time.
  claim if old @phase is :filling(fill) and (fill.confirmed is none or answer is :done | :refused) {
    if answer is :done {
      not @balked.has(fill.job.pump)
    } else {
      @balked.get(fill.job.pump) == @now()
    }
  }

  claim every pump: Size {
    (old self).job()?.pump == pump or @balked.get(pump) == (old @balked).get(pump)
  }

  // A tank is only passed over by a second refusal running, once every pump that can start has had
  // one, and from then on by each refusal. A start that stays accepted ends that.
  claim every tank: Size {
    if (old self).stays_accepted(tank, @now()) {
      not @refusals.passed_over.has(tank) and not @was_refused(tank)
    } else if (old self).is_refused_by(order, answer, tank, @now())
        and ((old @refusals.passed_over).has(tank)
          or ((old self).was_refused(tank) and @has_tried_every_pump(tank))) {
      @refusals.passed_over.get(tank) == @now()
    } else {
      @refusals.passed_over.get(tank) == (old @refusals.passed_over).get(tank)
    }
  }

  // A pump that may have got its order is counted until its lease ends, or a stop is confirmed.
  claim if old @ledger.tally.run is some(run) {
    match (old @phase, answer) {
      (:filling(_), :done | :error | :unknown) => @ledger.tally == Tally {
        ..old @ledger.tally,
        run: tally.Run { ..run, until: @now() + @site.timing.stale },
      }
      (:stopping(_), :done) => @ledger.tally.total(@now()) == (old @ledger.tally).total(@now())
      else => @ledger.tally == old @ledger.tally
    }
  }

  @ledger.advance_to(now)
  @last_answer = answer
  ordered_in = copy @phase
  @count_answer(ordered_in, answer)
  @log_answer(ordered_in, answer)

  // A trial ends with its fill, so it can only be settled once the phase has changed.
  trial = @take_trial(order, answer)
  @change_phase(answer)
  if trial is some(it) { @continue_or_settle(it) }
}

// Logs a change in the panel's state, except in a fill, whose end is logged with its reason.
fn Keeper.log_answer(edit self, ordered_in: Phase, answer: Answer) {
  if answer.panel_state != @logged_answer?.panel_state and ordered_in is not :filling(_) {
    @logged_answer = answer
    @news.push("The panel is {answer.panel_state}.")
  }
}

fn Keeper.change_phase(edit self, answer: Answer) {
  proved require @refusals.trial is none

  match (copy @phase, answer) {
    (:filling(fill), :done) => {
      @count_run_time(fill)
      confirmed = Confirmed { first: fill.confirmed?.first else @now(), latest: @now() }
      @phase = :filling(Fill { ..fill, confirmed })
      _ = @balked.swap_remove(fill.job.pump)
    }
    (:filling(fill), :refused) => {
      @balked[fill.job.pump] = @now()
      @end_fill("the panel says that it isn't running")
    }
    (:filling(fill), :error | :unknown) if fill.confirmed is none => @balked[fill.job.pump] = @now()
    (:stopping(_), :done) => @phase = :resting(@now())
    // Someone is running a pump by hand, and may be filling any tank.
    (:resting(_) | :stopping(_), :refused) => {
      if @phase is :resting(_) { @phase = :stopping(none) }
      until = @now() + @site.timing.settle()
      for edit state in @tanks { state.levels.disturb_until(until) }
    }
    (_, :error | :unknown) | (:resting(_), :done) => {}
  }
}
