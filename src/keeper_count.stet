// The count is what the pumps are taken to have moved since the cistern's reading last changed. A
// sensor that's stuck goes on answering, so the cistern is taken to have that much less than it
// reads. This file decides when a fill counts, and at what flow. The ledger's Tally adds it up.
part of keeper

// ## Reading the count

pub fn Keeper.counted_litres(self) -> Int { @ledger.tally.litres(@now()) }

// Whether the reading has stayed the same through this many checks of pumping.
fn Keeper.has_stood_still(self, checks: Int) -> Bool {
  @ledger.tally.time(@now()) >= @site.timing.check * checks
}

// The reading, less what has been pumped since it last changed. None if it's stale.
pub fn Keeper.cistern_level(self) -> Int? {
  max((try @cistern.fresh(@now(), @site.timing)).litres - @counted_litres(), 0)
}

// Whether the sensor is listed as stuck, and still is.
pub fn Keeper.has_stuck_reading(self) -> Bool {
  @ledger.has(:stuck_sensor, "the cistern") and @has_stood_still(checks: 1)
}

// ## When a fill counts

// If the cistern's reading has changed, the count starts again.
fn Keeper.count_cistern_reading(edit self) {
  latest = @cistern.latest() else panic("a reading was just added")
  if latest.litres != @ledger.tally.reading and edit @delivery is some(delivery) {
    delivery.from = delivery.to
  }

  @ledger.set_tally(@ledger.tally.after_reading(latest, @site.timing))
}

fn Keeper.count_start(edit self, job: Job) {
  claim identical(self, Keeper { ..old self, ledger: @ledger, delivery: @delivery })
  claim @ledger.differs_only_in_tally(old @ledger)
  claim @ledger.tally.total(@now()) == (old @ledger.tally).total(@now())
  claim @ledger.tally.run is some(run)
    and run.from == @now()
    and run.rate == @site.pumps[job.pump].litres_per_hour

  @ledger.set_tally(@ledger.tally.after_start(@site.pumps[job.pump].litres_per_hour, @now()))
  draw = @tower(job.tank)?.draw else panic("a tank that's waiting has a fresh reading")
  from = @tanks[job.tank].levels.steady(@site.timing)
  @delivery = Delivery { job, began: @now(), draw, from }
}

// A pump that may have got its order counts until its lease ends, or a stop is confirmed.
// `ordered_in` is the phase in which the order was given.
fn Keeper.count_answer(edit self, ordered_in: Phase, answer: Answer) {
  match (ordered_in, answer) {
    (:filling(_), :done | :error | :unknown) =>
      @ledger.set_tally(@ledger.tally.after_lease(until: @now() + @site.timing.lease()))
    (:stopping(_), :done) => @ledger.set_tally(@ledger.tally.after_stop(@now()))
    else => {}
  }
}

// ## The flow that it counts at

// A fill counts at its rated flow, or at what its tank shows if that's more. As a flow, that also
// covers the pumping that no reading has shown yet.
fn Keeper.count_tank_reading(edit self, tank: Size) {
  was = copy @delivery else return
  if was.job.tank != tank { return }
  level = @level_in_fill(was) else return
  delivery = Delivery { ..was, from: was.from else level, to: level }
  @delivery = delivery

  flow = max(@site.pumps[delivery.job.pump].litres_per_hour, @seen_flow(delivery) else 0)
  rate = Rate.of(flow) else return  // Only a wild sensor shows more than any pump can move.
  @ledger.set_tally(@ledger.tally.at_rate(rate))
}

// A fill that's judged dry or blocked only counts for what was seen to arrive, but it may have gone
// well before it failed. The draw that the check measured decides that, since a usual one would
// make up water for a dry pump.
fn Keeper.count_failed_fill(edit self, flows: Flows, idle: Rates) {
  delivery = @delivery else panic("a check follows a fill")
  var seen = @seen_flow(Delivery { ..delivery, draw: -idle.tank }) else 0
  if not flows.is_trickle(seen) { seen = @seen_flow(delivery) else seen }
  @ledger.set_tally(@ledger.tally.settled_at(max(flows.arrived, seen), @now()))
}

// A held pump's check lists nothing and isn't remembered, but can show that its fill was dry.
fn Keeper.count_unjudged_fill(edit self, suspicion: Suspicion, idle: Rates) {
  Suspicion { job, measured, .. } = suspicion
  flows = diagnosis.reconcile(measured.least, @flows(job, measured.pumping, idle), earlier: none)
  if flows.problem() != :dry_running { return }
  @count_failed_fill(flows, idle)
  @news.push("The last fill was dry, so it isn't counted against the cistern.")
}

// ## What its tank shows

// What a tank has shown of the part of its fill that's in the count.
pub data Delivery {
  job: Job,
  began: Uptime,
  draw: Flow,  // The tower's, as the fill began.
  from: Reading?,
  to: Reading? = none,
}

// The tank's level, if it can show this fill's water. It can't after a hold, or above the overflow.
fn Keeper.level_in_fill(self, delivery: Delivery) -> Reading? {
  Job { pump, tank } = delivery.job
  levels = @tanks[tank].levels
  level = try levels.steady(@site.timing)
  if delivery.from is some(from) and not levels.is_evidence(from) { return none }
  headroom = site.litres_rounded_up(@site.pumps[pump].litres_per_hour, @site.timing.stale * 2)
  if level.litres > @site.tanks[tank].full_litres + headroom { return none }

  // Once the water has settled, a level only adds to the doubt about the tower's draw. But a slow
  // or silent sensor may not have shown the fill's end by then.
  stopped = (try @ledger.tally.run).until
  settled = stopped + @site.timing.settle()
  saw_end = delivery.to is some(to) and stopped <= to.taken <= settled
  deadline = if saw_end { settled } else { stopped + @site.timing.check }
  if level.taken <= deadline { level } else { none }
}

// The latest fill's average flow, by its tank's rise and its tower's draw.
fn Keeper.seen_flow(self, delivery: Delivery) -> Flow? {
  // If the cistern's sensor is sound, the count doesn't get to three of its steps.
  step_time = @site.timing.step_time()
  if @ledger.tally.time(@now()) < step_time * 3 { return none }

  (from, to) = (try delivery.from, try delivery.to)
  ran = min(to.taken, (try @ledger.tally.run).until) - max(from.taken, delivery.began)
  if ran < step_time { return none }
  ((to.litres - from.litres) * 1h.ms() + delivery.draw * (to.taken - from.taken).ms()) / ran.ms()
}
