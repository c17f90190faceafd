// How the keeper follows the manager's planned works.
part of keeper

// ## Holds

pub fn Keeper.is_tank_held(self, at: Size) -> Bool { @planned.is_held(:tank(@site.tanks[at].name)) }
pub fn Keeper.is_pump_held(self, pump: Pump) -> Bool { @planned.is_held(:pump(pump.name)) }

// It may be, for all that the keeper knows, while the holds can't be read.
fn Keeper.is_cistern_held(self) -> Bool { not @can_read_holds or @planned.is_held(:cistern) }

// Takes the works as they were just read.
pub fn Keeper.heed(edit self, latest: Works, now: Uptime) {
  @ledger.advance_to(now)
  heeded = @ledger.progress.heeded
  @news.append(latest.news(@planned, heeded))
  if @job_in_hand() is some(job) and @interruption(job, latest) is some(target) {
    @end_unjudged("{target.describe()} was held")
  }

  @planned = latest
  @can_read_holds = true
  if latest.was_held_since(:cistern, heeded) { @cistern.hold() }
  if not latest.is_held(:cistern) { @cistern.release(@now()) }
  for at in 0..@tanks.size { @heed_tank(at) }
  @ledger.set_progress(Progress { heeded: max(heeded, latest.last_command) })
}

fn Keeper.heed_tank(edit self, at: Size) {
  if @planned.was_held_since(:tank(@site.tanks[at].name), @ledger.progress.heeded) {
    @tanks[at].levels.hold()
    @tanks[at].needs_water = false
    @tanks[at].checked_drift = none
    _ = @passed_over.swap_remove(at)
    @refused.retain((job, _) => job.tank != at)
  }

  if not @is_tank_held(at) { @tanks[at].levels.release(@now()) }
}

// Takes the place of `heed` when the works couldn't be read.
pub fn Keeper.lose_holds(edit self, now: Uptime) {
  @ledger.advance_to(now)
  @end_unjudged("the holds can't be read")
  @can_read_holds = false
  @cistern.hold()
  for edit state in @tanks { state.levels.disturb_until(now) }
}

// What the job involves that's held, or has been since the keeper last heeded the works.
pub fn Keeper.interruption(self, job: Job, latest: Works) -> Target? {
  involved: List<Target> = [
    :cistern,
    :tank(@site.tanks[job.tank].name),
    :pump(@site.pumps[job.pump].name),
  ]
  involved.first_where(target => latest.was_held_since(target, @ledger.progress.heeded))
}

// The job whose fill or check is under way.
fn Keeper.job_in_hand(self) -> Job? { @job() else @suspicion?.job }

fn Keeper.end_unjudged(edit self, reason: Str) {
  if @suspicion is not none { @news.push("The flows won't be judged: {reason}.") }
  @end_fill(reason)
  @suspicion = none
}
