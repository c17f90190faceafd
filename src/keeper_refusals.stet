// How the keeper follows the starts that the panel refuses, so that a tank with a jammed valve is
// passed over, and doesn't use up the starts that the others need.
part of keeper

// A tank that the panel keeps refusing is passed over for this many checks.
const checks_passed_over = 10

// How a start counts for its tank so far. That's only final once its fill has ended, or has run for
// a check.
pub data Trial { job: Job, is_refusal: Bool }

pub data Refusals {
  trial: Trial? = none,                    // Of the latest start, until that's final.
  jobs: Map<Job, Uptime> = Map(),          // When the panel last refused each.
  passed_over: Map<Size, Uptime> = Map(),  // When each tank was last passed over.
  // As this round began, a tank that was waiting had just one start to count on.
  is_last_start_needed: Bool = false,
}

// A tank is forgotten once a start into it passes its trial, or it's held.
fn Refusals.forget(edit self, tank: Size) {
  if @trial?.job.tank == tank { @trial = none }
  _ = @passed_over.swap_remove(tank)
  @jobs.retain((job, _) => job.tank != tank)
}

// Whether the tank was passed over, and isn't to be tried again yet.
fn Refusals.delays_retry(self, tank: Size, now: Uptime, timing: Timing) -> Bool {
  since = @passed_over.get(tank) else return false
  now - since < timing.check * checks_passed_over or @is_last_start_needed
}

// Whether the job's tank was passed over, and its pump is one that was refused there.
fn Refusals.is_retry(self, job: Job) -> Bool { @passed_over.has(job.tank) and @jobs.has(job) }

// ## A start's trial

fn Keeper.has_run_for_check(self, fill: Fill) -> Bool {
  fill.confirmed is some(confirmed) and @now() - confirmed.first > @site.timing.check
}

// Removes the latest start's trial, and returns it as this answer leaves it. A start that went
// unanswered has none unless the panel goes on to say that it's running, since a refusal to keep it
// may only mean that it never arrived.
fn Keeper.take_trial(edit self, order: Order, answer: Answer) -> Trial? {
  trial = @refusals.trial.take()
  :filling(fill) = @phase else return trial
  if @has_run_for_check(fill) { return trial }
  match (fill.confirmed, answer) {
    (_, :done) => Trial { job: fill.job, is_refusal: false }
    (none, :refused | :error) if order is :start(_) => Trial { job: fill.job, is_refusal: true }
    (some(_), :refused) => Trial { job: fill.job, is_refusal: true }
    else => trial
  }
}

fn Keeper.continue_or_settle(edit self, trial: Trial) {
  proved require if @phase is :filling(fill) {
    trial.job == fill.job and trial.is_refusal == (fill.confirmed is none)
  }

  if @phase is :filling(fill) and not @has_run_for_check(fill) {
    @refusals.trial = trial
  } else if trial.is_refusal {
    @record_refusal(trial.job)
  } else {
    @refusals.forget(trial.job.tank)
  }
}

// ## Passing a tank over

fn Keeper.record_refusal(edit self, job: Job) {
  if @refusal_blames_tank(job) {
    @refusals.passed_over[job.tank] = @now()
    @news.push("Passing over {@site.tanks[job.tank].name}, which the panel refuses.")
  }

  @refusals.jobs[job] = @now()
}

// Whether a new refusal of this job has its tank passed over.
fn Keeper.refusal_blames_tank(self, job: Job) -> Bool {
  claim result
    == (@refusals.passed_over.has(job.tank)
      or (@was_refused(job.tank) and every pump in 0..@site.pumps.size {
        if @can_start(pump) { pump == job.pump or @refusals.jobs.has(Job { ..job, pump }) }
      }))

  is_repeat = @refusals.jobs.any((earlier, _) => earlier.tank == job.tank)
  has_tried_all =
    @ready_pumps().all(pump => pump == job.pump or @refusals.jobs.has(Job { ..job, pump }))
  @refusals.passed_over.has(job.tank) or (is_repeat and has_tried_all)
}

// A tank is only passed over for the pumps that were refused on it, so not while another can start.
pub fn Keeper.is_passed_over(self, tank: Size) -> Bool {
  claim result == @is_set_aside(tank)

  @refusals.delays_retry(tank, @now(), @site.timing)
    and @job()?.tank != tank
    and @ready_pumps().all(pump => @refusals.jobs.has(Job { pump, tank }))
}

// Whether trying a refused tank again could leave no start for one that's waiting. Its last start
// with a pump that ran when last told to is needed too, since the others may be tripped.
fn Keeper.needs_last_start(self) -> Bool {
  if @refusals.passed_over.is_empty() { return false }
  ready = @ready_pumps()
  for tank in 0..@tanks.size {
    usable = ready.filter(pump => not @refusals.is_retry(Job { pump, tank }))
    trusted = usable.filter(pump => not @balked.has(pump))
    is_short = @has_one_start(usable) or @has_one_start(trusted)
    if is_short and @waiting(tank) is not none { return true }
  }

  false
}

// Whether these ready pumps have just one start left between them.
fn Keeper.has_one_start(self, ready: [Int]) -> Bool {
  [at] = ready else return false
  @site.pumps[at].starts_per_hour - @ledger.recent_starts(@site.pumps[at].name) == 1
}
