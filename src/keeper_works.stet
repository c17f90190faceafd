// How the keeper follows the manager's planned works.
part of keeper

// ## Holds

pub fn Keeper.is_tank_held(self, at: Size) -> Bool { @planned.is_held(:tank(@site.tanks[at].name)) }
pub fn Keeper.is_pump_held(self, pump: Pump) -> Bool { @planned.is_held(:pump(pump.name)) }

// It may be, for all that the keeper knows, while the holds can't be read.
fn Keeper.is_cistern_held(self) -> Bool { not @can_read_holds or @planned.is_held(:cistern) }

// Takes the works as they were just read.
pub fn Keeper.heed(edit self, latest: Works, now: Uptime) {
  claim @planned == latest and @can_read_holds
  claim @ledger.starts == old @ledger.starts

  // A fill or a check ends just if something that it involves has been held. But if that's only a
  // pump that looked bad, its check goes on for the count's sake.
  spec since = old @ledger.progress.heeded
  claim if (old self).job_in_hand() is some(job) and was_interrupted(@site, job, latest, since) {
    @phase is not :filling(_)
      and if old @suspicion is some(it)
          and it.measured.least.are_under(70)
          and not was_vessel_held(@site, job, latest, since) {
            @suspicion == Suspicion { ..it, is_only_for_count: true }
          } else {
            @suspicion is none
          }
  } else {
    @phase == old @phase and @suspicion == old @suspicion
  }

  claim @cistern.is_held == works.is_standing(latest.holds, :cistern)

  // A tank that hasn't been held carries on as it was.
  claim every at in 0..@tanks.size {
    works.has_stood_since(latest.holds, :tank(@site.tanks[at].name), since)
      or @keeps_tank(old self, at)
  }

  // A new top-up takes in every tank, and a hold takes its own out.
  claim every tank in @site.tanks {
    @ledger.progress.topping_up.has(tank.name)
      == ((latest.top_up > since or (old @ledger.progress.topping_up).has(tank.name))
        and not works.has_stood_since(latest.holds, :tank(tank.name), max(since, latest.top_up)))
  }

  // A pump's hours begin again just if it has been replaced. Any other's only change if a hold ends
  // its fill, and never fall.
  claim every name: Text {
    if latest.was_replaced_since(name, since) {
      @wear(name) == 0s
    } else if old @phase is :filling(fill)
        and @phase != old @phase
        and @site.pumps[fill.job.pump].name == name {
      @wear(name) >= (old self).wear(name)
    } else {
      @wear(name) == (old self).wear(name)
    }
  }

  claim every at, pump in @site.pumps {
    if latest.was_replaced_since(pump.name, since) {
      @is_just_fitted(at)
    } else {
      @keeps_pump(old self, at)
    }
  }

  // None of these replacements can take effect again, for any keeper that has this ledger.
  claim @ledger.progress.heeded >= since
  claim every _, command in latest.replacements { command <= @ledger.progress.heeded }

  @ledger.advance_to(now)
  heeded = @ledger.progress.heeded
  @news.append(latest.news(@planned, heeded))
  @interrupt_job(latest)
  @heed_replacements(latest)

  if latest.was_held_since(:cistern, heeded) { @cistern.hold() }
  @planned = latest
  @can_read_holds = true
  if not latest.is_held(:cistern) { @cistern.release(@now()) }
  spec book = @ledger
  for at in 0..@tanks.size {
    invariant identical(@ledger, book)
    invariant every tank in 0..@tanks.size {
      works.has_stood_since(latest.holds, :tank(@site.tanks[tank].name), since)
        or @keeps_tank(old self, tank)
    }

    @heed_tank(at)
  }

  topping_up: List<Text> = if latest.top_up > heeded {
    @site.tanks.map(tank => tank.name)
  } else {
    @ledger.progress.topping_up
  }

  @ledger.set_progress(Progress { heeded: max(heeded, latest.last_command), topping_up })
  @narrow_top_up(latest.left_in_top_up(topping_up, heeded))
}

fn Keeper.heed_tank(edit self, at: Size) {
  claim identical(@ledger, old @ledger) and identical(@checked, old @checked)
  claim @tanks[at].levels.is_held == works.is_standing(@planned.holds, :tank(@site.tanks[at].name))

  // Only a tank that has been held starts afresh.
  claim every tank in 0..@tanks.size {
    if tank == at
        and works.has_stood_since(
          @planned.holds,
          :tank(@site.tanks[at].name),
          @ledger.progress.heeded,
        ) {
      @starts_afresh(tank)
    } else {
      @keeps_tank(old self, tank)
    }
  }

  if @planned.was_held_since(:tank(@site.tanks[at].name), @ledger.progress.heeded) {
    @tanks[at].levels.hold()
    @tanks[at].has_run_low = false
    @tanks[at].checked_drift = none
    @refusals.forget(at)
  }

  if not @is_tank_held(at) { @tanks[at].levels.release(@now()) }
}

// Takes the place of `heed` when the works couldn't be read.
pub fn Keeper.lose_holds(edit self, now: Uptime) {
  claim not @can_read_holds

  @ledger.advance_to(now)
  @end_unjudged("the holds can't be read")
  @cistern.hold()
  @can_read_holds = false
  for edit state in @tanks { state.levels.disturb_until(now) }
}

// ## A job that a hold interrupts

// The job whose fill or check is under way.
fn Keeper.job_in_hand(self) -> Job? { @job() else @suspicion?.job }

// The job whose check is under way, unless that's only for the count.
fn Keeper.check_to_judge(self) -> Job? {
  if @suspicion is some(it) and not it.is_only_for_count { it.job } else { none }
}

// Something that the job involves and that's held, or has been since the works were last heeded.
pub fn Keeper.interruption(self, job: Job, latest: Works) -> Target? {
  require job.pump < @site.pumps.size and job.tank < @site.tanks.size

  @held_vessel(job, latest) else @if_held(:pump(@site.pumps[job.pump].name), latest)
}

fn Keeper.held_vessel(self, job: Job, latest: Works) -> Target? {
  @if_held(:cistern, latest) else @if_held(:tank(@site.tanks[job.tank].name), latest)
}

fn Keeper.if_held(self, target: Target, latest: Works) -> Target? {
  if latest.was_held_since(target, @ledger.progress.heeded) { target } else { none }
}

fn Keeper.interrupt_job(edit self, latest: Works) {
  claim if @suspicion is some(it) {
    has_unheld_vessels(@site, it.job, latest)
      and (it.is_only_for_count or is_unheld(@site, it.job, latest))
  }

  job = @job_in_hand() else return
  target = @interruption(job, latest) else return
  reason = "{target.describe()} was held"

  // The levels can still show that the fill was dry, so that it doesn't stay in the count.
  if @suspicion?.pump_looked_bad() == true and @held_vessel(job, latest) is none {
    @call_off_verdict(reason)
  } else {
    @end_unjudged(reason)
  }
}

// Ends any fill. Any check goes on, but only for the count.
fn Keeper.call_off_verdict(edit self, reason: Str) {
  if @check_to_judge() is not none { @news.push("The flows won't be judged: {reason}.") }
  @end_fill(reason)
  if edit @suspicion is some(it) { it.is_only_for_count = true }
}

// Ends any fill, and any check too.
fn Keeper.end_unjudged(edit self, reason: Str) {
  claim every name: Text {
    @wear(name) == (old self).wear(name)
      or (old @phase is :filling(fill) and @site.pumps[fill.job.pump].name == name)
  }

  @call_off_verdict(reason)
  @suspicion = none
}

// ## Top-ups

pub fn Keeper.needs_water(self, at: Size) -> Bool {
  @tanks[at].has_run_low or @ledger.progress.topping_up.has(@site.tanks[at].name)
}

// A tank that's gone from the site's file leaves too.
fn Keeper.review_top_up(edit self) {
  claim every name in @ledger.progress.topping_up {
    (old @ledger.progress.topping_up).has(name)
      and any at, tank in @site.tanks { tank.name == name and @is_worth_topping_up(at) }
  }

  claim every at, tank in @site.tanks {
    if (old @ledger.progress.topping_up).has(tank.name) and @is_worth_topping_up(at) {
      @ledger.progress.topping_up.has(tank.name)
    }
  }

  var remaining = List<Text>()
  for at, tank in @site.tanks {
    if @ledger.progress.topping_up.has(tank.name) and not @leaves_top_up(at) {
      remaining.push(tank.name)
    }
  }

  @narrow_top_up(remaining)
}

fn Keeper.leaves_top_up(self, at: Size) -> Bool {
  claim result == not @is_worth_topping_up(at)

  tank = @site.tanks[at]
  if @ledger.is_cut_off(tank.name) { return true }
  level = @tanks[at].levels.fresh(@now(), @site.timing) else return false
  room = tank.full_litres - level.litres
  if @job()?.tank == at { return room <= 0 }
  room <= site.litres_rounded_down(@site.smallest_flow(), @site.timing.check)
}

fn Keeper.narrow_top_up(edit self, take remaining: List<Text>) {
  if remaining.is_empty() and not @ledger.progress.topping_up.is_empty() {
    @news.push("The top-up has ended.")
  }

  @ledger.set_progress(Progress { ..@ledger.progress, topping_up: remaining })
}

// ## Replacements

fn Keeper.heed_replacements(edit self, latest: Works) {
  claim @differs_only_in_pumps(old self)
  spec since = old @ledger.progress.heeded
  claim every name: Text {
    @wear(name) == if latest.was_replaced_since(name, since) { 0s } else { (old self).wear(name) }
  }

  claim every at, pump in @site.pumps {
    if latest.was_replaced_since(pump.name, since) {
      @is_just_fitted(at)
    } else {
      @keeps_pump(old self, at)
    }
  }

  names = latest.replaced_since(@ledger.progress.heeded)
  for done, name in names {
    invariant @differs_only_in_pumps(old self)
    invariant every it: Text {
      @wear(it) == if names[..done].has(it) { 0s } else { (old self).wear(it) }
    }

    invariant every at, pump in @site.pumps {
      if names[..done].has(pump.name) { @is_just_fitted(at) } else { @keeps_pump(old self, at) }
    }

    @replace_pump(name)
  }
}

// The pump keeps its starts, or saying that it was replaced would let one motor start too often.
fn Keeper.replace_pump(edit self, name: Str) {
  claim @differs_only_in_pumps(old self)
  claim every it: Text {
    @wear(it) == if it == name { 0s } else { (old self).wear(it) }
  }

  claim every at, pump in @site.pumps {
    if pump.name == name { @is_just_fitted(at) } else { @keeps_pump(old self, at) }
  }

  @ledger.reset_run_time(name)
  @news.push("The manager replaced pump {name}.")
  pump = @site.pumps.find_where(it => it.name == name) else return
  @replaced[pump] = @now()
  _ = @balked.swap_remove(pump)

  // The old pump's flows mustn't excuse the new one's, but what's yet to be judged goes on as it
  // was.
  to_judge = @job() else @check_to_judge()
  @checked.retain((job, _) => job.pump != pump or job == to_judge)
}
