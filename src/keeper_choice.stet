// Which tank is filled next, and by which pump.
part of keeper

// A pump that didn't run when it was told to is the last choice for this long.
const balk_memory = 1h

// None if the tank's reading is stale.
pub fn Keeper.tower(self, at: Size) -> Tower? {
  tank = @site.tanks[at]
  levels = @tanks[at].levels
  Tower {
    litres: (try levels.fresh(@now(), @site.timing)).litres,
    full: tank.full_litres,
    draw: supply.expected_draw(tank.usual_litres_per_hour, levels.drift),
    can_be_filled: not @ledger.is_cut_off(tank.name) and not @is_passed_over(at),
  }
}

fn Keeper.tank_hazard(self, at: Size) -> Hazard? {
  interlock.tank_hazard(@site.tanks[at], @tanks[at].levels, @now(), @site.timing)
}

fn Keeper.cistern_hazard(self, pump: Size, run: Duration) -> Hazard? {
  interlock.cistern_hazard(
    @site.cistern,
    @cistern,
    @counted_litres(),
    @site.pumps[pump],
    run,
    @now(),
    @site.timing,
  )
}

// A pump isn't started unless the cistern has water for this long, so that a trickle from the
// street doesn't use up its starts. The extra half lets a pump that beats its rating be judged too.
fn Keeper.shortest_run(self) -> Duration {
  (@site.timing.lease() + @site.timing.settle() + @site.timing.check) * 3 / 2
}

// None unless the tank needs water, and can take it.
fn Keeper.waiting(self, at: Size) -> supply.Waiting? {
  claim (result is not none) == @is_waiting(at)
  claim if result is some(entry) { entry.tank == at and @agrees_with(entry) }

  if @is_tank_held(at) { return none }
  state = @tanks[at]
  tower = try @tower(at)
  if not @needs_water(at) or not tower.can_be_filled or @tank_hazard(at) is not none { return none }

  if interlock.was_just_full(@site.tanks[at], state.levels, @now(), @site.timing) { return none }
  supply.Waiting { tank: at, lasts: tower.time_left(), filled: state.last_filled }
}

fn Keeper.next_tank(self) -> Size? {
  claim (result is not none) == @has_waiting_tank()
  claim if result is some(tank) { @is_most_urgent(tank) }

  var waiting = List<supply.Waiting>()
  for at in 0..@tanks.size {
    invariant every entry in waiting { @agrees_with(entry) }
    invariant every tank in 0..at {
      if @is_waiting(tank) {
        any entry in waiting { entry.tank == tank }
      }
    }

    if @waiting(at) is some(entry) { waiting.push(entry) }
  }

  supply.most_urgent(waiting)?.tank
}

// The pump that has run least, of those that may start. While the panel refuses the tank, each pump
// is tried in turn.
fn Keeper.next_pump(self, tank: Size) -> Size? {
  claim (result is not none) == @has_ready_pump()
  claim if result is some(pump) { @can_run(pump, @site.timing.lease()) }
  claim if result is some(pump) { @can_start(pump) and @is_least_worn(Job { pump, tank }) }

  @ready_pumps().min_by(pump => {
    refused = @refusals.jobs.get(Job { pump, tank }) else -forever
    (refused, @has_just_balked(pump), @ledger.run_time(@site.pumps[pump].name))
  })
}

fn Keeper.ready_pumps(self) -> List<Int> {
  claim every pump in result { @can_start(pump) and @can_run(pump, @site.timing.lease()) }
  claim every pump in 0..@site.pumps.size {
    if @can_start(pump) { result.has(pump) }
  }

  List.filled_by(@site.pumps.size, at => at).filter(at => @is_ready(at))
}

fn Keeper.is_ready(self, at: Size) -> Bool {
  claim result == @can_start(at)
  claim if result { @can_run(at, @site.timing.lease()) }

  pump = @site.pumps[at]
  @ledger.may_start(pump.name, pump.starts_per_hour)
    and not @is_pump_held(pump)
    and not @is_cistern_held()
    and @cistern_hazard(at, @shortest_run()) is none
    and not interlock.was_just_at_reserve(@site.cistern, @cistern, pump, @now(), @site.timing)
}

fn Keeper.has_just_balked(self, pump: Size) -> Bool {
  @balked.get(pump) is some(when) and @now() - when < balk_memory
}
