// The hours of supply, going by which tanks and pumps the keeper can count on.
part of keeper

// None if every tank is held, or a reading that counts is stale. `can_save` is as for `decide`.
pub fn Keeper.forecast(self, can_save: Bool) -> Forecast? {
  var towers = List<Tower>()
  for at in 0..@tanks.size {
    if not @is_tank_held(at) { towers.push(try @tower(at)) }
  }

  if towers.is_empty() { return none }
  spare = try @spare_litres()
  Forecast {
    worst: supply.worst_time(towers, if can_save and @can_deliver(towers) { spare } else { 0 }),
    best: supply.best_time(towers, spare),
  }
}

// Whether the cistern's water can be counted on to reach the towers in time.
fn Keeper.can_deliver(self, towers: [Tower]) -> Bool {
  is_leaking = @ledger.faults.any(fault => fault.finding.problem is :line_leak | :cistern_leak)
  keeps_up = @slowest_flow() is some(flow) and flow > towers.sum(tower => Int(tower.draw))
  keeps_up and not is_leaking and @last_answer is :done and @will_start_in_time(towers)
}

// Whether a pump that ran when it was last told to will have a start before any tower is dry.
fn Keeper.will_start_in_time(self, towers: [Tower]) -> Bool {
  can_wait = towers.all(tower => tower.time_left() > ledger.start_window)
  for at, pump in @site.pumps {
    if @balked.has(at) or not @is_available(pump) { continue }
    if can_wait or @ledger.may_start(pump.name, pump.starts_per_hour) { return true }
  }

  false
}

fn Keeper.is_available(self, pump: Pump) -> Bool {
  not @ledger.is_out(pump.name) and not @is_pump_held(pump)
}

// None if every pump is out or held.
fn Keeper.slowest_flow(self) -> Flow? {
  available = @site.pumps.filter(pump => @is_available(pump))
  available.map(pump => Int(pump.litres_per_hour)).min()
}

// The cistern's water that an available pump could be started for.
fn Keeper.spare_litres(self) -> Litres? {
  if @is_cistern_held() { return 0 }
  level = try @cistern_level()
  slowest = @slowest_flow() else return 0
  margin = site.litres_rounded_down(slowest, @shortest_run())
  max(level - @site.cistern.reserve_litres - margin, 0)
}
