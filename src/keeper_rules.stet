// The terms that the keeper's claims are written in. They restate the rules without calling the
// code that applies them, so that one slip can't change both.
part of keeper

// ## Running a pump

// Neither the pump nor the tank's line is listed as out, and by fresh readings the tank has room
// and the cistern has water for a whole lease.
pub spec fn Keeper.is_safe(self, job: Job) -> Bool {
  @can_take_water(job.tank) and @can_run(job.pump, @site.timing.lease())
}

pub spec fn Keeper.can_take_water(self, tank: Int) -> Bool {
  0 <= tank < @site.tanks.size
    and tank < @tanks.size
    and ledger.has_open_line(@ledger.faults, @site.tanks[tank].name)
    and interlock.has_room(
      @site.tanks[tank],
      @tanks[tank].levels.readings.last(),
      @ledger.clock,
      @site.timing,
    )
}

pub spec fn Keeper.can_run(self, pump: Int, run: Duration) -> Bool {
  latest = @cistern.readings.last()
  0 <= pump < @site.pumps.size
    and ledger.is_in_service(@ledger.faults, @site.pumps[pump].name)
    and interlock.has_water(@site.cistern, latest, @ledger.clock, @site.timing)
    and interlock.spares_reserve(@site.cistern, latest, @site.pumps[pump], run, @ledger.clock)
}

// The ledger's latest start is this pump's, and with it the pump is within its allowance.
pub spec fn has_counted(book: Ledger, pump: Pump) -> Bool {
  book.starts.last() is some(start)
    and start.pump == pump.name
    and start.at == book.clock
    and ledger.starts_since(book.starts, pump.name, start.at - 62m) <= pump.starts_per_hour
}
