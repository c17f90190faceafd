// When it's safe to pump. Every order that runs a pump has to pass here.
import ./gauge { Gauge, Reading }
import ./ledger { Uptime }
import ./site { Cistern, Pump, Tank, Timing }

pub table Hazard | reason: Str {
  tank_stale     | "the tank's reading is stale"
  tank_full      | "the tank is full"
  cistern_stale  | "the cistern's reading is stale"
  reserve        | "the cistern has reached its reserve"
  pump_out       | "it was judged faulty"
  tank_cut_off   | "the tank's line is burst or blocked"
  held           | "it, the tank or the cistern is held"
}

// The tank has a reading that isn't stale, and that's below its full mark.
pub spec fn has_room(tank: Tank, latest: Reading?, now: Uptime, timing: Timing) -> Bool {
  latest is some(level) and now - level.taken < timing.stale and level.litres < tank.full_litres
}

// The cistern has a reading that isn't stale, and that's above its reserve.
pub spec fn has_water(cistern: Cistern, latest: Reading?, now: Uptime, timing: Timing) -> Bool {
  latest is some(level)
    and now - level.taken < timing.stale
    and level.litres > cistern.reserve_litres
}

// The reserve is untouched, even if the pump has run at its rated flow since the latest reading was
// taken, and goes on for this long from now.
pub spec fn spares_reserve(
  cistern: Cistern,
  latest: Reading?,
  pump: Pump,
  run: Duration,
  now: Uptime,
) -> Bool {
  latest is some(level)
    and level.litres * 3_600_000_000 - pump.litres_per_hour * (now - level.taken + run).micros()
      > cistern.reserve_litres * 3_600_000_000
}

// From this level, the pump can run for this long at its rated flow and leave the reserve.
pub spec fn has_enough(cistern: Cistern, litres: Int, pump: Pump, run: Duration) -> Bool {
  (litres - cistern.reserve_litres) * 3_600_000_000 > pump.litres_per_hour * run.micros()
}

pub spec fn all_show_room(tank: Tank, readings: [Reading], now: Uptime, timing: Timing) -> Bool {
  every level in readings {
    if now - level.taken < timing.stale { level.litres < tank.full_litres }
  }
}

pub spec fn all_show_water(
  cistern: Cistern,
  readings: [Reading],
  pump: Pump,
  now: Uptime,
  timing: Timing,
) -> Bool {
  every level in readings {
    if now - level.taken < timing.stale {
      spares_reserve(cistern, level, pump, timing.stale, level.taken)
    }
  }
}

pub fn tank_hazard(tank: Tank, levels: Gauge, now: Uptime, timing: Timing) -> Hazard? {
  claim (result is none) == has_room(tank, levels.readings.last(), now, timing)

  level = levels.fresh(now, timing) else return :tank_stale
  if level.litres >= tank.full_litres { :tank_full } else { none }
}

// Whether the pump could reach the reserve if it ran for this long from now. `counted` is the
// litres pumped since the reading last changed.
pub fn cistern_hazard(
  cistern: Cistern,
  levels: Gauge,
  counted: Int,
  pump: Pump,
  run: Duration,
  now: Uptime,
  timing: Timing,
) -> Hazard? {
  spec latest = levels.readings.last()
  claim if result is none { has_water(cistern, latest, now, timing) }
  claim if has_water(cistern, latest, now, timing) {
    (result is none)
      == (spares_reserve(cistern, latest, pump, run, now)
        and latest is some(it)
        and has_enough(cistern, it.litres - counted, pump, run))
  }

  level = levels.fresh(now, timing) else return :cistern_stale
  spare = level.litres - cistern.reserve_litres
  if spare <= 0 { return :reserve }
  if could_move(pump, spare, now - level.taken + run) { return :reserve }
  if could_move(pump, spare - counted, run) { :reserve } else { none }
}

fn could_move(pump: Pump, litres: Int, time: Duration) -> Bool {
  claim result == (litres * 3_600_000_000 <= pump.litres_per_hour * time.micros())

  (litres * 1h.micros()).ceil_div(pump.litres_per_hour) <= time.micros()
}

// One wild reading mustn't start a pump, so a start goes by every fresh one.
pub fn was_just_full(tank: Tank, levels: Gauge, now: Uptime, timing: Timing) -> Bool {
  claim result == not all_show_room(tank, levels.readings, now, timing)

  levels.readings.any(
    level => now - level.taken < timing.stale and level.litres >= tank.full_litres
  )
}

pub fn was_just_at_reserve(
  cistern: Cistern,
  levels: Gauge,
  pump: Pump,
  now: Uptime,
  timing: Timing,
) -> Bool {
  claim result == not all_show_water(cistern, levels.readings, pump, now, timing)

  least = cistern.reserve_litres + pump.litres_per_hour * timing.lease().micros() / 1h.micros()
  levels.readings.any(level => now - level.taken < timing.stale and level.litres <= least)
}

test "pumping stops just early enough to leave the reserve" {
  cistern = Cistern { sensor: "cistern", reserve_litres: 5000 }
  pump = Pump { name: "P1", litres_per_hour: 3600, starts_per_hour: 6 }
  var levels = Gauge.new(0s)
  expect cistern_hazard(cistern, levels, 0, pump, 30s, 0s, Timing {}) == :cistern_stale
  levels.add(Reading { litres: 5040, taken: 0s }, Timing {})
  expect cistern_hazard(cistern, levels, 0, pump, 30s, 9s, Timing {}) is none
  expect cistern_hazard(cistern, levels, 0, pump, 30s, 10s, Timing {}) == :reserve
  expect cistern_hazard(cistern, levels, 9, pump, 30s, 9s, Timing {}) is none
  expect cistern_hazard(cistern, levels, 10, pump, 30s, 0s, Timing {}) == :reserve
  expect cistern_hazard(cistern, levels, 0, pump, 0s, 30s, Timing {}) == :cistern_stale
}
