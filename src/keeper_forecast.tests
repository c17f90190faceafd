// The rig and the shared helpers are in keeper.tests.
import ./building { Building, with_tanks }

// ## The supply

test "the first tower goes dry within the hours that were forecast" {
  cistern = each(5000.0, 12_000.0, 20_000.0, 33_000.0)
  var rig = rig_of(Building { ..with_tanks([4500, each(4400, 6000, 9000)]), cistern })
  rig.world.roofs[0].draw = each(720.0, 1440.0)
  rig.run(10m)
  forecast = rig.keeper.forecast(rig.can_save) else panic("the readings are fresh")
  rig.run(forecast.worst - 1m)
  expect rig.world.roofs.all(roof => roof.litres > 0.0)

  // The forecast leaves out the last 1,200 litres over the reserve. A fill may take 1,100 of them,
  // which last 92 minutes at 720 L/h.
  rig.run(forecast.best - forecast.worst + 94m)
  expect rig.world.roofs.any(roof => roof.litres == 0.0)
}

type PumpState = sound | tripped | unknown_to_panel | out_of_starts | out | held

test "whatever keeps the pumps from starting, a tower lasts to the low end of the supply" (
  states: [PumpState; 2],
  link: Link,
  can_save: Bool,
  litres: LowLevel,
) {
  var rig = Rig {
    ..rig_of(Building { ..with_tanks([litres]), starts_per_hour: 2 }),
    link,
    can_save,
  }

  for at, state in states {
    name = copy rig.world.motors[at].name
    match state {
      :sound => {}
      :tripped => rig.world.motors[at].is_tripped = true
      :unknown_to_panel => rig.world.motors[at].is_unknown = true
      :out_of_starts => for _ in 0..2 { rig.keeper.ledger.record_start(name, 2) }
      :out => rig.list(:weak_pump, name)
      :held => rig.hold(:pump(name))
    }
  }

  rig.run(5m)
  forecast = rig.keeper.forecast(rig.can_save) else panic("the readings are fresh")
  for _ in 0..min(forecast.worst, 3h) / 1m - 1 {
    rig.run(1m)
    expect rig.world.roofs[0].litres > 0.0
  }
}

test "with every pump out, only the tanks' own water counts" {
  var rig = rig_of(with_tanks([1500]))
  for edit motor in rig.world.motors { motor.strength = 0.0 }
  rig.run(1h)
  expect rig.keeper.forecast(rig.can_save) is some(it)
    and it.worst == it.best
    and 115m < it.best <= 2h
}

type Risk = silent_panel | cistern_leak | line_leak | outdraws_one_pump | outdraws_both_pumps

test "the cistern isn't counted on while its water may not arrive" {
  var rig = rig_of(with_tanks([8000]))
  match each(Risk.all) {
    :silent_panel => rig.link = :loses_orders
    :cistern_leak => rig.world.street = -1500.0
    :line_leak => rig.list(:line_leak, "A")
    :outdraws_one_pump => {
      rig = rig_of(unequal_building([8000]))
      rig.world.roofs[0].draw = 7200.0
    }
    :outdraws_both_pumps => rig.world.roofs[0].draw = 14_400.0
  }

  rig.run(20m)
  expect rig.keeper.forecast(rig.can_save) is some(it)
    and it.worst == rig.keeper.tower(0)?.time_left()
}

fn Rig.later_forecast(edit self) -> Forecast {
  @run(1m)
  @keeper.forecast(@can_save) else panic("the readings that count are fresh")
}

test "the supply is as if a held tank weren't there" {
  var rig = rig_of(with_tanks([8000, 100])), without = rig_of(with_tanks([8000]))
  rig.world.roofs[1].has_sensor = each(true, false)
  rig.hold(:tank("B"))
  expect rig.later_forecast() == without.later_forecast()
}

test "the supply is as if a held pump were out" {
  var rig = rig_of(unequal_building([8000])), faulty = rig_of(unequal_building([8000]))
  for pump in ["P1", "P2"] {
    if each(true, false) {
      rig.hold(:pump(pump))
      faulty.list(:weak_pump, pump)
    }
  }

  expect rig.later_forecast() == faulty.later_forecast()
}

test "only the tanks' own water counts while the cistern is held, or the holds can't be read" {
  var rig = rig_of(with_tanks([3000, 6000]))
  rig.world.has_cistern_sensor = each(true, false)
  if each(true, false) { rig.hold(:cistern) } else { rig.can_read_holds = false }
  forecast = rig.later_forecast()
  expect forecast.worst == forecast.best and forecast.best == rig.keeper.tower(0)?.time_left()
}

test "with every tank held the supply is unknown, and a hold's note comes before any other" {
  var rig = rig_of(with_tanks([3000, 6000]))
  rig.world.roofs[0].has_sensor = false
  rig.list(:burst_line, "B")
  rig.list(:weak_pump, "P1")
  for target in [Target.tank("A"), :tank("B"), :pump("P1")] { rig.hold(target) }
  rig.run(1m)
  expect rig.overview() == """
    Supply remaining: unknown, as every tank is held
    Cistern: 40,000 litres, with a reserve of 5,000
    Panel: answering

    Tank  Litres  Draw L/h  Hours
    A          ?         ?      ?  held
    B      5,991       500   11.9  held

    Pump  Hours run  Starts
    P1          0.0  0 of 6  held
    P2          0.0  0 of 6  ready

    """
}
