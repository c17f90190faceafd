// These tests run the keeper against the simulated building, with no network between them.
import ./building { Building, with_tanks }
import ./site { Cistern, Litres, Pump, Tank }

fn site_of(world: Building) -> Site {
  Site {
    panel: "panel",
    cistern: Cistern { sensor: "cistern", reserve_litres: building.reserve },
    tanks: world.roofs.map(roof => Tank {
      name: roof.name,
      sensor: "tank",
      low_litres: building.low,
      full_litres: building.full,
      usual_litres_per_hour: 500,
    }),
    pumps: world.motors.map(motor => Pump {
      name: motor.name,
      litres_per_hour: building.rated_flow,
      starts_per_hour: world.starts_per_hour,
    }),
  }
}

type Link = working | loses_orders | loses_answers

pub data Rig {
  world: Building,
  keeper: Keeper,
  link: Link = :working,
  sensor_step: Int = 1,  // The sensors round down to this many litres.
}

pub fn rig_of(take world: Building) -> Rig {
  Rig { keeper: Keeper.new(site_of(world), Ledger.new()), world }
}

fn Rig.reading(self, litres: F64) -> Reading {
  whole = litres.to_int() else panic("a level is a number")
  Reading { litres: Litres(whole - whole % @sensor_step), taken: @world.now }
}

fn Rig.send(edit self, order: Order) -> Answer {
  if @link is :loses_orders { return :unknown }
  is_done = match order {
    :start(job) => @world.start(@world.motors[job.pump].name, @world.roofs[job.tank].name, 30s)
    :keep(job) => @world.keep(@world.motors[job.pump].name, @world.roofs[job.tank].name, 30s)
    :stop => @world.stop()
  }

  if @link is :loses_answers { :unknown } else if is_done { :done } else { :refused }
}

pub fn Rig.run(edit self, time: Duration) {
  for _ in 0..time / 5s {
    @world.advance_to(@world.now + 5s)
    if @world.has_cistern_sensor { @keeper.observe(:cistern, @reading(@world.cistern)) }
    for at, roof in @world.roofs {
      if roof.has_sensor { @keeper.observe(:tank(at), @reading(roof.litres)) }
    }

    answer = @send(@keeper.decide(@world.now, true))
    @keeper.hear(answer, @world.now)
  }
}

test "a tank is filled from its low mark to its full mark" {
  var rig = rig_of(with_tanks([4500, 8000]))
  rig.run(59m)
  expect rig.world.history() == ""
  rig.run(31m)
  expect rig.world.history() == "P1>A" and rig.world.running() is none
  expect rig.world.roofs[0].litres > 8900.0
}

test "the tank that runs out soonest goes first, though it holds more" {
  var rig = rig_of(with_tanks([1000, 3900]))
  rig.world.roofs[1].draw = 3000.0
  rig.link = :loses_orders
  rig.run(5m)
  rig.link = :working
  rig.run(1m)
  expect rig.world.history() == "P1>B"
}

test "a tank that will run out sooner takes over after a quarter of an hour" {
  var rig = rig_of(with_tanks([100, 200]))
  rig.run(15m)
  expect rig.world.history() == "P1>A"
  rig.run(2m)
  expect rig.world.history() == "P1>A P2>B"
}

test "two dry tanks take turns" {
  var rig = rig_of(with_tanks([0, 0]))
  for edit roof in rig.world.roofs { roof.draw = 0.0 }
  rig.run(20m)
  expect rig.world.history() == "P1>A P2>B"
}

test "over three days nobody runs dry, and the pumps wear evenly" {
  var rig = rig_of(with_tanks([5000, 6000, 7000]))
  rig.world.street = 3000.0
  rig.world.roofs[0].draw = 1500.0
  for _ in 0..72 * 4 {
    rig.run(15m)
    expect rig.world.roofs.all(roof => roof.litres > 3000.0)
  }

  (first, second) = (rig.keeper.ledger.run_time("P1"), rig.keeper.ledger.run_time("P2"))
  expect (first - second).abs() < 30m
  expect (first + second).seconds() == rig.world.runs.sum(run => (run.until - run.began).seconds())
}

test "a long fill is shared between the pumps" {
  var rig = rig_of(with_tanks([3000]))
  rig.world.roofs[0].draw = 9000.0
  rig.run(90m)
  expect rig.world.runs.last()?.pump == "P2" and rig.world.running() is not none
}

test "pumping stops at the reserve, and goes on when the street brings water" {
  var rig = rig_of(with_tanks([1000]))
  rig.world.cistern = 7000.0
  rig.run(30m)
  expect rig.world.history() == "P1>A" and 5000.0 < rig.world.cistern < 5150.0
  rig.world.street = 2000.0
  rig.run(30m)
  expect rig.world.history() == "P1>A P2>A"
}

test "pumping stops when a reading goes stale, and goes on when it's back" {
  var rig = rig_of(with_tanks([1000]))
  rig.run(2m)
  if each(true, false) {
    rig.world.roofs[0].has_sensor = false
  } else {
    rig.world.has_cistern_sensor = false
  }

  rig.run(25s)
  expect rig.world.running() is not none
  rig.run(5s)
  expect rig.world.running() is none
  rig.run(1h)
  expect rig.world.history() == "P1>A"
  rig.world.roofs[0].has_sensor = true
  rig.world.has_cistern_sensor = true
  rig.run(5s)
  expect rig.world.history() == "P1>A P2>A"
}

test "one tank's dead sensor doesn't keep water from the others" {
  var rig = rig_of(with_tanks([100, 3000]))
  rig.world.roofs[0].has_sensor = false
  rig.run(1h)
  expect rig.world.history() == "P1>B"
}

test "a sensor that comes and goes can't wear out the pumps" {
  var rig = rig_of(Building { ..with_tanks([100]), starts_per_hour: 3 })
  for minute in 0..60 {
    rig.world.roofs[0].has_sensor = minute % 2 == 0
    rig.run(1m)
  }

  expect rig.world.runs.size == 6
}

test "another pump is tried when the panel won't run one" {
  var rig = rig_of(with_tanks([1000]))
  rig.world.motors[0].is_tripped = true
  rig.run(2m)
  expect rig.world.history() == "P2>A" and rig.keeper.ledger.recent_starts("P1") == 1
}

test "no starts are spent on a panel that doesn't answer" {
  var rig = rig_of(with_tanks([1000]))
  rig.run(2m)
  rig.link = each(Link.loses_orders, Link.loses_answers)
  rig.run(1h)
  expect rig.world.running() is none and rig.keeper.ledger.starts.size == 1
}
