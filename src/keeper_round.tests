// The rig and the shared helpers are in keeper.tests.
import ./building { Building, with_tanks }

// ## Filling

test "a tank is filled from its low mark to its full mark" {
  var rig = rig_of(with_tanks([4500, 8000]))
  rig.run(59m)
  expect rig.world.history() == ""
  rig.run(31m)
  expect rig.world.history() == "P1>A" and rig.world.running() is none
  expect rig.world.roofs[0].litres > 8900.0
}

test "the tank that runs out soonest goes first, though it holds more" {
  var rig = rig_of(with_tanks([1000, 3900]))
  rig.world.roofs[1].draw = 3000.0
  rig.link = :loses_orders
  rig.run(5m)
  rig.link = :working
  rig.run(1m)
  expect rig.world.history() == "P1>B"
}

test "a tank that will run out sooner takes over after a quarter of an hour" {
  var rig = rig_of(with_tanks([100, 200]))
  rig.run(15m)
  expect rig.world.history() == "P1>A"
  rig.run(2m)
  expect rig.world.history() == "P1>A P2>B"
}

test "of tanks that stay dry, the one that was filled longest ago goes first" {
  var world = with_tanks([0, 0, 0])
  for edit roof in world.roofs {
    roof.draw = 9000.0
    roof.usual_draw = 9000
  }

  var rig = rig_of(world)
  rig.run(2h)
  expect rig.world.runs[..6].map(run => run.tank).join("") == "ABCABC"
}

test "two dry tanks take turns" {
  var rig = rig_of(with_tanks([0, 0]))
  for edit roof in rig.world.roofs { roof.draw = 0.0 }
  rig.run(20m)
  expect rig.world.history() == "P1>A P2>B"
}

test "over three days nobody runs dry, and the pumps wear evenly" {
  var rig = rig_of(with_tanks([5000, 6000, 7000]))
  rig.world.street = 3000.0
  rig.world.roofs[0].draw = 1500.0
  for _ in 0..72 * 4 {
    rig.run(15m)
    expect rig.world.roofs.all(roof => roof.litres > 3000.0)
  }

  (first, second) = (rig.keeper.ledger.run_time("P1"), rig.keeper.ledger.run_time("P2"))
  expect (first - second).abs() < 30m
  expect (first + second).seconds() == rig.world.runs.sum(run => (run.until - run.began).seconds())
}

test "a long fill is shared between the pumps" {
  var rig = rig_of(with_tanks([5000]))
  rig.world.roofs[0].draw = 9000.0
  rig.run(90m)
  expect rig.world.history() == "P1>A P2>A" and rig.world.running() is not none
}

test "a fill goes on past its turn while no pump can start the next" {
  var world = Building { ..with_tanks([100, 200]), starts_per_hour: 1 }
  world.motors.truncate(1)
  world.roofs[0].draw = 9000.0
  world.roofs[0].usual_draw = 9000
  var rig = rig_of(world)
  rig.run(62m)
  expect rig.world.history() == "P1>A" and rig.world.running() is not none
  rig.run(5m)
  expect rig.world.history() == "P1>A P1>B"
}

test "pumping stops at the reserve, and goes on when the street brings water" {
  var rig = rig_of(with_tanks([1000]))
  rig.world.cistern = 7000.0
  rig.run(30m)
  expect rig.world.history() == "P1>A" and 5000.0 < rig.world.cistern < 5150.0
  rig.world.street = 2000.0
  rig.run(45m)
  expect rig.world.history() == "P1>A P2>A"
}

test "whenever the keeper dies, the lease ends above the reserve" {
  var rig = rig_of(Building { ..with_tanks([1000]), cistern: 6400.0 })
  rig.run(7m - 5s * each(0..8))  // It would stop the pump in the round after seven minutes.
  expect rig.world.running() is not none
  rig.world.has_cistern_sensor = false
  rig.run(5s * each(0..6))
  rig.world.advance_to(1h)
  expect 5000.0 <= rig.world.cistern < 5150.0
}

test "pumping stops when a reading goes stale, and goes on when it's back" {
  var rig = rig_of(with_tanks([1000]))
  rig.run(2m)
  if each(true, false) {
    rig.world.roofs[0].has_sensor = false
  } else {
    rig.world.has_cistern_sensor = false
  }

  rig.run(25s)
  expect rig.world.running() is not none
  rig.run(5s)
  expect rig.world.running() is none
  rig.run(1h)
  expect rig.world.history() == "P1>A"
  rig.world.roofs[0].has_sensor = true
  rig.world.has_cistern_sensor = true
  rig.run(5s)
  expect rig.world.history() == "P1>A P2>A"
}

test "one tank's dead sensor doesn't keep water from the others" {
  var rig = rig_of(with_tanks([100, 3000]))
  rig.world.roofs[0].has_sensor = false
  rig.run(1h)
  expect rig.world.history() == "P1>B"
}

test "a sensor that comes and goes can't wear out the pumps" {
  var rig = rig_of(Building { ..with_tanks([100]), starts_per_hour: 3 })
  for minute in 0..60 {
    rig.world.roofs[0].has_sensor = minute % 2 == 0
    rig.run(1m)
  }

  expect rig.world.runs.size == 6
}

test "another pump is tried when the panel won't run one" {
  var rig = rig_of(with_tanks([1000]))
  rig.world.motors[0].is_tripped = true
  rig.run(2m)
  expect rig.world.history() == "P2>A" and rig.keeper.ledger.recent_starts("P1") == 1
}

test "another pump is tried when the panel gives an error for one" {
  var rig = rig_of(Building { ..with_tanks([1000]), starts_per_hour: 60 })
  rig.world.motors[0].is_unknown = true
  rig.run(2m)
  expect rig.world.history() == "P2>A"
}

test "a pump that the panel wouldn't run is the last choice for an hour" {
  var rig = rig_of(with_tanks([3900]))
  rig.world.motors[0].is_tripped = true
  rig.run(2m)
  rig.world.motors[0].is_tripped = false
  (time, history) = each((58m, "P2>A P2>A"), (59m, "P2>A P1>A"))
  rig.run(time)
  rig.world.roofs[0].litres = 3900.0
  rig.run(5s)
  expect rig.world.history() == history
}

test "a pump that has run since the panel refused it is no longer the last choice" {
  var rig = rig_of(with_tanks([100, 200]))
  rig.world.motors[0].is_tripped = true
  rig.world.motors[1].is_tripped = true
  rig.run(80s)
  expect rig.keeper.balked.keys() == [0, 1]
  rig.world.motors[0].is_tripped = false
  rig.run(1m)
  expect rig.world.history() == "P1>B" and rig.keeper.balked.keys() == [1]
}

test "no starts are spent on a panel that doesn't answer" {
  var rig = rig_of(with_tanks([1000]))
  rig.run(2m)
  rig.link = each(Link.loses_orders, Link.loses_answers)
  rig.run(1h)
  expect rig.world.running() is none and rig.keeper.ledger.starts.size == 1
}

test "whatever the panel does, the log's last word on it is soon true" (
  story: List<(Link, Pause)>,
) {
  var rig = rig_of(with_tanks([1000]))
  for (link, rounds) in story {
    rig.link = link
    rig.run(30s + 5s * rounds)
    state = match link {
      :working => "answering"
      :refuses_orders => "refusing orders"
      :loses_orders | :loses_answers => "not answering"
    }

    expect rig.keeper.news.last_where(line => line.starts_with("The panel is"))
      == "The panel is {state}."
  }
}

// ## Wild readings

test "a wild reading starts no pump at the reserve, or into a full tank" {
  (cistern, tank, is_cistern, wild) = each((5010.0, 1000, true, 65_535), (40_000.0, 9000, false, 0))
  var rig = rig_of(Building { ..with_tanks([tank]), cistern })
  rig.world.roofs[0].draw = 0.0
  rig.run(1m)
  rig.misread(is_cistern, wild)
  rig.run(1m)
  expect rig.world.history() == ""
}

test "a sensor's wildest readings can't crash the keeper" {
  var rig = rig_of(with_tanks([1000]))
  rig.run(1m)
  rig.world.roofs[0].has_sensor = false
  rig.run(10s)
  start = rig.world.now
  rig.keeper.observe(:tank(0), Reading { litres: 0, taken: start })
  rig.keeper.observe(:tank(0), Reading { litres: 100_000_000, taken: start + 1us })
  rig.keeper.observe(:tank(0), Reading { litres: 0, taken: start + 100s })
  for i in 1..=20 {
    rig.keeper.observe(:cistern, Reading { litres: 40_000, taken: start + 5s * i })
  }

  rig.keeper.hear(:keep(Job { pump: 0, tank: 0 }), :done, start + 100s)
  expect rig.keeper.decide(start + 100s, Moment.epoch(), true) is :keep(_)
}
