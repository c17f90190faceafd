// The rig and the shared helpers are in keeper.tests.
import ./building { Building, with_tanks }

// ## A stuck sensor at the cistern

test "a stuck sensor is listed, and costs neither the reserve nor a pump" {
  var rig = stuck_rig([1000, 3000], 7000)
  rig.run(50m)
  expect 5000.0 <= rig.world.cistern <= 5400.0 and rig.faults() == stuck
}

test "a stuck sensor is listed after five checks of pumping, and the fill goes on" {
  var rig = stuck_rig([1000], 40_000)
  rig.run(35s + 15m - 5s)
  expect rig.faults() == ""
  rig.run(5s)
  expect rig.faults() == stuck and rig.keeper.cistern_level() == 37_000
  rig.finish_first_run()
  expect rig.world.roofs[0].litres >= 9000.0
}

test "a stuck sensor is listed sooner if a check's count stops a pump" {
  (reading, faults) = each((5750.0, stuck), (5650.0, ""))
  var rig = rig_of(Building { ..with_tanks([1000]), cistern: 7000.0 })
  while rig.world.cistern > reading { rig.run(5s) }
  rig.world.stuck_reading = rig.world.cistern
  rig.run(30m)
  expect rig.faults() == faults and rig.world.cistern < 5150.0
}

test "a stuck sensor is listed sooner if its count keeps a pump from starting for a waiting tank" {
  var rig = stuck_rig([1000], 6500)
  rig.run(5m)
  rig.world.roofs[0].litres = 9000.0
  rig.run(30m)
  expect rig.faults() == ""
  rig.world.roofs[0].litres = 3900.0
  rig.run(1m)
  expect rig.faults() == stuck and rig.world.history() == "P1>A"
}

test "a fill that's judged dry or blocked doesn't count" {
  (levels, faults) =
    each(([1000][..], "dry_running P1"), ([1000, 3000][..], "dry_running P1, blocked_line A"))
  var rig = rig_of(Building { ..with_tanks(levels), cistern: 6400.0 })
  rig.suffer(:dry)
  rig.world.roofs[0].is_blocked = levels.size > 1
  rig.run(30m)
  expect rig.faults() == faults and 5000.0 <= rig.world.cistern <= 5400.0
}

test "a failed fill still counts for what arrived, and the fills before it count in full" {
  var rig = stuck_rig([100, 200], 11_000)
  rig.finish_first_run()
  rig.world.motors[0].strength = 0.6
  rig.world.motors[1].strength = each(0.0, 0.1)
  while rig.keeper.ledger.faults.size < 3 { rig.run(5s) }
  rig.world.motors[0].strength = 1.0
  rig.run(30m)
  expect rig.faults() == "{stuck}, dry_running P2, blocked_line B" and rig.world.cistern < 5150.0
}

test "starts that the panel refuses aren't counted" {
  var rig = rig_of(with_tanks([1000]))
  rig.world.roofs[0].is_jammed = true
  rig.run(2h)
  expect rig.keeper.counted_litres() == 0
}

test "the count starts again if the reading changes or its own fault is cleared" {
  var rig = stuck_rig([1000], 7000)
  rig.run(40m)
  rig.list(:line_leak, "A")
  rig.keeper.clear(2)
  rig.world.cistern = 7000.0
  rig.run(10m)
  expect rig.world.history() == "P1>A"
  if each(true, false) { rig.keeper.clear(1) } else { rig.world.stuck_reading = 6999.0 }
  rig.run(1m)
  expect rig.world.history() == "P1>A P2>A" and not rig.keeper.has_stuck_reading()
  rig.run(20m)
  expect rig.faults() == stuck and rig.keeper.has_stuck_reading() and rig.world.cistern < 5150.0
}

test "a sensor that comes unstuck is no leak in the cistern" {
  var rig = stuck_rig([1000], 40_000)
  rig.run(90m)
  rig.world.stuck_reading = none
  rig.run(30m)
  expect rig.faults() == stuck
}

test "a sensor that sticks while it's silent doesn't cost the reserve" {
  var rig = rig_of(Building { ..with_tanks([1000]), cistern: 7010.0 })
  rig.run(1m)
  rig.world.has_cistern_sensor = false
  rig.link = :loses_answers
  rig.world.stuck_reading = rig.world.cistern - 1.0
  rig.run(25s)
  rig.link = :loses_orders
  rig.run(5m)
  rig.world.has_cistern_sensor = true
  rig.link = :working
  rig.run(20m)
  expect rig.faults() == stuck
}

test "a stuck sensor doesn't cost the reserve, though the pumps are a quarter over their rating" {
  var rig = stuck_rig([1000, 3000], 15_000)
  for edit motor in rig.world.motors { motor.strength = 1.25 }
  rig.run(70m)
  expect 5000.0 <= rig.world.cistern <= 5400.0 and rig.faults() == stuck
}

test "a stuck sensor doesn't cost the reserve over hours of strong pumping, even with a restart" {
  var world = Building { ..thirsty_building([500, 500, 500, 500]), stuck_reading: 40_000.0 }
  for edit motor in world.motors { motor.strength = 1.15 }
  var rig = rig_of(world)
  rig.run(100m)
  restarts = each(false, true)
  if restarts { rig.restart() }
  rig.run(140m)
  expect rig.world.cistern >= 5000.0 and (restarts or rig.world.cistern <= 6300.0)
}

// What has really left the cistern, less what the keeper has counted.
fn Rig.uncounted(self) -> F64 {
  @world.cistern_reading() - @world.cistern - F64(@keeper.counted_litres())
}

type Aftermath = wild_reading | impossible_readings | drained_in_hold | new_draw

test "a fill's count isn't moved by a wild sensor, or by what's done to its tank afterward" {
  var rig = stuck_rig([4010], 40_000)
  rig.hold(:pump("P2"))
  rig.world.motors[0].strength = 1.25
  rig.run(1m)
  rig.misread(is_cistern: false, litres: 0)  // This starts the fill.
  rig.run(10m)
  rig.hold(:pump("P1"))
  match each(Aftermath.all) {
    :wild_reading => rig.misread(is_cistern: false, litres: each(0, 9000))
    :impossible_readings => for _ in 0..20 { rig.misread(is_cistern: false, litres: 65_535) }
    :drained_in_hold => {
      rig.hold(:tank("A"))
      rig.world.roofs[0].litres = 0.0
      rig.release(:tank("A"))
    }
    :new_draw => {
      rig.run(1m)
      rig.world.roofs[0].draw = each(-12_000.0, 0.0, 9000.0)
    }
  }

  rig.run(10m)
  expect rig.world.cistern < 37_600.0 and rig.uncounted().abs() < 5.0
}

test "a strong pump's water is counted though its tank's sensor only answers now and then" {
  var rig = stuck_rig([1000], 40_000)
  for edit motor in rig.world.motors { motor.strength = 1.3 }
  (answers_for, silent_for) = (each(5s, 20s), each(55s, 2m))
  for _ in 0..10 {
    rig.world.roofs[0].has_sensor = false
    rig.run(silent_for)
    rig.world.roofs[0].has_sensor = true
    rig.run(answers_for)
  }

  expect rig.world.runs.size >= 5 and rig.uncounted().abs() < 20.0
}

test "a fill that goes dry partway counts for the water that it had brought" {
  var rig = rig_of(with_tanks([1000]))
  rig.hold(:pump("P2"))
  rig.world.motors[0].strength = 1.25
  rig.run(each(0s, 6m, 12m))
  rig.world.stuck_reading = rig.world.cistern
  rig.run(12m - rig.world.now)
  rig.suffer(:dry)
  rig.run(10m)
  expect rig.keeper.ledger.is_out("P1") and -50.0 < rig.uncounted() < 10.0
}

type Upset = Step where it is :sensor_sticks | :cistern_sensor | :link | :outage
type NearReserve = Int where 5000 <= it <= 12_000

// The building checks the reserve.
test "whenever the cistern's sensor sticks, and whatever else fails, the reserve is left" (
  cistern: NearReserve,
  story: List<(Upset, Details, Pause)>,
) {
  var rig = rig_of(Building { ..unequal_building([500, 600]), cistern: F64(cistern) })
  for (upset, details, rounds) in story {
    rig.take_step(upset, details)
    rig.run(5s * rounds)
  }

  rig.world.stuck_reading = rig.world.cistern_reading()
  rig.world.has_cistern_sensor = true
  rig.link = :working
  rig.run(150m)
  expect rig.keeper.spare_litres() == 0
}

type UsualDraw = Int where 1 <= it <= 2500

// Each may cut a fill short, or hide its end from the keeper.
type Break = Step where it is :restart | :silent_tanks | :wild_reading | :brief_hold | :lost_prime

// The building checks the reserve. What's left is the margin for a start, and up to a dry fill for
// each break.
test "however strong the pumps, a stuck sensor's count follows the water that reaches the tanks" (
  strengths: [Strength; 2],
  draws: [UsualDraw; 2],
  is_coarse: Bool,
  sticks_after: u8,
  story: [(Pause, Break?, Details); 5],
) {
  var world = Building { ..with_tanks([500, 600]), cistern: 20_000.0 }
  for at in 0..2 {
    world.motors[at].strength = F64(strengths[at]) / 100.0
    world.roofs[at].draw = F64(draws[at])
    world.roofs[at].usual_draw = draws[at]
  }

  var rig = Rig { ..rig_of(world), sensor_step: if is_coarse { 20 } else { 1 } }
  rig.run(5s * Int(sticks_after))
  rig.world.stuck_reading = rig.world.cistern
  for (rounds, what, details) in story {
    rig.run(15s + 5s * rounds)
    if what is some(it) { rig.take_step(it, details) }
  }

  rig.planned.ask_for_top_up()  // A restart or a hold may have left a tank half full.
  rig.run(150m)
  expect rig.world.cistern < 6300.0 + 800.0 * F64(story.count(((_, what, _)) => what is not none))
}
