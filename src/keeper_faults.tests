// The rig and the shared helpers are in keeper.tests.
import ./building { Building, with_tanks }

// ## Faults

// A building whose tower A needs water, with coarse or fine sensors, and a street that's on or off.
fn varied_rig() -> Rig {
  var rig = rig_of(with_tanks([1000, 8000]))
  rig.sensor_step = each(1, 20)
  rig.world.street = each(0.0, 7000.0)
  rig.world.cistern = 30_000.0
  rig
}

test "each failure is named, whether it's there at the start or comes in the middle of a fill" {
  var rig = varied_rig()
  rig.run(20s * each(0..16))
  failure = each(Failure.all)
  rig.suffer(failure)
  rig.run(30m)
  expect rig.faults() == failure.faults and rig.world.history() == failure.history
}

test "a dry pump is stopped within four minutes, and stays out until it's cleared" {
  var rig = rig_of(with_tanks([1000]))
  rig.world.street = 1000.0
  rig.world.motors[0].strength = 0.0
  rig.run(10m)
  expect rig.world.runs[0].until - rig.world.runs[0].began < 4m

  rig.world.motors[0].strength = 1.0
  rig.run(12h)
  expect rig.world.history() == "P1>A P2>A P2>A"
  rig.keeper.clear(1)
  rig.run(12h)
  expect rig.world.history() == "P1>A P2>A P2>A P1>A" and rig.faults() == ""
}

test "a fill ends at once if its pump or its line is listed as out" {
  var rig = rig_of(with_tanks([1000]))
  rig.run(1m)
  problem = each(Problem.all)
  subject = if problem is :dry_running | :weak_pump { "P1" } else { "A" }
  rig.list(problem, subject)
  rig.run(5s)
  expect (rig.world.running() is not none)
    == (problem is :line_leak | :cistern_leak | :stuck_sensor)
}

test "a rush of showers, or the street's going on or off, is no fault" {
  var rig = varied_rig()
  rig.run(each(1m, 8m))
  rig.world.roofs[0].draw = each(500.0, 6000.0)
  rig.world.street = each(0.0, 7000.0)
  rig.run(40m)
  expect rig.faults() == "" and rig.world.roofs[0].litres > 3000.0
}

test "a street that keeps the cistern full doesn't make a pump look dry" {
  var rig = rig_of(Building { ..with_tanks([1000]), cistern: 50_000.0, street: 20_000.0 })
  rig.run(1h)
  expect rig.faults() == stuck and rig.world.history() == "P1>A"
}

test "a shut valve costs one pump and one tower, and not all of them" {
  var rig = rig_of(with_tanks([1000, 2000]))
  rig.world.roofs[0].is_blocked = true
  rig.run(1h)
  expect rig.faults() == "dry_running P1, blocked_line A" and rig.world.roofs[1].litres > 8000.0
}

test "a second pump that filled the tank, and then weakens, isn't taken for a blocked pipe" {
  var rig = rig_of(with_tanks([3900, 8000]))
  (is_blocked, second) = each((false, "weak_pump P2"), (true, "blocked_line A"))
  rig.world.roofs[0].is_blocked = is_blocked
  rig.world.motors[0].strength = 0.0
  rig.run(1h)
  rig.restart()
  rig.world.motors[1].strength = 0.5
  rig.world.roofs[0].litres = 3900.0
  rig.run(15m)
  expect rig.faults() == "dry_running P1, {second}"
}

test "a pump counts as sound on a line that leaks, or once a check has cleared it" {
  var rig = rig_of(with_tanks([3900, 8000]))
  rig.world.motors[0].strength = 0.0
  while rig.world.runs.size < 2 { rig.run(5s) }
  if each(true, false) { rig.suffer(:leak) } else { rig.world.roofs[0].draw = 6000.0 }
  while rig.world.runs.size < 3 { rig.run(5s) }
  rig.world.motors[1].strength = 0.5
  rig.run(10m)
  expect rig.faults().ends_with("weak_pump P2")
}

test "a valve that's shut later costs one more pump, though the rest have filled its tank" {
  var world = with_tanks([1000, 8000])
  world.motors.push(building.Motor { name: "P3" })
  world.motors[0].strength = 0.0
  var rig = rig_of(world)
  rig.run(1h)
  rig.world.roofs[0].litres = 3900.0
  rig.run(1h)
  expect rig.world.history() == "P1>A P2>A P3>A"
  rig.world.roofs[0].litres = 3900.0
  rig.world.roofs[0].is_blocked = true
  rig.run(30m)
  expect rig.faults() == "dry_running P1, dry_running P3, blocked_line A"
}

// Has this tank need six minutes of water, from whichever pump is chosen, at this strength.
fn Rig.fill_once(edit self, tank: Size, strength: F64) -> Text {
  for edit motor in @world.motors { motor.strength = strength }
  @world.roofs[tank].litres = 3900.0
  earlier = @world.runs.size
  while @world.runs.size == earlier or @world.running() is not none { @run(5s) }
  @can_save = false  // This delays the next start until the check is over.
  @run(5m)
  @world.roofs[tank].litres = F64(@world.roofs[tank].full)
  @run(16m)
  @can_save = true
  @world.runs[earlier].pump
}

type Episode = good_fill(is_first: Bool) | bad_fill(is_dry: Bool) | restart | repair

test "a line is blamed just if the pump that fails there hasn't filled it since another went out" (
  story: [Episode; 6],
) {
  var world = Building { ..with_tanks([5100, 5100]), street: 3000.0 }
  world.roofs = world.roofs.map(roof => building.Roof { ..roof, full: 5100, draw: 0.0 })
  var rig = rig_of(world), has_filled_since = false
  for episode in List.filled(1, Episode.bad_fill(true)) + story[..] {
    listed = copy rig.keeper.ledger.faults
    match episode {
      :good_fill(is_first) => {
        _ = rig.fill_once(pick(is_first), 1.0)
        if is_first { has_filled_since = true }
      }
      :bad_fill(is_dry) => {
        pump = rig.fill_once(0, if is_dry { 0.0 } else { 0.5 })
        fault = copy rig.keeper.ledger.faults[listed.size]
        is_line = not listed.is_empty() and not has_filled_since
        expect fault.finding.subject == if is_line { "A" } else { pump }
        if listed.is_empty() { has_filled_since = false } else { rig.keeper.clear(fault.number) }
      }
      :restart => rig.restart()
      :repair => for fault in listed { rig.keeper.clear(fault.number) }
    }
  }
}

test "each pump is judged by its own rated flow" {
  var rig = rig_of(unequal_building([1000]))
  rig.world.motors[0].strength = 0.5
  rig.run(1h)
  expect rig.faults() == "weak_pump P1" and rig.world.history() == "P1>A P2>A"
}

test "a pump that stopped while the panel was silent isn't taken for dry" {
  var rig = rig_of(with_tanks([1000]))
  rig.run(20s * each(2..16))
  rig.link = :loses_orders
  _ = rig.world.stop()
  rig.run(each(20s, 5m))
  rig.link = :working
  rig.run(10m)
  expect rig.faults() == "" and not rig.has_paused()
}

test "a fill that ends before a pause and a check have passed isn't judged" {
  var rig = rig_of(Building { ..with_tanks([1000]), street: 3000.0 })
  rig.world.roofs[0].line_loses = 0.4
  (lasts, faults) = each((200s, ""), (210s, "line_leak A"))
  rig.run(35s + lasts)
  rig.keeper.end_fill("the test says so")
  rig.run(4m)
  expect rig.faults() == faults
}

test "two dry pumps are both caught" {
  towers = each(1, 2)
  var rig = rig_of(with_tanks(List.filled(towers, 1000)))
  for edit motor in rig.world.motors { motor.strength = 0.0 }
  rig.run(1h)
  expect rig.keeper.ledger.is_out("P1") and rig.keeper.ledger.is_out("P2")
  expect rig.world.runs.size == towers + 1
}

test "nothing is blamed without readings from the pause" {
  var rig = rig_of(with_tanks([1000]))
  rig.world.motors[0].strength = 0.0
  rig.run(270s)
  expect rig.keeper.suspicion is not none
  rig.world.has_cistern_sensor = false
  rig.run(10m)
  expect rig.faults() == "" and rig.keeper.suspicion is none
}

test "a fill that was paused in a rush isn't judged by the levels of an hour later" {
  var rig =
    rig_of(Building { ..with_tanks([4050]), cistern: 50_000.0, street: each(0.0, 20_000.0) })
  rig.run(12m)
  rig.world.roofs[0].draw = 6000.0
  rig.finish_first_run()
  rig.link = :refuses_orders
  rig.run(20m)
  rig.world.roofs[0].draw = 500.0
  rig.run(40m)
  rig.link = :working
  rig.run(20m)
  expect rig.faults() == faults_of_street(rig.world.street) and rig.world.history() == "P1>A P2>A"
}

test "a cistern that falls by itself is listed, and isn't listed again after its repair" {
  var rig = rig_of(Building { ..with_tanks([8000]), street: -1500.0 })
  rig.run(20m)
  expect rig.faults() == "cistern_leak the cistern"
  rig.world.street = 0.0
  rig.keeper.clear(1)
  rig.run(30m)
  expect rig.faults() == ""
}

test "the cistern's leak takes five checks, and over 5% of the smallest pump's flow" {
  (street, faults) = each((-280.0, ""), (-320.0, "cistern_leak the cistern"))
  var rig = rig_of(Building { ..unequal_building([8000]), street })
  rig.run(15m)
  expect rig.faults() == ""
  rig.run(1m)
  expect rig.faults() == faults
}

test "one step of a sensor that has just come back is no leak in the cistern" {
  var rig = rig_of(Building { ..with_tanks([8000]), cistern: 40_006.9, street: -20.0 })
  rig.sensor_step = 20
  rig.world.has_cistern_sensor = false
  rig.run(20m)
  rig.world.has_cistern_sensor = true
  rig.run(20m)
  expect rig.faults() == ""
}

type SmallLoss = Int where 0 <= it <= 300

test "whenever its coarse sensor answers, a cistern that hardly falls isn't listed" (
  loss: SmallLoss,
  story: List<(Pause, u8)>,
) {
  var rig = rig_of(Building { ..with_tanks([9000]), street: -F64(loss) })
  rig.sensor_step = 20
  for (answering, silent) in story {
    rig.world.has_cistern_sensor = true
    rig.run(5s * answering)
    rig.world.has_cistern_sensor = false
    rig.run(5s * Int(silent))
  }

  expect rig.faults() == ""
}

test "pumping by hand isn't taken for a leak in the cistern" {
  var rig = rig_of(with_tanks([8000]))
  rig.run(20m)
  rig.link = :refuses_orders
  rig.world.street = -12_000.0
  rig.run(20m)
  rig.link = :working
  rig.world.street = 0.0
  rig.run(20m)
  expect rig.faults() == ""
}

test "filling a tank by hand doesn't change what its tower is taken to draw" {
  var rig = rig_of(with_tanks([8000]))
  rig.world.roofs[0].draw = 3600.0
  rig.run(20m)
  rig.link = :refuses_orders
  rig.run(5s)
  rig.world.roofs[0].litres = 1000.0
  rig.world.roofs[0].draw = 3600.0 - 12_000.0
  rig.run(15m)
  rig.link = :working
  rig.world.roofs[0].draw = 3600.0
  expect rig.keeper.tower(0)?.draw == 3600
  rig.finish_first_run()
  expect not rig.has_paused()
}

test "a pump that the last keeper left running isn't taken for the street or the tower" {
  var rig = rig_of(with_tanks([1000]))
  rig.run(2m)
  rig.restart()
  rig.link = :loses_orders
  for _ in 0..30 {
    rig.run(5s)
    expect rig.keeper.cistern.drift is none | some(0)
    if rig.keeper.tanks[0].levels.drift is some(drift) { expect (drift + 500).abs() < 100 }
  }
}

// ## Leaks and the street

// The cistern stands at its float valve, and A will need water after six minutes.
fn street_fed_building() -> Building {
  var world = Building { ..with_tanks([4150, 8000]), cistern: 50_000.0, street: 3000.0 }
  world.roofs[0].full = 6000
  world.roofs[0].draw = 1500.0
  world
}

// Expects a leak at A and no other fault, and these flows in its evidence, to within 300 L/h.
fn Rig.expect_leak(self, left: Int, arrived: Int) {
  expect @faults() == "line_leak A"
  evidence = @keeper.ledger.faults[0].finding.evidence.replace(",", "")
  figures = evidence.words().filter_map(word => word.to_int())
  expect (figures[1] - left).abs() <= 300 and (figures[2] - arrived).abs() <= 300
}

test "a leak is listed though the float valve hid the street before the fill" {
  var rig = rig_of(street_fed_building())
  percent = each(40, 30)
  rig.world.roofs[0].line_loses = F64(percent) / 100.0
  rig.world.street = each(3000.0, 1000.0, 2000.0, 6000.0)
  rig.run(40m)
  rig.expect_leak(12_000, 120 * (100 - percent))
  expect not rig.keeper.tanks[0].has_run_low
}

test "a leak is listed in a fill that begins as the keeper starts" {
  var world = Building { ..with_tanks([3000, 3900]), street: 3000.0 }
  world.roofs[0].full = 6000
  world.roofs[0].line_loses = 0.4
  var rig = rig_of(world)
  rig.run(30m)
  rig.expect_leak(12_000, 7200)
  expect rig.world.history() == "P1>A P2>B"
  (first, second) = (rig.world.runs[0], rig.world.runs[1])
  expect first.until - first.began == 15m and second.began - first.until <= 5m
}

test "a listed leak doesn't hold up the next fill" {
  var rig = rig_of(with_tanks([100, 200]))
  rig.world.roofs[0].line_loses = 0.4
  rig.list(:line_leak, "A")
  rig.run(17m)
  expect rig.world.history() == "P1>A P2>B"
}

test "a tower's usual draw doesn't put off finding a leak, once its draw has been measured" {
  var world = with_tanks([4050])
  world.roofs[0].usual_draw = 6000
  world.roofs[0].line_loses = 0.4
  var rig = rig_of(world)
  rig.run(15m)
  rig.expect_leak(12_000, 7200)
}

test "a leak that begins in the middle of a fill is listed after it" {
  var rig = rig_of(street_fed_building())
  rig.run(12m)
  rig.world.roofs[0].line_loses = 0.4
  rig.finish_first_run()
  rig.run(4m)
  rig.expect_leak(12_000, 7200)
}

test "no leak is guessed at while the street holds the cistern at its float valve" {
  var rig = rig_of(Building { ..street_fed_building(), street: each(11_900.0, 20_000.0) })
  rig.world.roofs[0].line_loses = 0.28
  rig.run(40m)
  expect rig.faults() == faults_of_street(rig.world.street) and rig.world.history() == "P1>A"
}

test "a line that loses a fifth or less isn't listed, and costs no start" {
  var rig = rig_of(street_fed_building())
  rig.world.roofs[0].line_loses = each(0.0, 0.2)
  rig.run(4h)
  expect rig.faults() == "" and rig.world.runs.size == 3
}

test "a street that comes on just as a fill ends is no leak" {
  var rig = rig_of(Building { ..street_fed_building(), cistern: 40_000.0, street: 0.0 })
  (strength, line_loses) = each((1.0, 0.0), (1.0, 0.2), (0.72, 0.0), (1.25, 0.0))
  rig.world.motors[0].strength = strength
  rig.world.roofs[0].line_loses = line_loses
  rig.finish_first_run()
  rig.world.street = 6000.0
  rig.run(40m - rig.world.now)
  expect rig.faults() == ""
}

test "a rush of showers that ends with a fill is no leak" {
  var rig = rig_of(street_fed_building())
  rig.world.roofs[0].litres = 4500.0
  rig.world.roofs[0].draw = 6000.0
  rig.world.roofs[0].line_loses = each(0.0, 0.2)
  rig.finish_first_run()
  rig.world.roofs[0].draw = 500.0
  rig.run(10m)
  expect rig.faults() == ""
}

test "coarse sensors tell a leak from a small loss too" {
  var rig = rig_of(Building { ..street_fed_building(), street: 1000.0 * F64(each(0..=8)) })
  rig.sensor_step = 20
  (line_loses, faults) = each((0.4, "line_leak A"), (0.15, ""))
  rig.world.roofs[0].line_loses = line_loses
  rig.run(40m)
  expect rig.faults() == faults
}

test "a street that's off for a few minutes of a fill is no leak" {
  var rig = rig_of(Building { ..street_fed_building(), cistern: 30_000.0, street: 6000.0 })
  rig.run(6m)
  rig.world.street = 0.0
  rig.run(4m)
  rig.world.street = 6000.0
  rig.run(30m)
  expect rig.faults() == "" and rig.world.history() == "P1>A"
}

test "a street that goes off as a leaky fill is paused doesn't make the pump look weak" {
  var rig = rig_of(Building { ..street_fed_building(), cistern: 30_000.0, street: 6000.0 })
  rig.world.roofs[0].line_loses = 0.4
  rig.finish_first_run()
  rig.world.street = 0.0
  rig.run(30m)
  rig.expect_leak(12_000, 7200)
}

test "a listed leak isn't checked over and over, though a strong street makes the pumps look weak" {
  var rig = rig_of(Building { ..street_fed_building(), street: each(6000.0, 9000.0) })
  rig.world.roofs[0].line_loses = 0.4
  rig.run(4h)
  rig.expect_leak(12_000, 7200)
  expect rig.world.runs.size <= 5  // Three fills, and at most one pause for each pump.

  rig.world.motors[0].strength = 0.65
  rig.world.street = 3000.0
  rig.run(4h)
  expect rig.faults() == "line_leak A, weak_pump P1"
}

test "a weak pump that passed for a leak, as the street came on, is caught on its next run" {
  var rig = rig_of(Building { ..street_fed_building(), cistern: 20_000.0, street: 0.0 })
  rig.world.motors[0].strength = 0.5
  rig.finish_first_run()
  rig.world.street = 6000.0
  rig.run(2h)
  expect rig.keeper.ledger.is_out("P1")
}

test "a leak is listed though the pumps beat their rated flow" {
  // At the float valve, a pump's first fill looks as if the street came on as it ended.
  (cistern, street, time) =
    each((30_000.0, 0.0, 15m), (30_000.0, 3000.0, 15m), (50_000.0, 3000.0, 4h))
  var rig = rig_of(Building { ..street_fed_building(), cistern, street })
  for edit motor in rig.world.motors { motor.strength = 1.25 }
  rig.world.roofs[0].line_loses = 0.3
  rig.run(time)
  rig.expect_leak(15_000, 10_500)
}

test "a thirsty tower's fill isn't cut short because the keeper has just started" {
  var world = with_tanks([3900])
  world.roofs[0].draw = 4000.0
  world.roofs[0].usual_draw = 4000
  var rig = rig_of(world)
  rig.run(1h)
  expect rig.world.history() == "P1>A"
}

test "a tower's usual draw hides neither a dry pump nor a burst pipe" {
  var world = with_tanks([1000])
  world.roofs[0].usual_draw = 11_000
  if each(true, false) { world.motors[0].strength = 0.0 } else { world.roofs[0].line_loses = 1.0 }
  var rig = rig_of(world)
  rig.finish_first_run()
  expect rig.world.now < 5m
}

// Up to four fifths of the pump's flow, beyond which the cistern hardly leaves its float valve.
type StreetFlow = Int where 0 <= it <= 9600
type TowerDraw = Int where 0 <= it <= 6000
type LeakPercent = Int where 26 <= it <= 80
type SoundPercent = Int where 0 <= it <= 24

table CisternLevel | litres: F64 {
  at_valve         | 50_000.0
  near_valve       | 49_800.0
  well_below       | 30_000.0
}

// A day on which the street and the towers don't change.
data SteadyDay {
  cistern: CisternLevel,
  street: StreetFlow,
  draw: TowerDraw,
  is_low_at_start: Bool,
  is_other_waiting: Bool,
}

fn SteadyDay.rig(self, loses_percent: Int, usual_draw: Int = 500) -> Rig {
  var world = Building { ..street_fed_building(), cistern: @cistern.litres, street: F64(@street) }
  world.roofs[0].draw = F64(@draw)
  world.roofs[0].usual_draw = usual_draw
  world.roofs[0].line_loses = F64(loses_percent) / 100.0
  world.roofs[0].litres = 5000.0
  var rig = rig_of(world)
  if not @is_low_at_start { rig.run(6m) }
  rig.world.roofs[0].litres = 3000.0
  if @is_other_waiting { rig.world.roofs[1].litres = 3900.0 }
  rig
}

test "a loss of over a quarter is listed within ten minutes, with its true flows" (
  day: SteadyDay,
  percent: LeakPercent,
) {
  var rig = day.rig(percent)
  rig.finish_first_run()
  rig.run(5m)
  if day.is_other_waiting { expect rig.world.runs.size == 2 }
  rig.run(5m)
  rig.expect_leak(12_000, 120 * (100 - percent))
}

test "a loss of under a quarter is never listed" (day: SteadyDay, percent: SoundPercent) {
  var rig = day.rig(percent)
  rig.finish_first_run()
  rig.run(5m)
  if day.is_other_waiting { expect rig.world.runs.size >= 2 }
  rig.run(5m)
  expect rig.faults() == ""
}

test "a weak pump isn't taken for a leak" (day: SteadyDay, percent: WeakPercent) {
  var rig = day.rig(0)
  rig.world.motors[0].strength = F64(percent) / 100.0
  rig.run(10m)
  expect rig.faults() == "weak_pump P1"
}

test "a sound fill isn't paused, if its tower's draw was measured or is its usual one" (
  day: SteadyDay,
  percent: SoundPercent,
) {
  var rig = day.rig(percent, usual_draw: if day.is_low_at_start { max(day.draw, 1) } else { 500 })
  rig.finish_first_run()
  expect not rig.has_paused()
}

test "worn pumps that pass their checks keep a tower in water under a hidden street" {
  var rig = rig_of(Building { ..street_fed_building(), street: 7000.0, starts_per_hour: 2 })
  for edit motor in rig.world.motors { motor.strength = 0.85 }
  rig.world.roofs[0].line_loses = 0.2
  rig.world.roofs[0].draw = 3000.0
  rig.run(6h)
  expect rig.faults() == "" and rig.world.roofs[0].litres > 3000.0
}

test "a pump that passed its check, and then weakens a little, is caught on its second fill" {
  var rig = rig_of(Building { ..street_fed_building(), motors: [building.Motor { name: "P1" }] })
  rig.world.motors[0].strength = 0.72
  rig.run(1h)
  rig.world.motors[0].strength = 0.66
  rig.run(3h)
  expect rig.faults() == "weak_pump P1" and rig.world.runs.size == 3
}

test "a leak isn't checked over and over because a partly hidden street evens out its flows" {
  var world = Building { ..with_tanks([3000]), cistern: 50_000.0, street: 6733.0 }
  for edit motor in world.motors { motor.strength = 0.91 }
  world.roofs[0].line_loses = 0.28
  world.roofs[0].draw = 0.0
  var rig = rig_of(world)
  rig.run(1h)
  expect rig.faults() == "line_leak A" and rig.world.runs.size == 5
}

test "a loss of just a quarter isn't checked over and over" {
  var rig = rig_of(Building { ..with_tanks([5000, 8000]), cistern: 30_000.0 })
  rig.world.roofs[0].line_loses = 0.25
  rig.world.roofs[0].draw = 27.0
  rig.run(6m)
  rig.world.roofs[0].litres = 3000.0
  rig.run(45m)
  expect rig.has_paused() and rig.world.runs.size <= 3
}

type SoundStrength = Int where 72 <= it <= 100
type LossPercent = Int where 0 <= it <= 60

test "on a steady day, a sound pump isn't paused again for what its check has settled" (
  day: SteadyDay,
  strength: SoundStrength,
  percent: LossPercent,
) {
  // A worn pump leaves the cistern at its float valve under a street that's weaker by as much.
  var rig = SteadyDay { ..day, street: max(day.street - 120 * (100 - strength), 0) }.rig(percent)
  for edit motor in rig.world.motors { motor.strength = F64(strength) / 100.0 }
  rig.run(45m)

  // A weak pump can pass for a leak once, so it may take two checks to settle one.
  allowed = if rig.faults() == "" { 1 } else { 2 }
  for pump in ["P1", "P2"] {
    expect not rig.keeper.ledger.is_out(pump)
    expect rig.keeper.news.count(line => line.contains("{pump}: the flows look wrong")) <= allowed
  }
}

test "whatever the street does, a sound fill isn't paused and nothing is blamed" (
  cistern: CisternLevel,
  story: List<(StreetFlow, Pause)>,
) {
  var rig = rig_of(Building { ..street_fed_building(), cistern: cistern.litres })
  for (street, rounds) in story {
    rig.world.street = F64(street)
    rig.run(5s * rounds)
  }

  rig.run(10m)
  expect rig.faults() == ""
  expect not rig.has_paused()
}

test "whenever a street that was measured changes, a leak isn't blamed on the pump" (
  first: StreetFlow,
  second: StreetFlow,
  rounds: Pause,
  percent: LeakPercent,
) {
  var rig = rig_of(Building { ..street_fed_building(), cistern: 30_000.0, street: F64(first) })
  rig.world.roofs[0].line_loses = F64(percent) / 100.0
  rig.run(4m + 5s * rounds)
  rig.world.street = F64(second)
  rig.run(75m)
  expect rig.faults() == "line_leak A"
}

// ## A water shortage

// The cistern is nearly at its reserve, and A's line loses everything.
fn shortage_rig(street: Int, strength: Int) -> Rig {
  var rig = rig_of(Building { ..with_tanks([1000, 3000]), cistern: 5500.0, street: F64(street) })
  for edit motor in rig.world.motors { motor.strength = F64(strength) / 100.0 }
  rig.suffer(:burst)
  rig
}

test "in a shortage, a burst pipe is cut off after its first fill" {
  var rig = shortage_rig(street: 1000, strength: each(115, 125))
  for _ in 0..12h / 1m {
    rig.run(1m)
    expect rig.world.roofs[1].litres > 0.0
  }

  expect rig.tries("A") == 1 and rig.faults() == "burst_line A"
  expect rig.world.roofs[1].litres > 7000.0
}

test "a pump only starts with six minutes of water above the reserve" {
  (cistern, history) = each((6150.0, ""), (6200.0, ""), (6201.0, "P1>A"), (6250.0, "P1>A"))
  var rig = rig_of(Building { ..with_tanks([1000]), cistern })
  rig.run(30m)
  expect rig.world.history() == history
  expect history == "" or 5000.0 <= rig.world.cistern <= 5400.0
}

type Trickle = Int where 300 <= it <= 3000

test "however little the street sends, the first fill is long enough to show a line's fault" (
  street: Trickle,
  strength: Strength,
  is_burst: Bool,
) {
  var rig = shortage_rig(street, strength)
  failure: Failure = if is_burst { :burst } else { :leak }
  rig.suffer(failure)
  rig.finish_first_run()
  rig.run(4m)
  expect rig.faults() == failure.faults
}

// ## A tank that has run dry

// Beyond this, so little stays in a dry tank that it looks like a burst pipe.
type HeavyDraw = Int where 1 <= it <= 9600

// A's tank has been empty for a while, so its level doesn't show what its tower would draw.
fn dry_rig(draw: HeavyDraw, usual_draw: Int) -> Rig {
  var world = with_tanks([0])
  world.roofs[0].draw = F64(draw)
  world.roofs[0].usual_draw = usual_draw
  var rig = Rig { ..rig_of(world), link: :loses_orders }
  rig.run(20m)
  rig.link = :working
  rig
}

test "a tank that runs dry again while it's watched is no leak, and is paused once at most" {
  var rig = dry_rig(600 * each(1..=16), usual_draw: 500)
  rig.sensor_step = each(1, 20)
  rig.run(50m)
  expect rig.faults() == "" and rig.world.runs.size <= 2
}

test "a dry tank's fill is paused once at most, though the float valve hides the street too" {
  var rig = dry_rig(each(4000, 8000, 9600), usual_draw: 500)
  rig.world.cistern = 50_000.0
  rig.world.street = each(3000.0, 6000.0, 9000.0)
  rig.run(50m)
  expect rig.faults() == "" and rig.world.runs.size <= 2
}

test "a pump that weakens after a dry tank's pause is still caught" {
  var rig = dry_rig(8000, usual_draw: 500)
  rig.run(20m)
  rig.world.motors[1].strength = 0.5
  rig.run(10m)
  expect rig.faults() == "weak_pump P2"
}

test "a dry tank's sound fill isn't paused, if its tower draws its usual amount" (draw: HeavyDraw) {
  var rig = dry_rig(draw, usual_draw: draw)
  rig.run(30m)
  expect not rig.has_paused() and rig.world.history() == "P1>A"
}

test "each failure is named when the tank is dry too" {
  var rig = dry_rig(each(500, 3000), usual_draw: each(500, 3000))
  failure = each(Failure.all)
  rig.suffer(failure)
  rig.run(70m)
  expect rig.faults() == failure.faults
}

test "whatever a dry tank's tower usually draws, its leak is listed with its true flows" {
  var rig = dry_rig(each(500, 3000), usual_draw: each(500, 3000, 9000))
  percent = each(30, 50)
  rig.world.roofs[0].line_loses = F64(percent) / 100.0
  rig.finish_first_run()
  rig.run(10m)
  rig.expect_leak(12_000, 120 * (100 - percent))
}

// ## A tower whose draw changes

// A's tower draws this much until its fill begins, and then only its usual amount.
fn Rig.rush_until_fill(edit self, draw: Int) {
  @world.roofs[0].litres = F64(building.low + draw / 10)
  @world.roofs[0].draw = F64(draw)
  while @world.runs.is_empty() { @run(5s) }
  @world.roofs[0].draw = 500.0
}

test "a listed leak that bursts doesn't drain the cistern because a rush has ended" {
  var rig = rig_of(with_tanks([5000]))
  rig.list(:line_leak, "A")
  rig.suffer(:burst)
  rig.rush_until_fill(2500)
  rig.run(4h)
  expect rig.world.cistern > 38_000.0 and rig.faults() == "line_leak A, burst_line A"
}

test "a dry pump is stopped within four minutes, though its tank was just drained" {
  var rig = rig_of(with_tanks([5000]))
  rig.suffer(:dry)
  rig.rush_until_fill(each(9500, 12_000))
  rig.finish_first_run()
  expect rig.world.runs[0].until - rig.world.runs[0].began < 4m
}

test "a sensor that drops to 0 while another tank is filled is found to be stuck" {
  var rig = rig_of(with_tanks([3000, 5000]))
  rig.run(10m)
  rig.world.roofs[1].has_sensor = false
  for _ in 0..1h / 5s {
    rig.keeper.observe(:tank(1), rig.reading(0.0))
    rig.run(5s)
  }

  expect rig.faults() == "burst_line B"
}

test "a steady tower that takes all of a sound fill's water costs no start" {
  var rig = rig_of(Building { ..with_tanks([5000]), cistern: 50_000.0, street: each(0.0, 9000.0) })
  rig.world.roofs[0].draw = each(10_500.0, 12_000.0, 12_500.0)
  rig.run(2h)
  expect rig.faults() == "" and not rig.has_paused() and rig.world.history() == "P1>A P2>A"
}

// Six minutes into A's fill, its tower draws this much for this long.
fn rushed_rig(street: Int, draw: Int, lasts: Duration) -> Rig {
  var rig = rig_of(Building { ..with_tanks([4050]), cistern: 50_000.0, street: F64(street) })
  rig.run(12m)
  rig.world.roofs[0].draw = F64(draw)
  rig.run(lasts)
  rig.world.roofs[0].draw = 500.0
  rig.run(15m)
  rig
}

test "a rush of showers that lasts a few minutes is no fault" {
  rig = rushed_rig(each(0, 20_000), draw: 6000, lasts: each(2m, 5m))
  expect rig.faults() == faults_of_street(rig.world.street)
}

type AnyStreet = Int where 0 <= it <= 24_000

// One that ends just as the pump stops moves the levels exactly as a leak would.
test "a rush is no fault, unless it ends within a minute of the pump's stop" (
  street: AnyStreet,
  draw: HeavyDraw,
  rounds: Pause,
) {
  rig = rushed_rig(street, draw, 5s * rounds)
  if (rig.world.runs[0].until - (12m + 5s * rounds)).abs() <= 1m { return }

  // The level then falls by a litre or less in five checks, so the reading may stand still.
  if 11_996 <= street < 12_000 and rig.faults() == stuck { return }
  expect rig.faults() == faults_of_street(rig.world.street)
}

// Up to what an open drain, or a failing sensor, may show.
type AnyDraw = Int where 500 <= it <= 30_000

fn Rig.time_pumped(self) -> Duration {
  1s * @world.runs.sum(run => (min(run.until, @world.now) - run.began).seconds())
}

// It takes one turn at most to doubt the flows, and two short runs of each pump to judge them.
test "whatever the tower drew before, pumping that brings no water comes to an end" (
  draw: AnyDraw,
  works_for: Minutes,
  listed_leak: LeakPercent?,
  is_burst: Bool,
) {
  var rig = rig_of(Building { ..with_tanks([5000]), cistern: 50_000.0 })
  if listed_leak is some(percent) {
    rig.world.roofs[0].line_loses = F64(percent) / 100.0
    rig.list(:line_leak, "A")
  }

  rig.rush_until_fill(draw)
  rig.world.roofs[0].draw = F64(draw)
  rig.run(1m * works_for)
  rig.world.roofs[0].draw = 500.0
  if is_burst {
    rig.suffer(:burst)
  } else {
    for edit motor in rig.world.motors { motor.strength = 0.0 }
  }

  earlier = rig.time_pumped()
  rig.run(2h)
  expect rig.time_pumped() - earlier <= 75m
}
