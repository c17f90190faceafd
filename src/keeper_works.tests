// The rig and the shared helpers are in keeper.tests.
import ./building { Building, with_tanks }

// ## Holds

test "another pump takes over from a held one, even after a restart" {
  var rig = rig_of(with_tanks([1000]))
  rig.run(35s + 5m)
  rig.hold(:pump("P1"))
  rig.run(5s)
  expect rig.world.running() is none
  rig.run(8m)
  expect rig.keeper.ledger.run_time("P1") < rig.keeper.ledger.run_time("P2")
  rig.restart()
  rig.run(1h)
  expect rig.world.history() == "P1>A P2>A P2>A" and rig.faults() == ""
}

test "a dry pump that's held in its check is judged after its release, and then stays out" {
  var rig = rig_of(Building { ..with_tanks([1000]), motors: [building.Motor { name: "P1" }] })
  rig.suffer(:dry)
  rig.run(5m)
  expect rig.keeper.suspicion is not none
  for faults in ["", "dry_running P1"] {
    rig.hold(:pump("P1"))
    rig.run(10m)
    expect rig.faults() == faults
    rig.release(:pump("P1"))
    rig.run(10m)
    expect rig.faults() == "dry_running P1" and rig.keeper.ledger.recent_starts("P1") == 2
  }
}

test "another pump takes over near the reserve from a dry one that's held in its check" {
  var rig = rig_of(Building { ..with_tanks([1000]), cistern: 6300.0 })
  rig.suffer(:dry)
  while not rig.overview().contains("being checked") { rig.run(5s) }
  rig.hold(:pump("P1"))
  rig.run(5m)
  expect rig.world.history() == "P1>A P2>A"
  rig.run(30m)
  expect 5000.0 <= rig.world.cistern <= 5400.0 and rig.keeper.ledger.faults_found == 0
}

type RoundBeforeVerdict = Int where 0 <= it <= 41
type JustEnough = Int where 6300 <= it <= 8000

// The building checks the reserve, which is at risk if a fill that moved water is left out.
test "whenever a pump is held in its check, the tank gets all the spare water and no more" (
  cistern: JustEnough,
  strength: WeakPercent?,
  is_stuck: Bool,
  held_after: RoundBeforeVerdict,
  released_after: RoundBeforeVerdict?,
  is_replaced: Bool,
) {
  var rig = rig_of(Building { ..with_tanks([1000]), cistern: F64(cistern) })
  if is_stuck { rig.world.stuck_reading = F64(cistern) }
  rig.world.motors[0].strength = F64(strength else 0) / 100.0
  rig.finish_first_run()
  rig.run(5s * held_after)
  rig.hold(:pump("P1"))
  rig.world.motors[0].strength = 1.0
  if is_replaced { rig.planned.replace_pump("P1") }
  if released_after is some(rounds) {
    rig.run(5s * rounds)
    rig.release(:pump("P1"))
  }

  rig.run(30m)
  expect rig.faults() == "" or (is_stuck and rig.faults() == stuck)
  if strength is none { expect rig.world.cistern <= 5400.0 }
}

type Spoiler = vessel_held | holds_unreadable | restart | pumping_by_hand | silent_tank

test "a held pump's fill stays in the count if the levels can't show that it was dry" {
  var rig = rig_of(Building { ..with_tanks([1000]), motors: [building.Motor { name: "P1" }] })
  rig.suffer(:dry)
  rig.finish_first_run()
  rig.hold(:pump("P1"))
  rig.run(each(0s, 1m))
  match each(Spoiler.all) {
    :vessel_held => rig.hold(each(Target.cistern, :tank("A")))
    :holds_unreadable => rig.can_read_holds = false
    :restart => rig.restart()
    :pumping_by_hand => rig.link = :refuses_orders
    :silent_tank => rig.world.roofs[0].has_sensor = false
  }

  rig.run(10m)
  expect rig.keeper.counted_litres() == 700
  expect rig.keeper.news.count(line => line.starts_with("The flows won't be judged")) <= 1
}

test "a hold ends a fill or its check unjudged, even if it's released before the next round" {
  var rig = rig_of(with_tanks([1000]))
  failure = each(Failure.all)
  rig.suffer(failure)
  wait = each(4m, 7m)
  rig.run(wait)
  target = each(first_job)
  rig.hold(target)
  if each(false, true) { rig.release(target) }
  rig.run(5s)
  expect rig.world.running()?.pump != "P1"
  if wait == 7m and target is :pump(_) and failure is :dry | :weak {
    expect rig.keeper.suspicion?.is_only_for_count == true
  } else {
    expect rig.keeper.suspicion is none
  }

  rig.run(6m)
  expect rig.faults() == ""
}

test "a fill that a hold ends isn't checked for a leak that the street hid" {
  var rig = rig_of(Building { ..with_tanks([1000]), cistern: 50_000.0, street: 3000.0 })
  rig.world.roofs[0].line_loses = 0.4
  rig.run(10m)
  expect rig.world.running() is not none
  rig.hold(each(first_job))
  rig.run(5m)
  expect rig.faults() == ""
}

test "holding something else disturbs neither a fill nor its check" {
  var rig = rig_of(with_tanks([1000, 8000]))
  failure = each(Failure.all)
  rig.suffer(failure)
  wait = each(2m, 6m)
  rig.run(wait)
  rig.hold(each(Target.tank("B"), :pump("P2"), :pump("A"), :tank("P1")))
  rig.run(8m - wait)
  expect rig.faults() == failure.faults
}

test "clearing a fault releases nothing" {
  var rig = rig_of(with_tanks([1000]))
  rig.list(:weak_pump, "P1")
  rig.hold(:pump("P1"))
  rig.run(5s)
  rig.keeper.clear(1)
  rig.run(5m)
  expect rig.world.history() == "P2>A"
}

test "holding and releasing leave the faults, the starts, the wear and a stuck sensor's count" {
  var rig = stuck_rig([1000], 7000)
  rig.run(20m)
  (was, counted) = (copy rig.keeper.ledger, rig.keeper.counted_litres())
  target = each(first_job)
  rig.hold(target)
  rig.run(10m)
  rig.release(target)
  rig.run(10m)
  book = rig.keeper.ledger
  expect book.faults == was.faults and book.starts == was.starts and book.run_times == was.run_times
  expect rig.faults() == stuck and rig.keeper.counted_litres() == counted
}

test "nothing is pumped while the holds can't be read, and the fill then goes on" {
  var rig = rig_of(with_tanks([3900]))
  rig.run(5m)
  rig.can_read_holds = false
  rig.run(10m)
  rig.can_read_holds = true
  rig.run(5s)
  expect rig.world.history() == "P1>A P2>A"
}

test "each hold and release is logged once, and a hold that stands again after a restart" {
  var rig = rig_of(with_tanks([8000]))
  rig.planned.hold(:cistern, "cleaning")
  rig.hold(:pump("P1"))
  rig.hold(:tank("A"))
  rig.release(:tank("A"))
  rig.run(1m)
  expect rig.keeper.take_news() == [
    "The manager held the cistern (cleaning).",
    "The manager held pump P1.",
    "The manager held tank A.",
    "The manager released tank A.",
    "The panel is answering.",
  ]

  rig.release(:cistern)
  rig.restart()
  rig.run(1m)
  rig.planned = Works.new()
  rig.run(1m)
  expect rig.keeper.take_news() == [
    "The manager released the cistern.",
    "The manager held pump P1.",
    "The panel is answering.",
    "The hold on pump P1 was removed by hand.",
  ]
}

test "a held tank is drained and unplugged, and once released it's filled at its usual draw" {
  var rig = rig_of(with_tanks([4600, 4300]))
  rig.run(4m)
  rig.hold(:tank("A"))
  rig.world.roofs[0].draw = 9000.0
  rig.run(21m)
  rig.world.roofs[0].has_sensor = each(false, true)
  rig.run(45m)
  expect rig.world.history() == "P1>B" and rig.keeper.forecast(rig.can_save) is not none
  rig.world.roofs[0].draw = 500.0
  rig.world.roofs[0].has_sensor = true
  rig.release(:tank("A"))
  rig.run(10s)
  expect rig.world.history() == "P1>B P2>A" and rig.keeper.tower(0)?.draw == 500
  rig.run(1h)
  expect rig.world.history() == "P1>B P2>A" and rig.faults() == ""
}

test "a cistern that's drained while it's held, or may be, is no leak" {
  var rig = rig_of(with_tanks([3000, 6000]))
  rig.hold(:cistern)
  rig.can_read_holds = each(true, false)
  rig.world.street = -15_000.0
  rig.run(30m)
  rig.world.street = 0.0
  rig.release(:cistern)
  rig.can_read_holds = true
  rig.run(1h)
  expect rig.world.history() == "P1>A" and rig.faults() == ""
}

test "a released tank draws its usual amount until it's measured again" {
  var rig = rig_of(with_tanks([8000]))
  rig.world.roofs[0].draw = 3600.0
  rig.run(10m)
  rig.hold(:tank("A"))
  rig.run(each(0s, 5m))
  rig.world.roofs[0].draw = 1440.0
  rig.release(:tank("A"))
  rig.run(1m)
  expect rig.keeper.tower(0)?.draw == 500
  rig.run(1m)
  expect rig.keeper.tower(0)?.draw == 1440
}

test "no tower is measured while the holds can't be read" {
  var rig = Rig { ..rig_of(with_tanks([8000])), can_read_holds: false }
  rig.world.roofs[0].draw = 9000.0
  rig.run(10m)
  expect rig.keeper.tower(0)?.draw == 500
}

test "a released tank waits for its low mark, though it was low before or during the hold" {
  var rig = rig_of(with_tanks([3900]))
  rig.run(5m)
  rig.hold(:tank("A"))
  rig.world.roofs[0].litres = 0.0
  rig.run(5m)
  rig.world.roofs[0].has_sensor = false
  rig.world.roofs[0].litres = 4500.0
  rig.release(:tank("A"))
  rig.run(5s)
  rig.keeper.observe(:tank(0), Reading { litres: 0, taken: rig.uptime() - 3s })  // It came late.
  rig.world.roofs[0].has_sensor = true
  rig.run(58m)
  expect rig.world.history() == "P1>A"
  rig.run(3m)
  expect rig.world.history() == "P1>A P2>A"
}

test "a released tank is no longer passed over, and its refusals are forgotten" {
  var rig = rig_of(with_tanks([1000]))
  rig.world.roofs[0].is_jammed = true
  rig.run(5m)
  expect rig.keeper.is_passed_over(0)
  rig.hold(:tank("A"))
  rig.run(each(0s, 1m))
  rig.world.roofs[0].is_jammed = false
  rig.world.motors[0].is_tripped = true
  rig.release(:tank("A"))
  rig.run(1m)
  expect rig.world.history() == "P2>A"
}

test "holding a tank forgets a start into it that got an error" {
  var rig = rig_of(with_tanks([1000]))
  rig.world.roofs[0].gives_errors = true
  while rig.keeper.job() is none { rig.run(5s) }
  rig.hold(:tank("A"))
  rig.run(1m)
  expect rig.keeper.refusals.jobs.is_empty()
}

test "a stuck sensor isn't listed until the cistern is released" {
  var rig = stuck_rig([1000], 40_000)
  rig.run(35s + 15m - 5s)
  rig.hold(:cistern)
  rig.run(10m)
  expect rig.faults() == ""
  rig.release(:cistern)
  rig.run(10s)
  expect rig.faults() == stuck
}

// What the workers do to a vessel while it's held.
data Work {
  is_cistern: Bool,
  is_first: Bool,
  drain_hundreds: u8,
  shuts_valve: Bool,
  has_sensor: Bool,
  can_read_holds: Bool,
  restarts: Bool,
  rounds: u8,
}

fn Rig.carry_out(edit self, work: Work) {
  at = pick(work.is_first)
  target: Target = if work.is_cistern { :cistern } else { :tank(@world.roofs[at].name) }
  drain = F64(work.drain_hundreds) * 100.0
  @hold(target)
  @can_read_holds = work.can_read_holds
  if work.restarts { @restart() }
  if work.is_cistern {
    @world.street = -drain
    @world.has_cistern_sensor = work.has_sensor
    for edit roof in @world.roofs { roof.is_blocked = work.shuts_valve }
  } else {
    @world.roofs[at].draw = drain
    @world.roofs[at].has_sensor = work.has_sensor
    @world.roofs[at].is_blocked = work.shuts_valve
  }

  @run(5s * Int(work.rounds))
  @world.roofs = @world.roofs.map(roof => building.Roof { name: roof.name, litres: roof.litres })
  @world.street = 0.0
  @world.has_cistern_sensor = true
  @can_read_holds = true
  @release(target)
}

test "nothing done to a held vessel lists a fault, pauses a fill or passes for a draw" (
  story: List<(Pause, Work)>,
) {
  var rig = rig_of(with_tanks([3900, 4100]))
  for (rounds, work) in story {
    rig.run(5s * rounds)
    for at in 0..2 { expect (rig.keeper.tower(at)?.draw else 500) < 600 }
    rig.carry_out(work)
  }

  rig.run(30m)
  expect rig.faults() == "" and not rig.has_paused()
}

// ## Top-ups

fn Rig.is_topping_up(self) -> Bool { @planned.is_topping_up(@keeper.ledger.progress) }

fn topping_rig(take world: Building) -> Rig {
  var rig = rig_of(world)
  rig.planned.ask_for_top_up()
  rig
}

test "a top-up fills each tank in turn, but not one that's nearly full, even across a restart" {
  var rig = topping_rig(with_tanks([7000, 8000, 8700]))
  rig.run(35s + 3m)
  expect rig.keeper.take_news().count(line => line == "A top-up has begun.") == 1
  (restarts, history) = each((false, "P1>A P2>B"), (true, "P1>A P2>A P1>B"))
  if restarts { rig.restart() }
  rig.run(8m)
  expect rig.is_topping_up() and rig.world.roofs[0].litres > 8990.0
  rig.run(2h)
  expect rig.world.history() == history and not rig.is_topping_up()
  expect rig.keeper.news.filter(line => line.contains("top-up")) == ["The top-up has ended."]
}

test "a tank is left if it's within one check of the smallest pump's flow of its full mark" {
  (litres, runs) = each((8699, 1), (8700, 0))
  var rig = topping_rig(unequal_building([litres]))
  rig.world.roofs[0].draw = 0.0
  rig.run(10m)
  expect rig.world.runs.size == runs and not rig.is_topping_up()
}

test "a top-up stops at the reserve, and waits" {
  var rig = topping_rig(Building { ..with_tanks([5000]), cistern: 6500.0 })
  rig.run(30m)
  expect 5000.0 <= rig.world.cistern <= 5400.0 and rig.is_topping_up()
}

test "a held tank leaves the top-up, and waits for its low mark once it's released" {
  var rig = rig_of(with_tanks([7000, 7000]))
  is_held_first = each(true, false)
  if is_held_first { rig.hold(:tank("A")) }
  rig.planned.ask_for_top_up()
  rig.run(each(0s, 10s))
  if not is_held_first { rig.hold(:tank("A")) }
  rig.run(each(0s, 2m, 20m))
  rig.release(:tank("A"))
  rig.run(1h)
  expect rig.world.history() == "P1>B" and not rig.is_topping_up()
}

test "a tank that's released just before a top-up is in it, unless it's nearly full" {
  (litres, history) = each((7000, "P1>A"), (8700, ""))
  var rig = rig_of(with_tanks([litres]))
  rig.hold(:tank("A"))
  rig.run(each(0s, 1m))
  rig.release(:tank("A"))
  rig.planned.ask_for_top_up()
  rig.run(20m)
  expect rig.world.history() == history
}

type Obstacle = cistern_held | pumps_held | stale_reading | jammed_valve

test "a top-up waits for a held cistern or pump, a stale reading or a jammed valve" {
  var rig = topping_rig(with_tanks([7000]))
  match each(Obstacle.all) {
    :cistern_held => rig.hold(:cistern)
    :pumps_held => for pump in ["P1", "P2"] { rig.hold(:pump(pump)) }
    :stale_reading => rig.world.roofs[0].has_sensor = false
    :jammed_valve => rig.world.roofs[0].is_jammed = true
  }

  rig.run(20m)
  expect rig.world.history() == "" and rig.is_topping_up()
}

test "a tank that's cut off, or gone from the site, leaves the top-up for good" {
  var rig = topping_rig(with_tanks([7000]))
  rig.run(2m)
  if each(true, false) {
    rig.list(:burst_line, "A")
  } else {
    _ = rig.world.stop()
    rig.world.roofs[0].name = "Z"
    rig.keeper = Keeper.new(site_of(rig.world), rig.keeper.ledger)
  }

  rig.run(5s)
  rig.keeper.clear(1)
  rig.run(5m)
  expect rig.world.history() == "P1>A" and not rig.is_topping_up()
}

test "asking again begins the top-up afresh" {
  var rig = topping_rig(with_tanks([7000, 8410]))
  rig.run(each(5m, 30m))
  rig.planned.ask_for_top_up()
  rig.run(30m)
  expect rig.world.history() == "P1>A P2>B" and not rig.is_topping_up()
}

// ## Replacements

// P1 has run for 2,000 hours, and P2 for 1,500.
fn worn_rig(take world: Building) -> Rig {
  var rig = rig_of(world)
  rig.keeper.ledger.add_run_time("P1", 2000h)
  rig.keeper.ledger.add_run_time("P2", 1500h)
  rig
}

fn Rig.wear(self) -> List<Duration> { @world.motors.map(it => @keeper.ledger.run_time(it.name)) }

test "a replaced pump gets the fills until its hours catch up" {
  var rig = rig_of(with_tanks([3900]))
  rig.keeper.ledger.add_run_time("P1", 2000h)
  rig.keeper.ledger.add_run_time("P2", 45m)
  rig.planned.replace_pump("P1")
  rig.run(22h)
  expect rig.world.history() == "P1>A P1>A P2>A"
}

test "a pump that's replaced in a fill is charged with none of the time before that" {
  var rig = worn_rig(with_tanks([2500]))
  rig.run(5m)
  rig.link = each(Link.working, Link.loses_answers)
  rig.run(15s)
  rig.link = :working
  rig.planned.replace_pump("P2")
  (is_held, wear) = each((false, 1m), (true, 0s))
  if is_held { rig.hold(:cistern) }
  rig.run(5s + 1m)
  expect rig.world.history() == "P2>A" and rig.wear() == [2000h, wear]
}

test "a replacement disturbs neither a fill nor its check" {
  var rig = rig_of(with_tanks([1000, 8000]))
  failure = each(Failure.all)
  rig.suffer(failure)
  wait = each(2m, 6m)
  rig.run(wait)
  rig.planned.replace_pump("P1")
  rig.run(8m - wait)
  expect rig.faults() == failure.faults
}

test "a replacement earns a pump no more starts" {
  var rig = worn_rig(Building { ..with_tanks([100, 200, 300]), starts_per_hour: 1 })
  for _ in 0..12 {
    rig.planned.replace_pump("P1")
    rig.restart()
    rig.run(5m)
  }

  expect rig.world.history() == "P1>A P2>B"
}

test "a replacement clears no fault, and releases no hold" {
  var rig = worn_rig(with_tanks([2500]))
  if each(true, false) { rig.list(:weak_pump, "P1") } else { rig.hold(:pump("P1")) }
  rig.planned.replace_pump("P1")
  rig.run(5m)
  expect rig.world.history() == "P2>A" and rig.wear()[0] == 0s
}

test "a tank that the panel refuses is tried just as if no pump had been replaced" {
  var rig = worn_rig(with_tanks([2500]))
  rig.world.roofs[0].is_jammed = true
  rig.run(each(40s, 5m))
  var without = copy rig
  rig.planned.replace_pump(each("P1", "P2"))
  for _ in 0..70 {
    rig.run(1m)
    without.run(1m)
    expect rig.keeper.ledger.starts == without.keeper.ledger.starts
    expect rig.keeper.is_passed_over(0) == without.keeper.is_passed_over(0)
  }
}

test "the old pump's flows don't excuse a weak new one, unless its fill is under way" {
  var rig = rig_of(Building { ..with_tanks([3900]), motors: [building.Motor { name: "P1" }] })
  rig.world.motors[0].strength = 0.72
  rig.run(1h)
  rig.world.motors[0].strength = 0.66
  rig.world.roofs[0].litres = 4100.0
  (wait, faults) = each((5m, "weak_pump P1"), (15m, ""))
  rig.run(wait)
  rig.planned.replace_pump("P1")
  rig.run(30m - wait)
  expect rig.faults() == faults and rig.world.history() == "P1>A P1>A"
}

test "a dry new pump isn't taken for a blocked pipe, if the old one showed that it was open" {
  var rig = rig_of(with_tanks([1000, 8000]))
  rig.suffer(:dry)
  rig.run(20m)
  rig.planned.replace_pump("P2")
  rig.world.motors[1].strength = 0.0
  rig.restart()
  rig.run(15m)
  expect rig.faults() == "dry_running P1, dry_running P2"
}

test "a pump is replaced though the keeper's site lacks it" {
  var rig = worn_rig(Building { ..with_tanks([8000]), motors: [building.Motor { name: "P2" }] })
  rig.planned.replace_pump("P1")
  rig.run(5s)
  expect rig.keeper.ledger.run_time("P1") == 0s and rig.wear() == [1500h]
}

type Upkeep = Step where it is :replace_pump | :hold_or_release | :top_up | :restart

test "a pump's hours are what the building saw it run since it was last replaced" (
  story: List<(Upkeep, Details, Pause)>,
) {
  var rig = rig_of(with_tanks([1000, 3000])), fitted = [0s, 0s]
  for (upkeep, details, rounds) in story {
    if upkeep is :replace_pump { fitted[pick(details.is_first)] = rig.world.now + 5s }
    if upkeep is :restart { _ = rig.world.stop() }  // No keeper records the rest of a lease.
    rig.take_step(upkeep, details)
    rig.run(5s * rounds)
    for at, motor in rig.world.motors {
      ran = rig.world.runs
        .filter(run => run.pump == motor.name and run.until > fitted[at])
        .sum(run => (min(run.until, rig.world.now) - max(run.began, fitted[at])).seconds())
      expect rig.wear()[at] == 1s * ran
    }
  }
}
