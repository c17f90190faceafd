// The rig and the shared helpers are in keeper.tests.
import ./building { Building, with_tanks }

// ## A tank that the panel refuses

test "a jammed valve doesn't keep water from the other tower" {
  var rig = rig_of(with_tanks([100, 200]))
  rig.world.roofs[0].is_jammed = true
  rig.run(55m)
  expect rig.tries("A") <= 3 and rig.world.roofs[1].litres > 8000.0 and rig.faults() == ""
}

test "a tank isn't passed over for one pump's refusals, or for starts that went unanswered" {
  var rig = rig_of(with_tanks([100, 3000]))
  rig.world.motors[0].is_tripped = true
  for _ in 0..each(0, 3) {
    rig.loses_starts = true
    while rig.keeper.job() is none { rig.run(5s) }
    rig.loses_starts = false
    rig.run(5s)
  }

  rig.run(2m)
  expect rig.world.history() == "P2>A" and not rig.keeper.is_passed_over(0)
}

test "a refused tank is tried with every pump, and then once in ten checks until it's accepted" {
  var world = with_tanks([1000])
  world.motors = List.filled_by(each(1..=3), at => building.Motor { name: "P{at + 1}" })
  var rig = rig_of(world)
  for _ in 0..2 {
    rig.world.roofs[0].litres = 1000.0
    rig.world.roofs[0].is_jammed = true
    _ = rig.keeper.take_news()
    while not rig.keeper.is_passed_over(0) { rig.run(5s) }
    for retries in 0..3 {
      rig.run(30m - 5s)
      expect rig.tries("A") == max(world.motors.size, 2) + retries
      rig.run(5s)
    }

    rig.world.roofs[0].is_jammed = false
    rig.run(80m)
    expect rig.world.roofs[0].litres > 8900.0
  }
}

test "a pump that's still tripped doesn't get every retry, however long the checks" {
  var rig = rig_of(with_tanks([1000]))
  plan = Site { ..rig.keeper.site, timing: site.Timing { check: 10m } }
  rig.keeper = Keeper.new(plan, Ledger.new())
  for edit motor in rig.world.motors { motor.is_tripped = true }
  rig.run(5m)
  rig.world.motors[1].is_tripped = false
  rig.run(200m)
  expect rig.world.history() == "P2>A"
}

// Gives these answers to the next start and to the keeps that follow, and then `done` to a stop.
fn Rig.answer_fill(edit self, answers: [Answer]) {
  var given = 0
  while given == 0 or @keeper.phase is not :resting(_) {
    if given == answers.size { @keeper.end_fill("the test says so") }
    order = @next_order()
    _ = @send(order)
    @keeper.hear(order, if order is :stop { :done } else { answers[given] }, @uptime())
    if order is not :stop { given += 1 }
  }
}

type Effect = refusal | acceptance | neither

fn times(count: Size, answer: Answer) -> List<Answer> { List.filled(count, answer) }

const effects: List<(List<Answer>, Effect)> = [
  ([:refused], :refusal),
  ([:done, :refused], :refusal),
  ([:done, :unknown, :refused], :refusal),
  (times(36, :done) + times(1, :refused), :refusal),
  (times(37, :done) + times(1, :refused), :acceptance),
  ([:done, :done], :acceptance),
  ([:done, :error], :acceptance),
  ([:error, :refused], :refusal),
  ([:error, :unknown], :refusal),
  (times(9, :error), :refusal),
  ([:error, :done], :acceptance),
  ([:error, :done, :refused], :refusal),
  ([:unknown, :refused], :neither),
  ([:unknown, :error, :refused], :neither),
  (times(9, :unknown), :neither),
  ([:unknown, :done], :acceptance),
]

test "a start adds to a run of refusals, ends it or does neither, by the panel's answers" {
  var rig = rig_of(Building { ..with_tanks([1000]), motors: [building.Motor { name: "P1" }] })
  (answers, effect) = each(effects)
  rig.answer_fill([:refused])
  rig.answer_fill(answers)
  expect rig.keeper.is_passed_over(0) == (effect is :refusal)
  rig.answer_fill([:refused])
  expect rig.keeper.is_passed_over(0) == (effect is not :acceptance)
}

type Few = Int where 1 <= it <= 3
type Allowance = Int where 1 <= it <= 6

// The last tank can be filled, and the others are more urgent. A try of one takes under `each_try`.
fn expect_last_tank_filled(
  failing: [building.Roof],
  pumps: Few,
  starts_per_hour: Allowance,
  each_try: Duration,
) {
  jammed = failing.size
  var world = Building { ..with_tanks(List.filled(jammed, 0) + [3900]), starts_per_hour }
  world.motors = List.filled_by(pumps, at => building.Motor { name: "P{at + 1}" })
  for at, roof in failing {
    world.roofs[at] = building.Roof { ..roof, name: world.roofs[at].name }
  }

  var rig = rig_of(world)

  // It takes these starts to find the jams, which may be more than an hour allows. Every pump tries
  // each, and one may do so twice while the rest are out of starts.
  to_find = jammed * if jammed <= starts_per_hour { max(pumps, 2) } else { pumps + 1 }
  rig.run(63m * (to_find / (pumps * starts_per_hour)) + each_try * (to_find + 1))
  expect rig.world.runs.any(run => run.tank == world.roofs[jammed].name)

  // The retries then cost its fill a few pauses, and no wait for a start.
  rig.run(32m + each_try * 3)
  expect rig.keeper.news.any(line => line.ends_with("the tank is full."))
}

const empty_roof = building.Roof { name: "", litres: 0.0 }

test "however many valves jam, a tank that can be filled gets its start" (
  jammed: Few,
  pumps: Few,
  starts_per_hour: Allowance,
) {
  failing = List.filled(jammed, building.Roof { ..empty_roof, is_jammed: true })
  expect_last_tank_filled(failing, pumps, starts_per_hour, each_try: 1m)
}

type RoundInCheck = Int where 0 <= it <= 36
type ValveFailure = jams | gives_errors | drops_runs(RoundInCheck)

test "however its neighbors' valves fail, a tank that can be filled gets its start" (
  first: ValveFailure,
  second: ValveFailure?,
  pumps: Few,
  starts_per_hour: Allowance,
) {
  var failures: List<ValveFailure> = [first]
  if second is some(failure) { failures.push(failure) }
  failing = failures.map(failure => match failure {
    :jams => building.Roof { ..empty_roof, is_jammed: true }
    :gives_errors => building.Roof { ..empty_roof, gives_errors: true }
    :drops_runs(round) => building.Roof { ..empty_roof, drops_runs_after: 5s * round }
  })

  longest_run = failing.filter_map(roof => roof.drops_runs_after).max() else 0s
  expect_last_tank_filled(failing, pumps, starts_per_hour, each_try: 1m + longest_run)
}

// ## A pump that the panel refuses

test "a tripped pump keeps no tank from a sound one that's short of starts" {
  var world = Building {
    ..thirsty_building([3000, 3100, 3200, 3300]),
    cistern: 50_000.0,
    street: 9000.0,
    starts_per_hour: 1,
  }

  world.motors[0].is_tripped = true
  var rig = rig_of(world), time_dry = [0s; 4]
  for _ in 0..24h / 1m {
    rig.run(1m)
    for at, roof in rig.world.roofs {
      if roof.litres == 0.0 { time_dry[at] += 1m }
    }
  }

  for roof in rig.world.roofs {
    expect rig.world.runs.count(run => run.tank == roof.name) >= 4
  }

  expect time_dry.all(time => time <= 2h) and rig.faults() == ""
}

fn Rig.allow_starts(edit self, pump: Size, starts_per_hour: Allowance) {
  var plan = copy @keeper.site
  plan.pumps[pump].starts_per_hour = starts_per_hour
  @keeper = Keeper.new(plan, @keeper.ledger)
}

test "a fill doesn't give way while only a tripped pump could start" {
  var rig = rig_of(with_tanks([1000, 1100]))
  rig.allow_starts(pump: 1, starts_per_hour: 1)
  rig.world.motors[0].is_tripped = true
  rig.finish_first_run()
  expect rig.world.roofs[0].litres >= 9000.0
  rig.run(70m - rig.world.now)
  expect rig.world.history() == "P2>A P2>B"
}

test "a pump's failure holds up a turn's end however old it is, unless the pump is replaced" {
  var rig = rig_of(with_tanks([3900, 8000]))
  rig.allow_starts(pump: 1, starts_per_hour: 1)
  rig.world.motors[0].is_tripped = true
  rig.run(3h)
  rig.world.motors[0].is_tripped = false
  rig.keeper.ledger.add_run_time("P1", 100h)
  for edit roof in rig.world.roofs { roof.litres = 1000.0 }
  rig.run(5m)
  (is_replaced, history) = each((false, "P2>A P2>B"), (true, "P2>A P2>B P1>A"))
  if is_replaced { rig.planned.replace_pump("P1") }
  rig.run(15m)
  expect rig.world.history() == history
}

test "a tripped pump's spare starts don't let a jammed valve take the sound pump's last" {
  var rig = rig_of(with_tanks([100, 8000]))
  rig.allow_starts(pump: 1, starts_per_hour: 1)
  rig.world.motors[0].is_tripped = true
  rig.world.roofs[0].is_jammed = true
  rig.run(5m)
  rig.world.roofs[1].litres = 3900.0
  rig.run(each(0s, 5m))  // By then B is passed over too, but only for P1.
  rig.hold(:cistern)
  rig.run(1h)
  rig.release(:cistern)
  rig.run(3m)
  expect rig.world.history() == "P2>B"
}

// The last pump is sound, and may be held or out at first.
test "however many pumps are tripped, a sound one only stands idle while they're tried" (
  tripped: Few,
  starts: [Allowance; 2],
  levels: [LowLevel; 4],
  absence: Minutes,
  is_held: Bool,
) {
  var world = Building { ..thirsty_building(levels.map(it => Int(it))), street: 9000.0 }
  world.motors = List.filled_by(tripped + 1, at => building.Motor {
    name: "P{at + 1}",
    is_tripped: at < tripped,
  })

  var rig = rig_of(world)
  for pump in 0..=tripped { rig.allow_starts(pump, starts[pick(pump == tripped)]) }
  sound = "P{tripped + 1}"
  if is_held { rig.hold(:pump(sound)) } else { rig.list(:weak_pump, sound) }
  rig.run(1m * absence)
  if is_held { rig.release(:pump(sound)) } else { rig.keeper.clear(1) }

  // It's wanted if it has a start and a tank is low, or its fill was stopped before it was done.
  var idle = 0s, was_cut_short = false
  for _ in 0..3h / 5s {
    rig.run(5s)
    if rig.world.running() is some(run) {
      was_cut_short = rig.world.roofs.any(roof => roof.name == run.tank and roof.litres < 8900.0)
    }

    has_start = rig.world.runs.count(run => rig.world.now - run.began <= 62m) < starts[0]
    is_wanted = was_cut_short or (has_start and rig.world.roofs.any(roof => roof.litres < 4000.0))
    is_busy = rig.world.running() is not none or rig.keeper.suspicion is not none
    idle = if is_wanted and not is_busy { idle + 5s } else { 0s }
    expect idle <= 40s * (tripped + 1)
  }
}
