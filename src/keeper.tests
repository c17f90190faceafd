// The keeper's tests run it against the simulated building, with no network between them. This file
// has the rig and the helpers that they share, and the tests of each job are beside its part.
import ./building { Building, with_tanks }
import ./report
import ./site { Cistern, Litres, Pump }

fn site_of(world: Building) -> Site {
  Site {
    panel: "panel",
    cistern: Cistern { sensor: "cistern", reserve_litres: building.reserve },
    tanks: world.roofs.map(roof => Tank {
      name: roof.name,
      sensor: "tank",
      low_litres: building.low,
      full_litres: roof.full,
      usual_litres_per_hour: roof.usual_draw,
    }),
    pumps: world.motors.map(motor => Pump {
      name: motor.name,
      litres_per_hour: motor.rated,
      starts_per_hour: world.starts_per_hour,
    }),
  }
}

type Link = working | loses_orders | loses_answers | refuses_orders

pub data Rig {
  world: Building,
  keeper: Keeper,
  planned: Works = Works.new(),
  can_read_holds: Bool = true,
  link: Link = :working,
  loses_starts: Bool = false,
  can_save: Bool = true,
  sensor_step: Int = 1,     // The sensors round down to this many litres.
  downtime: Duration = 0s,  // The keeper's clock stands still while no keeper runs.
}

pub fn rig_of(take world: Building) -> Rig {
  Rig { keeper: Keeper.new(site_of(world), Ledger.new()), world }
}

fn Rig.uptime(self) -> Uptime { @world.now - @downtime }

fn Rig.reading(self, litres: F64) -> Reading {
  whole = litres.to_int() else panic("a level is a number")
  Reading { litres: Litres(whole - whole % @sensor_step), taken: @uptime() }
}

fn Rig.send(edit self, order: Order) -> Answer {
  if order is :start(job) | :keep(job) {
    expect @can_read_holds and not @planned.is_held(:cistern)
    expect not @planned.is_held(:pump(@world.motors[job.pump].name))
    expect not @planned.is_held(:tank(@world.roofs[job.tank].name))
  }

  if @link is :loses_orders or (@loses_starts and order is :start(_)) { return :unknown }
  if @link is :refuses_orders { return :refused }
  reply = match order {
    :start(job) => @world.start(@world.motors[job.pump].name, @world.roofs[job.tank].name, 30s)
    :keep(job) => @world.keep(@world.motors[job.pump].name, @world.roofs[job.tank].name, 30s)
    :stop => @world.stop()
  }

  if @link is :loses_answers { return :unknown }
  match reply {
    :done => :done
    :refused => :refused
    :error => :error
  }
}

// Plays a round, as far as the keeper's decision.
fn Rig.next_order(edit self) -> Order {
  @world.advance_to(@world.now + 5s)
  if @can_read_holds { @keeper.heed(@planned, @uptime()) } else { @keeper.lose_holds(@uptime()) }
  if @world.has_cistern_sensor {
    @keeper.observe(:cistern, @reading(@world.cistern_reading()))
  }

  for at, roof in @world.roofs {
    if roof.has_sensor { @keeper.observe(:tank(at), @reading(roof.litres)) }
  }

  @keeper.decide(@uptime(), Moment.epoch(), @can_save)
}

pub fn Rig.run(edit self, time: Duration) {
  for _ in 0..time / 5s {
    order = @next_order()
    answer = @send(order)
    @keeper.hear(order, answer, @uptime())
  }
}

// ## Buildings

// P2 is half the size of P1.
fn unequal_building(levels: [Int]) -> Building {
  var world = with_tanks(levels)
  world.motors[1].rated = 6000
  world
}

fn thirsty_building(levels: [Int]) -> Building {
  var world = with_tanks(levels)
  for edit roof in world.roofs {
    roof.draw = 2000.0
    roof.usual_draw = 2000
  }

  world
}

fn stuck_rig(levels: [Int], cistern: Int) -> Rig {
  rig_of(Building { ..with_tanks(levels), cistern: F64(cistern), stuck_reading: F64(cistern) })
}

// ## Acting on the rig

fn Rig.restart(edit self) { @keeper = Keeper.new(@keeper.site, @keeper.ledger) }

fn Rig.finish_first_run(edit self) {
  while @world.runs.is_empty() or @world.running() is not none { @run(5s) }
}

fn Rig.hold(edit self, target: Target) { @planned.hold(target, none) }

fn Rig.release(edit self, target: Target) { expect @planned.release(target) }

// What the first fill involves.
const first_job: List<Target> = [:cistern, :tank("A"), :pump("P1")]

fn Rig.list(edit self, problem: Problem, subject: Str) {
  @keeper.list_fault(Finding { problem, subject, evidence: "" }, Moment.epoch())
}

table Failure | faults: Str      | history: Str {
  dry         | "dry_running P1" | "P1>A P2>A"
  weak        | "weak_pump P1"   | "P1>A P2>A"
  leak        | "line_leak A"    | "P1>A P2>A"
  burst       | "burst_line A"   | "P1>A"
}

fn Rig.suffer(edit self, failure: Failure) {
  match failure {
    :dry => @world.motors[0].strength = 0.0
    :weak => @world.motors[0].strength = 0.5
    :leak => @world.roofs[0].line_loses = 0.5
    :burst => @world.roofs[0].line_loses = 1.0
  }
}

// For one round, the cistern's sensor or A's says this in place of the truth.
fn Rig.misread(edit self, is_cistern: Bool, litres: Litres) {
  vessel: Vessel = if is_cistern { :cistern } else { :tank(0) }
  @keeper.observe(vessel, Reading { litres, taken: @world.now + 5s })
  @run(5s)
}

// ## What the keeper has done

fn Rig.overview(self) -> Text { report.overview(@keeper, @can_save) }

fn Rig.tries(self, tank: Str) -> Int {
  @keeper.news.count(line => line.ends_with("to fill {tank}."))
}

fn Rig.has_paused(self) -> Bool {
  @keeper.news.any(line => line.contains("the flows look wrong"))
}

// The listed faults, as in "weak_pump P1, line_leak A".
fn Rig.faults(self) -> Text {
  @keeper.ledger.faults.map(it => "{it.finding.problem.name} {it.finding.subject}").join(", ")
}

const stuck = "stuck_sensor the cistern"

// A street that holds a full cistern perfectly still looks like a stuck sensor.
fn faults_of_street(street: F64) -> Str {
  if street >= F64(building.rated_flow) { stuck } else { "" }
}

// ## Drawn values

// In rounds.
type Pause = Int where 1 <= it <= 120

type Minutes = Int where 0 <= it <= 90

type LowLevel = Int where 100 <= it <= 4000

// A pump's real flow, as a percentage of its rating.
type WeakPercent = Int where 20 <= it <= 65
type Strength = Int where 100 <= it <= 150

fn pick(is_first: Bool) -> Size {
  if is_first { 0 } else { 1 }
}

// ## Drawn stories

// Each test draws from its own kinds of step, by a `where`. The details are drawn separately, since
// a `where` on cases that hold values gives far less varied stories.
type Step =
  | cistern_sensor
  | tank_sensor
  | sensor_sticks
  | silent_tanks
  | wild_reading
  | link
  | pump
  | lost_prime
  | leak
  | draw
  | street
  | restart
  | outage
  | clear
  | hold_or_release
  | brief_hold
  | top_up
  | replace_pump

// A step uses whichever of these it needs.
data Details {
  is_first: Bool,  // Which of two tanks, pumps or wild readings it is.
  is_sound: Bool,  // Whether the sensor or the pump works from now on.
  number: u8,
  link: Link,
}

fn Rig.take_step(edit self, step: Step, details: Details) {
  (at, number) = (pick(details.is_first), Int(details.number))
  target = first_job[number % 3]
  match step {
    :cistern_sensor => @world.has_cistern_sensor = details.is_sound
    :tank_sensor => @world.roofs[at].has_sensor = details.is_sound
    :sensor_sticks => @world.stuck_reading = @world.cistern_reading()
    :silent_tanks => {
      for edit roof in @world.roofs { roof.has_sensor = false }
      @run(2m)
      for edit roof in @world.roofs { roof.has_sensor = true }
    }
    :wild_reading => @misread(is_cistern: false, litres: if details.is_first { 65_535 } else { 0 })
    :link => @link = details.link
    :pump => @world.motors[at].strength = if details.is_sound { 1.0 } else { 0.3 }
    :lost_prime => @suffer(:dry)
    :leak => @world.roofs[at].line_loses = F64(number % 101) / 100.0
    :draw => @world.roofs[at].draw = F64(number) * 10.0
    :street => @world.street = F64(number) * 100.0
    :restart => @restart()
    :outage => {
      @restart()
      @world.advance_to(@world.now + 5s * number)
      @downtime += 5s * number
    }
    :clear => @keeper.clear(number % 4)
    :hold_or_release => if not @planned.release(target) { @hold(target) }
    :brief_hold => {
      @hold(target)
      @run(1m)
      @release(target)
    }
    :top_up => @planned.ask_for_top_up()
    :replace_pump => @planned.replace_pump(@world.motors[at].name)
  }
}

// ## Anything at all

type Happening = Step
  where it is :cistern_sensor | :tank_sensor | :link | :pump | :leak | :draw | :street | :restart
    | :clear | :hold_or_release | :top_up | :replace_pump

// The building checks the starts, the reserve and the overflow.
test "whatever happens, the building comes to no harm, and recovers" (
  story: List<(Happening, Details, Pause)>,
) {
  var rig = rig_of(Building { ..with_tanks([3900, 500]), cistern: 12_000.0, starts_per_hour: 2 })
  for (happening, details, rounds) in story {
    rig.take_step(happening, details)
    out = rig.world.motors.map(motor => motor.name).filter(name => rig.keeper.ledger.is_out(name))
    cut_off =
      rig.world.roofs.map(roof => roof.name).filter(name => rig.keeper.ledger.is_cut_off(name))
    earlier = rig.world.runs.size
    rig.run(5s * rounds)
    expect not rig.world.runs[earlier..].any(run => out.has(run.pump) or cut_off.has(run.tank))
  }

  // Once all is mended, released and cleared, both towers get their water.
  for target in first_job { _ = rig.planned.release(target) }
  rig.link = :working
  rig.world = Building {
    ..rig.world,
    roofs: rig.world.roofs.map(roof => building.Roof { name: roof.name, litres: roof.litres }),
    motors: rig.world.motors.map(motor => building.Motor { name: motor.name }),
    has_cistern_sensor: true,
    street: 9000.0,
  }

  rig.run(10m)
  for fault in copy rig.keeper.ledger.faults { rig.keeper.clear(fault.number) }
  rig.run(3h)
  expect rig.faults() == "" and rig.world.roofs.all(roof => roof.litres > 3000.0)
}
