// A simulated condominium: its water, its pumps and their panel. It knows nothing of the keeper,
// and fails the test whenever the keeper does it harm.

pub const reserve = 5000
pub const low = 4000
pub const rated_flow = 12_000

// Rates are in litres per hour.
pub data Roof {
  name: Text,
  litres: F64,
  full: Int = 9000,
  draw: F64 = 500.0,
  usual_draw: Int = 500,
  line_loses: F64 = 0.0,  // The share of what's pumped that doesn't arrive.
  is_blocked: Bool = false,
  is_jammed: Bool = false,             // The panel refuses every start into it.
  drops_runs_after: Duration? = none,  // The panel then refuses to keep one, and stops its pump.
  gives_errors: Bool = false,          // The panel answers every start into it with an error.
  has_sensor: Bool = true,
}

pub data Motor {
  name: Text,
  rated: Int = rated_flow,
  strength: F64 = 1.0,
  is_tripped: Bool = false,  // The panel refuses every start of it.
  is_unknown: Bool = false,  // The panel answers any order to run it with an error.
}

pub data Run { pump: Text, tank: Text, began: Duration, until: Duration }

pub data Building {
  roofs: List<Roof>,
  motors: List<Motor> = [Motor { name: "P1" }, Motor { name: "P2" }],
  cistern: F64 = 40_000.0,
  has_cistern_sensor: Bool = true,
  stuck_reading: F64? = none,  // What that sensor says, whatever the level.
  street: F64 = 0.0,           // It comes in while the cistern has under 50,000 litres.
  starts_per_hour: Int = 6,
  now: Duration = 0s,
  runs: List<Run> = [],
}

// A building with towers A, B and so on, whose tanks have these levels.
pub fn with_tanks(levels: [Int]) -> Building {
  Building {
    roofs: List.filled_by(levels.size, at => Roof {
      name: "ABCDEFGH"[at..at + 1],
      litres: F64(levels[at]),
    }),
  }
}

pub fn Building.cistern_reading(self) -> F64 { @stuck_reading else @cistern }

pub fn Building.running(self) -> Run? {
  run = try @runs.last()
  if run.until > @now { run } else { none }
}

// Each run so far, as in "P1>A P2>B".
pub fn Building.history(self) -> Text { @runs.map(run => "{run.pump}>{run.tank}").join(" ") }

pub fn Building.advance_to(edit self, now: Duration) {
  while @now < now {
    next = min(now, @now + 5s)
    if copy @running() is some(run) { @pump(run, hours(min(next, run.until) - @now)) }
    passed = hours(next - @now)
    for edit roof in @roofs { roof.litres = max(roof.litres - roof.draw * passed, 0.0) }
    @cistern = (@cistern + @street * passed).clamp(0.0, 50_000.0)
    @now = next
  }
}

fn hours(time: Duration) -> F64 { time.float_seconds() / 3600.0 }

fn Building.pump(edit self, run: Run, for_hours: F64) {
  motor = @motor(run.pump)
  edit roof = @roof(run.tank)
  if roof.is_blocked { return }
  moved = F64(motor.rated) * motor.strength * for_hours
  @cistern -= moved
  roof.litres += moved * (1.0 - roof.line_loses)
  expect @cistern >= F64(reserve)

  // The overflow pipe is two minutes' pumping above the full mark.
  expect roof.litres <= F64(roof.full + rated_flow / 30)
}

// ## The panel

pub table Reply | status: u16 {
  done          | 200
  refused       | 409
  error         | 500
}

pub fn Building.start(edit self, pump: Str, tank: Str, lease: Duration) -> Reply {
  if @motor(pump).is_unknown or @roof(tank).gives_errors { return :error }
  if @running() is not none or @motor(pump).is_tripped or @roof(tank).is_jammed { return :refused }
  @runs.push(Run { pump, tank, began: @now, until: @now + lease })
  expect @runs.count(run => run.pump == pump and @now - run.began <= 1h) <= @starts_per_hour
  :done
}

pub fn Building.keep(edit self, pump: Str, tank: Str, lease: Duration) -> Reply {
  if @motor(pump).is_unknown { return :error }
  if not (@running() is some(run) and run.pump == pump and run.tank == tank) { return :refused }
  if @now - @runs[@runs.size - 1].began >= (@roof(tank).drops_runs_after else forever) {
    _ = @stop()
    return :refused
  }

  @runs[@runs.size - 1].until = @now + lease
  :done
}

pub fn Building.stop(edit self) -> Reply {
  if @running() is not none { @runs[@runs.size - 1].until = @now }
  :done
}

fn Building.motor(self, name: Str) -> read Motor {
  @motors.first_where(motor => motor.name == name) else panic("no such pump")
}

fn Building.roof(self, name: Str) -> edit Roof {
  @roofs[@roofs.find_where(roof => roof.name == name) else panic("no such tank")]
}
