// A simulated condominium: its water, its pumps and their panel. It knows nothing of the keeper,
// and fails the test whenever the keeper does it harm.

pub const reserve = 5000
pub const low = 4000
pub const rated_flow = 12_000

// Rates are in litres per hour.
pub data Roof {
  name: Text,
  litres: F64,
  full: Int = 9000,
  draw: F64 = 500.0,
  usual_draw: Int = 500,
  line_loses: F64 = 0.0,  // The share of what's pumped that doesn't arrive.
  is_blocked: Bool = false,
  is_jammed: Bool = false,             // The panel refuses every start into it.
  drops_runs_after: Duration? = none,  // The panel then refuses to keep one, and stops its pump.
  gives_errors: Bool = false,          // The panel answers every start into it with an error.
  has_sensor: Bool = true,
}

pub data Motor {
  name: Text,
  rated: Int = rated_flow,
  strength: F64 = 1.0,
  is_tripped: Bool = false,
}

pub data Run { pump: Text, tank: Text, began: Duration, until: Duration }

pub data Building {
  roofs: List<Roof>,
  motors: List<Motor> = [Motor { name: "P1" }, Motor { name: "P2" }],
  cistern: F64 = 40_000.0,
  has_cistern_sensor: Bool = true,
  stuck_reading: F64? = none,  // What that sensor says, whatever the level.
  street: F64 = 0.0,           // It comes in while the cistern has under 50,000 litres.
  starts_per_hour: Int = 6,
  now: Duration = 0s,
  runs: List<Run> = [],
}

// A building with towers A, B and so on, whose tanks have these levels.
pub fn with_tanks(levels: [Int]) -> Building {
  Building {
    roofs: List.filled_by(levels.size, at => Roof {
      name: "ABCDEFGH"[at..at + 1],
      litres: F64(levels[at]),
    }),
  }
}

pub fn Building.cistern_reading(self) -> F64 { @stuck_reading else @cistern }

pub fn Building.running(self) -> Run? {
  run = try @runs.last()
  if run.until > @now { run } else { none }
}

// Each run so far, as in "P1>A P2>B".
pub fn Building.history(self) -> Text { @runs.map(run => "{run.pump}>{run.tank}").join(" ") }

pub fn Building.advance_to(edit self, now: Duration) {
  while @now < now {
    next = min(now, @now + 5s)
    if copy @running() is some(run) { @pump(run, hours(min(next, run.until) - @now)) }
    passed = hours(next - @now)
    for edit roof in @roofs { roof.litres = max(roof.litres - roof.draw * passed, 0.0) }
    @cistern = (@cistern + @street * passed).clamp(0.0, 50_000.0)
    @now = next
  }
}

fn hours(time: Duration) -> F64 { time.float_seconds() / 3600.0 }

fn Building.pump(edit self, run: Run, for_hours: F64) {
  motor = @motors.first_where(motor => motor.name == run.pump) else panic("no such pump")
  edit roof = @roofs.first_where(roof => roof.name == run.tank) else panic("no such tank")
  if roof.is_blocked { return }
  moved = F64(motor.rated) * motor.strength * for_hours
  @cistern -= moved
  roof.litres += moved * (1.0 - roof.line_loses)
  expect @cistern >= F64(reserve)

  // The overflow pipe is two minutes' pumping above the full mark.
  expect roof.litres <= F64(roof.full + rated_flow / 30)
}

// The panel's three orders. Each returns false if it's refused.

pub fn Building.start(edit self, pump: Str, tank: Str, lease: Duration) -> Bool {
  if @running() is not none or @is_tripped(pump) { return false }
  if @roofs.any(roof => roof.name == tank and roof.is_jammed) { return false }
  @runs.push(Run { pump, tank, began: @now, until: @now + lease })
  expect @runs.count(run => run.pump == pump and @now - run.began <= 1h) <= @starts_per_hour
  true
}

pub fn Building.keep(edit self, pump: Str, tank: Str, lease: Duration) -> Bool {
  if not (@running() is some(run) and run.pump == pump and run.tank == tank) { return false }
  ran = @now - @runs[@runs.size - 1].began
  if @roofs.any(roof => roof.name == tank and ran >= (roof.drops_runs_after else forever)) {
    _ = @stop()
    return false
  }

  @runs[@runs.size - 1].until = @now + lease
  true
}

pub fn Building.stop(edit self) -> Bool {
  if @running() is not none { @runs[@runs.size - 1].until = @now }
  true
}

fn Building.is_tripped(self, pump: Str) -> Bool {
  @motors.any(motor => motor.name == pump and motor.is_tripped)
}
