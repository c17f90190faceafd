// What the manager reads.
import printf
import unicode
import ./gauge { Gauge }
import ./keeper { Keeper }
import ./ledger { Fault }
import ./works { Progress, Target, Works }

// The hours of supply, the levels and the pumps, as the keeper sees them now. `can_save` is false
// while the ledger can't be saved.
pub fn overview(state: Keeper, can_save: Bool) -> Text {
  var tanks: List<List<Text>> = [["Tank", "Litres", "Draw L/h", "Hours", ""]]
  for at in 0..state.tanks.size { tanks.push(tank_row(state, at)) }
  var pumps: List<List<Text>> = [["Pump", "Hours run", "Starts", ""]]
  for at in 0..state.site.pumps.size { pumps.push(pump_row(state, at, can_save)) }

  """
    Supply remaining: {supply_remaining(state, can_save)}
    Cistern: {cistern_level(state)}
    Panel: {state.last_answer.panel_state}

    {unicode.format_table(tanks, [:left, :right, :right, :right])}
    {unicode.format_table(pumps, [:left, :right, :right])}
    """
}

// Ends with a blank line, unless it's empty.
pub fn works_list(planned: Works, progress: Progress) -> Text {
  var text = ""
  for hold in planned.holds.sorted_by(hold => place_in_list(hold.target)) {
    if hold.released is none {
      text.add("Held: {printf.replace_control_chars(hold.describe())}\n")
    }
  }

  if planned.is_topping_up(progress) { text.add("Topping up.\n") }
  if text.is_empty() { text } else { text + "\n" }
}

fn place_in_list(target: Target) -> (Int, Text) {
  match target {
    :cistern => (0, "")
    :tank(name) => (1, name)
    :pump(name) => (2, name)
  }
}

pub fn fault_list(faults: [Fault]) -> Text {
  if faults.is_empty() { return "No suspected faults.\n" }
  var text = "Suspected faults:\n"
  for fault in faults {
    description = printf.replace_control_chars(fault.describe())
    text.add("{fault.number}. {description} Found {date(fault.found)}.\n")
  }

  text
}

pub fn date(moment: Moment) -> Text { "{moment}".first_bytes(19).replace("T", " ") + " UTC" }

// Rounds down, so as never to promise more than there is.
fn hours(time: Duration) -> Text { "{time / 1h}.{time / 6m % 10}" }

fn supply_remaining(state: Keeper, can_save: Bool) -> Text {
  if state.site.tanks.all(tank => state.planned.is_held(:tank(tank.name))) {
    return "unknown, as every tank is held"
  }

  forecast = state.forecast(can_save) else return "unknown, as a reading is stale"
  (worst, best) = (hours(forecast.worst), hours(forecast.best))
  range = if worst == best { worst } else { "{worst} to {best}" }
  "{range} hours, if the street sends no more"
}

fn litres(levels: Gauge) -> Text { levels.latest()?.litres.with_commas() else "?" }

fn cistern_level(state: Keeper) -> Text {
  reserve = state.site.cistern.reserve_litres.with_commas()
  level = match state.cistern_level() {
    none => "{litres(state.cistern)} litres (stale reading)"
    some(counted) if state.has_stuck_reading() => "{counted.with_commas()} litres (stuck reading)"
    some(_) => "{litres(state.cistern)} litres"
  }

  "{level}, with a reserve of {reserve}"
}

fn tank_row(state: Keeper, at: Size) -> List<Text> {
  (name, tank) = (state.site.tanks[at].name, state.tanks[at])
  note = if state.is_tank_held(at) {
    "held"
  } else if state.tower(at) is none {
    "stale reading"
  } else if state.ledger.is_cut_off(name) {
    "cut off by a fault"
  } else if state.is_passed_over(at) {
    "refused by the panel"
  } else if state.job()?.tank == at {
    "filling"
  } else if state.needs_water(at) {
    "waiting for water"
  } else {
    "ok"
  }

  tower = state.tower(at) else return [name, litres(tank.levels), "?", "?", note]
  [name, litres(tank.levels), tower.draw.with_commas(), hours(tower.time_left()), note]
}

fn pump_row(state: Keeper, at: Size, can_save: Bool) -> List<Text> {
  pump = state.site.pumps[at]
  starts = state.ledger.recent_starts(pump.name)
  note = if state.is_pump_held(pump) {
    "held"
  } else if state.ledger.is_out(pump.name) {
    "out of service"
  } else if state.job()?.pump == at {
    "running"
  } else if state.suspicion?.job.pump == at {
    "being checked"
  } else if state.balked.has(at) {
    "didn't run when last told to"
  } else if starts >= pump.starts_per_hour {
    "out of starts for now"
  } else if not can_save {
    "held until the ledger can be saved"
  } else if not state.can_read_holds {
    "off until the holds can be read"
  } else {
    "ready"
  }

  [pump.name, hours(state.ledger.run_time(pump.name)), "{starts} of {pump.starts_per_hour}", note]
}

expect hours(0s) == "0.0" and hours(119m) == "1.9" and hours(30h) == "30.0"
expect date(Moment.from_seconds(90)) == "1970-01-01 00:01:30 UTC"
