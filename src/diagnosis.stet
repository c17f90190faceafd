// Tells a bad pump from a bad pipe, by comparing the water that leaves the cistern with the water
// that arrives.
import ./ledger { Problem }
import ./site { Flow, Rate }

// How fast the cistern's level and the tank's were rising.
pub data Rates { cistern: Flow, tank: Flow }

pub data Flows { rated: Rate, left: Flow, arrived: Flow }

// What a check measured, and whether the one before it showed the same problem.
pub data Checked { flows: Flows, is_repeat: Bool }

// Whether one of a tank's rates is above another by more than its sensor's steps could explain.
pub fn is_clearly_above(rate: Flow, other: Flow, rated: Rate) -> Bool { (rate - other) * 5 > rated }

// The street and the tower move the levels too, so the pump's part is the difference between how
// they move with it and without it.
pub fn flows(rated: Rate, pumping: Rates, idle: Rates) -> Flows {
  left = idle.cistern - pumping.cistern
  arrived = pumping.tank - idle.tank

  // If the tank got just the rated flow, then any more that seems to have left is likelier a street
  // that was off meanwhile. Only the cistern's own fall can show otherwise.
  got_rated_flow = (arrived - rated).abs() * 20 < rated
  Flows {
    rated,
    left: if got_rated_flow { min(left, max(rated, -pumping.cistern)) } else { left },
    arrived,
  }
}

pub fn Flows.least(self, other: Flows) -> Flows {
  Flows { rated: @rated, left: min(@left, other.left), arrived: min(@arrived, other.arrived) }
}

// The most that the pump can be taken to move. It may beat its rated flow into a low tank.
fn Flows.capacity(self) -> Flow { max(@rated, @left) }

// How far off a measured flow may be.
fn Flows.tolerance(self) -> Flow { @rated / 10 }

// Whether the tank got less than the pump's whole flow, so that a leak can't be ruled out.
pub fn Flows.fell_short(self) -> Bool { @arrived < @capacity() - @tolerance() }

// Whether this is as little as a dry pump or a burst pipe would show.
pub fn Flows.is_trickle(self, flow: Flow) -> Bool { flow * 100 < @rated * 15 }

// Whether the cistern shows a pump at work, and about what that pump can move arrives.
pub fn Flows.add_up(self) -> Bool {
  @problem() is none and not @is_trickle(@left) and @arrived <= @capacity() + @tolerance()
}

// Whether the pump does its work and the line is open, though it may leak.
pub fn Flows.are_sound(self) -> Bool { @problem() is none | some(:line_leak) }

// Whether the tank gets about as much as when a check found nothing wrong with the pump.
pub fn Flows.are_as_checked(self, checked: Checked) -> Bool {
  @arrived * 10 >= checked.flows.arrived * 9 and match checked.flows.problem() {
    none => true
    // If just what leaves now arrives, a single check that found a leak may have been wrong.
    some(:line_leak) => checked.is_repeat or (@left - @arrived).abs() * 20 > @rated
    else => false
  }
}

// Whether a good pump delivered just what it took.
fn Flows.is_balanced(self) -> Bool {
  @problem() is none and (@left - @arrived).abs() <= @tolerance()
}

// The flows to judge a fill by, given how they measure against the levels' drift before it, and
// against their drift after it. Only `after` counts a street that the float valve had shut off. But
// it's wrong if the street or the tower changed as the pump stopped, so `before` sets its bounds.
// `earlier` is the `after` of this pump's last check on this tank, since what repeats is no
// accident.
pub fn reconcile(before: Flows, after: Flows, earlier: Flows?) -> Flows {
  // Whatever the levels do after one fill, they show no leak if three quarters of the rated flow
  // arrived, and no more than a quarter was seen to be lost.
  claim if earlier is none
      and before.arrived * 4 >= before.rated * 3
      and (before.left - before.arrived) * 4 <= before.rated {
    (result.left - result.arrived) * 4 <= result.rated
  }

  // They never make a pump look worse than it does by the levels after it stopped.
  claim result.rated == before.rated
  claim if result.are_under(70) { Flows { ..after, rated: before.rated }.are_under(70) }

  // If a sound pump's loss of over a quarter shows by the levels both before and after, it stands.
  claim if before.show(:line_leak)
      and (min(before.left, after.left) - max(before.arrived, after.arrived)) * 4 > before.rated {
    (result.left - result.arrived) * 4 > result.rated
  }

  capacity = max(before.capacity(), earlier?.left else 0)
  if after.left > capacity + before.tolerance() and before.is_balanced() { return before }
  Flows { ..before, left: min(after.left, capacity), arrived: max(after.arrived, before.arrived) }
}

// Both levels show under this percentage of the pump's rated flow.
pub spec fn Flows.are_under(self, percent: Int) -> Bool {
  @left * 100 < @rated * percent and @arrived * 100 < @rated * percent
}

// The evidence for each fault that flows can show, as README.md gives it.
pub spec fn Flows.show(self, problem: Problem) -> Bool {
  is_burst = @arrived * 100 < @left * 15
  match problem {
    :dry_running => @are_under(15)
    :weak_pump => @are_under(70) and not @are_under(15)
    :burst_line => not @are_under(70) and is_burst
    :line_leak => not @are_under(70) and not is_burst and (@left - @arrived) * 4 > @rated
    :blocked_line | :cistern_leak | :stuck_sensor => false
  }
}

pub fn Flows.problem(self) -> Problem? {
  claim every problem: Problem { (result == problem) == @show(problem) }

  // A pump is never blamed while either level shows it moving 70% of its rated flow, however little
  // arrives, and it's always blamed otherwise.
  claim (result is some(:dry_running | :weak_pump))
    == (@left * 10 < @rated * 7 and @arrived * 10 < @rated * 7)

  // A sound pump on a sound line raises no alarm, even if each flow is measured a tenth wrong.
  claim if (@left - @rated).abs() * 10 <= @rated and (@arrived - @rated).abs() * 10 <= @rated {
    result is none
  }

  // Losing over a quarter of the rated flow never goes unnoticed.
  claim if (@left - @arrived) * 4 > @rated { result is not none }

  // A leak hides water from the tank, and the street's float valve hides it from the cistern, so
  // the pump gets credit for the larger.
  moved = max(@left, @arrived)
  if moved * 100 < @rated * 15 { return :dry_running }
  if moved * 100 < @rated * 70 { return :weak_pump }
  if @arrived * 100 < @left * 15 { return :burst_line }
  if (@left - @arrived) * 100 > @rated * 25 { :line_leak } else { none }
}

pub fn Flows.evidence(self, pump: Str, tank: Str) -> Text {
  "{pump} should move {@rated.with_commas()} L/h; {@left.with_commas()} L/h left the cistern and "
    + "{@arrived.with_commas()} L/h reached {tank}"
}

// `drift` is the cistern's, with every pump off. The sensors are chosen to measure a pump's flow,
// so that sets the smallest loss that they can show.
pub fn is_cistern_leaking(drift: Flow, smallest_pump: Rate) -> Bool { -drift * 20 > smallest_pump }

fn problem_with(left: Flow, arrived: Flow) -> Problem? {
  Flows { rated: 1000, left, arrived }.problem()
}

expect problem_with(149, 149) == :dry_running
expect problem_with(-20, -300) == :dry_running
expect problem_with(150, 0) == :weak_pump
expect problem_with(699, 699) == :weak_pump
expect problem_with(700, 700) is none
expect problem_with(0, 1000) is none
expect problem_with(1000, 750) is none
expect problem_with(1000, 749) == :line_leak
expect problem_with(1000, 150) == :line_leak
expect problem_with(1000, 149) == :burst_line
expect is_cistern_leaking(-51, 1000) and not is_cistern_leaking(-50, 1000)

expect flows(1000, Rates { cistern: -700, tank: 800 }, Rates { cistern: 300, tank: -200 })
  == Flows { rated: 1000, left: 1000, arrived: 1000 }
