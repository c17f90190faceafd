// The manager's planned works. Each command has a number, so that a keeper can tell what has
// happened since it last looked, even a hold that has already been released.
import json { Json }

pub type Target = cistern | tank(name: Text) | pump(name: Text)

pub fn Target.describe(self) -> Text {
  match self {
    :cistern => "the cistern"
    :tank(name) => "tank {name}"
    :pump(name) => "pump {name}"
  }
}

// `placed` and `released` are the numbers of those commands.
pub data Hold { target: Target, why: Text?, placed: Size, released: Size? }

pub fn Hold.describe(self) -> Text {
  if @why is some(why) { "{@target.describe()} ({why})" } else { @target.describe() }
}

pub type Works {
  pub readonly last_command: Size,
  pub readonly holds: List<Hold>,  // Each target's latest.
  pub readonly top_up: Size,       // The number of the latest command that asked for one, or 0.
  // The number of the latest command that replaced each pump.
  pub readonly replacements: Map<Text, Size> = Map(),
}
  // A keeper that has heeded the last command has no replacement left to act on.
  claim every _, command in @replacements { command <= @last_command }
  claim every method except [replace_pump] { identical(@replacements, old @replacements) }

  // Only `release` ends a hold.
  claim every method except [release] {
    every target: Target {
      if is_standing(old @holds, target) { is_standing(@holds, target) }
    }
  }

// One of these holds is on the target, and hasn't been released.
pub spec fn is_standing(holds: [Hold], target: Target) -> Bool {
  any hold in holds { hold.target == target and hold.released is none }
}

// One of them was on the target at some time after the command with this number.
pub spec fn has_stood_since(holds: [Hold], target: Target, command: Int) -> Bool {
  any hold in holds {
    hold.target == target and if hold.released is some(at) { at > command }
  }
}

pub spec fn Works.was_replaced_since(self, pump: Str, command: Int) -> Bool {
  @replacements.get(pump) is some(at) and at > command
}

pub Works is Json { is_saved = true }

pub fn Works.new() -> Works { Works { last_command: 0, holds: [], top_up: 0 } }

pub fn Works.is_held(self, target: Target) -> Bool {
  claim result == is_standing(@holds, target)

  @holds.any(hold => hold.released is none and hold.target == target)
}

// Whether it has been held at any time since the command with this number.
pub fn Works.was_held_since(self, target: Target, command: Size) -> Bool {
  claim result == has_stood_since(@holds, target, command)

  @holds.any(hold => not (hold.released is some(at) and at <= command) and hold.target == target)
}

// If the works' file was removed, its numbers mustn't be used again.
pub fn Works.number_after(edit self, progress: Progress) {
  @last_command = max(@last_command, progress.heeded)
}

pub fn Works.hold(edit self, target: Target, why: Text?) {
  claim every it: Target {
    is_standing(@holds, it) == (it == target or is_standing(old @holds, it))
  }

  @last_command += 1
  @holds.retain(hold => hold.target != target)
  @holds.push(Hold { target, why, placed: @last_command, released: none })
}

// Returns whether it was held.
pub fn Works.release(edit self, target: Target) -> Bool {
  claim result == is_standing(old @holds, target)
  claim every it: Target {
    is_standing(@holds, it) == (it != target and is_standing(old @holds, it))
  }

  if not @is_held(target) { return false }
  @last_command += 1
  released = @last_command
  @holds = @holds.map(hold => if hold.target == target { Hold { ..hold, released } } else { hold })
  true
}

pub fn Works.replace_pump(edit self, pump: Str) {
  claim @was_replaced_since(pump, old @last_command)
  claim every other: Text {
    other == pump or @replacements.get(other) == (old @replacements).get(other)
  }

  @last_command += 1
  @replacements[pump] = @last_command
}

// The pumps that have been replaced since the command with this number.
pub fn Works.replaced_since(self, command: Size) -> List<Text> {
  claim every pump: Text { result.has(pump) == @was_replaced_since(pump, command) }

  @replacements.filter_map((pump, at) => if at > command { pump } else { none })
}

pub fn Works.ask_for_top_up(edit self) {
  @last_command += 1
  @top_up = @last_command
}

// Those of these tanks that no hold has taken out of the top-up, since it was asked for or since
// the command with this number.
pub fn Works.left_in_top_up(self, tanks: [Text], heeded: Size) -> List<Text> {
  tanks.filter(name => not @was_held_since(:tank(name), max(heeded, @top_up)))
}

pub fn Works.is_topping_up(self, progress: Progress) -> Bool {
  @top_up > progress.heeded or not @left_in_top_up(progress.topping_up, progress.heeded).is_empty()
}

// The lines to log, for a keeper that had read `known` and heeded the commands up to this number.
pub fn Works.news(self, known: Works, heeded: Size) -> List<Text> {
  var lines = List<Text>()
  for hold in @holds {
    if hold.placed > heeded or (hold.released is none and not known.is_held(hold.target)) {
      lines.push("The manager held {hold.describe()}.")
    }

    if hold.released is some(at) and at > heeded {
      lines.push("The manager released {hold.target.describe()}.")
    }
  }

  for hold in known.holds {
    if hold.released is none and not @was_held_since(hold.target, heeded) {
      lines.push("The hold on {hold.target.describe()} was removed by hand.")
    }
  }

  if @top_up > heeded { lines.push("A top-up has begun.") }
  lines
}

// How far the keepers have got with the works.
pub data Progress {
  heeded: Size = 0,             // The number of the latest command that one has acted on.
  topping_up: List<Text> = [],  // The tanks that remain in the top-up.
}
