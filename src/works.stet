// The manager's planned works. Each command has a number, so that a keeper can tell what has
// happened since it last looked, even a hold that has already been released.
import json { Json }

pub type Target = cistern | tank(name: Text) | pump(name: Text)

pub fn Target.describe(self) -> Text {
  match self {
    :cistern => "the cistern"
    :tank(name) => "tank {name}"
    :pump(name) => "pump {name}"
  }
}

// `placed` and `released` are the numbers of those commands.
pub data Hold { target: Target, why: Text?, placed: Size, released: Size? }

pub fn Hold.describe(self) -> Text {
  if @why is some(why) { "{@target.describe()} ({why})" } else { @target.describe() }
}

pub type Works {
  pub readonly last_command: Size,
  pub readonly holds: List<Hold>,  // Each target's latest.
}

pub Works is Json { is_saved = true }

pub fn Works.new() -> Works { Works { last_command: 0, holds: [] } }

pub fn Works.is_held(self, target: Target) -> Bool {
  @holds.any(hold => hold.released is none and hold.target == target)
}

// Whether it has been held at any time since the command with this number.
pub fn Works.was_held_since(self, target: Target, command: Size) -> Bool {
  @holds.any(hold => not (hold.released is some(at) and at <= command) and hold.target == target)
}

// If the works' file was removed, its numbers mustn't be used again.
pub fn Works.number_after(edit self, progress: Progress) {
  @last_command = max(@last_command, progress.heeded)
}

pub fn Works.hold(edit self, target: Target, why: Text?) {
  @last_command += 1
  @holds.retain(hold => hold.target != target)
  @holds.push(Hold { target, why, placed: @last_command, released: none })
}

// Returns whether it was held.
pub fn Works.release(edit self, target: Target) -> Bool {
  if not @is_held(target) { return false }
  @last_command += 1
  released = @last_command
  @holds = @holds.map(hold => if hold.target == target { Hold { ..hold, released } } else { hold })
  true
}

// The lines to log, for a keeper that had read `known` and heeded the commands up to this number.
pub fn Works.news(self, known: Works, heeded: Size) -> List<Text> {
  var lines = List<Text>()
  for hold in @holds {
    if hold.placed > heeded or (hold.released is none and not known.is_held(hold.target)) {
      lines.push("The manager held {hold.describe()}.")
    }

    if hold.released is some(at) and at > heeded {
      lines.push("The manager released {hold.target.describe()}.")
    }
  }

  for hold in known.holds {
    if hold.released is none and not @was_held_since(hold.target, heeded) {
      lines.push("The hold on {hold.target.describe()} was removed by hand.")
    }
  }

  lines
}

// How far the keepers have got with the works.
pub data Progress {
  heeded: Size = 0,  // The number of the latest command that one has acted on.
}
