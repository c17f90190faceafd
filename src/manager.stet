// The manager's commands. They work through the state folder, whether or not a keeper is running.
import error
import printf
import system
import ./folder { Folder }
import ./ledger { Fault, Ledger }
import ./report
import ./works { Target, Works }

// A running keeper writes its overview in every round, and no round should take this long.
const overview_life = 1m

fn used_ledger(state: Folder) -> Ledger {
  state.load_ledger() else fail error.other("no keeper has used {state.path.display()}")
}

// The faults that the manager hasn't asked to clear.
fn open_faults(state: Folder) -> List<Fault> {
  // A request is only removed once the ledger is saved without its fault, so in this order a
  // cleared fault can't show again.
  cleared = state.clear_requests()
  used_ledger(state).faults.filter(fault => not cleared.has(fault.number))
}

fn works_list(state: Folder) -> Text {
  planned = state.load_works() catch e {
    return printf.replace_control_chars("Can't read the holds: {e}") + "\n\n"
  }

  report.works_list(planned, used_ledger(state).progress)
}

pub fn status(state: Folder) -> Text {
  faults = report.fault_list(open_faults(state))
  lists = works_list(state) + faults
  (overview, written) = state.load_overview()
    else return "The keeper isn't reporting, so the supply is unknown.\n\n{lists}"
  if (Clock.now() - written).abs() > overview_life {
    return "The keeper hasn't reported since {report.date(written)}, so the supply is unknown.\n\n"
      + lists
  }

  "{overview}\n{lists}"
}

pub fn clear(state: Folder, number: Int) -> Text {
  claim if succeeds { Folder.request_clear returned _ }

  // Only a listed number is asked for, so no request lies in wait for a later fault.
  claim before Folder.request_clear(_, asked) {
    asked == number
      and any Folder.load_ledger(_) returned some(book) {
        any fault in book.faults { fault.number == number }
      }
  }

  fault = open_faults(state).first_where(fault => fault.number == number)
    else fail error.other("no fault {number} is listed")
  state.request_clear(number)
  subject = printf.replace_control_chars(fault.finding.subject)
  "Cleared fault {number}: {fault.finding.problem.title} at {subject}.\n"
}

// ## Planned works

// Every change to the works goes through here, so that its number is one that no keeper has heeded.
fn record(state: Folder, command: readonly fn(edit Works) fails error.Error) {
  progress = used_ledger(state).progress
  state.change_works((edit planned) => {
    planned.number_after(progress)
    command(edit planned)
  })
}

fn confirmation(verb: Str, target: Target) -> Text {
  "{verb} {printf.replace_control_chars(target.describe())}.\n"
}

pub fn hold(state: Folder, target: Target, why: Text?) -> Text {
  reason: Text? = if why?.is_blank() == true { none } else { why }
  record(state, (edit planned) => planned.hold(target, reason))
  confirmation("Held", target)
}

pub fn release(state: Folder, target: Target) -> Text {
  record(state, (edit planned) => {
    if not planned.release(target) {
      fail error.other(system.unquoted_line("{target.describe()} isn't held"))
    }
  })

  confirmation("Released", target)
}

pub fn top_up(state: Folder) -> Text {
  record(state, (edit planned) => planned.ask_for_top_up())
  "Topping up.\n"
}

pub fn replace_pump(state: Folder, name: Str) -> Text {
  record(state, (edit planned) => planned.replace_pump(name))
  confirmation("Replaced", :pump(name))
}
