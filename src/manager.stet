// The manager's commands. They work through the state folder, whether or not a keeper is running.
import error
import printf
import ./folder { Folder }
import ./ledger { Fault }
import ./report

// A running keeper writes its overview in every round, and no round should take this long.
const overview_life = 1m

// The faults that the manager hasn't asked to clear.
fn open_faults(state: Folder) -> List<Fault> {
  // A request is only removed once the ledger is saved without its fault, so in this order a
  // cleared fault can't show again.
  cleared = state.clear_requests()
  book = state.load_ledger() else fail error.other("no keeper has used {state.path.display()}")
  book.faults.filter(fault => not cleared.has(fault.number))
}

pub fn status(state: Folder) -> Text {
  faults = report.fault_list(open_faults(state))
  (overview, written) = state.load_overview()
    else return "The keeper isn't reporting, so the supply is unknown.\n\n{faults}"
  if (Clock.now() - written).abs() > overview_life {
    return "The keeper hasn't reported since {report.date(written)}, so the supply is unknown.\n\n"
      + faults
  }

  "{overview}\n{faults}"
}

pub fn clear(state: Folder, number: Int) -> Text {
  claim if succeeds { Folder.request_clear returned _ }

  // Only a listed number is asked for, so no request lies in wait for a later fault.
  claim before Folder.request_clear(_, asked) {
    asked == number
      and any Folder.load_ledger(_) returned some(book) {
        any fault in book.faults { fault.number == number }
      }
  }

  fault = open_faults(state).first_where(fault => fault.number == number)
    else fail error.other("no fault {number} is listed")
  state.request_clear(number)
  subject = printf.replace_control_chars(fault.finding.subject)
  "Cleared fault {number}: {fault.finding.problem.title} at {subject}.\n"
}
