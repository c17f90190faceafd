// The state folder. Only the running keeper writes the ledger, and only the manager's commands
// write the works.
import error
import io
import json
import ./ledger { Ledger }
import ./works { Works }

pub data Folder { path: Path }

// Makes the folder if it's new, and keeps other keepers out of it until the result is dropped.
pub fn Folder.claim_for_keeper(self) -> io.Lock {
  io.make_folders(@path)
  io.lock("{@path}/keeper.lock", 0s) catch io.Error { reason: :busy, .. } {
    fail error.other("another keeper is using {@path.display()}")
  }
}

fn Folder.ledger_file(self) -> Path { "{@path}/ledger.json" }

// None if no keeper has run here. A damaged ledger is a failure, since starting afresh would put
// faulty pumps back to work.
pub fn Folder.load_ledger(self) -> Ledger? {
  claim io.read.calls.size == 1
  claim before io.read(path, _) { path == @ledger_file() }

  // If the file has what `save_ledger` wrote, this is that very ledger.
  claim every io.read(_, _) returned saved {
    every book: Ledger {
      if json.spells(saved, book) { succeeds and result == book }
    }
  }

  claim if succeeds and result is none {
    any io.read(_, _) failed problem { problem.reason is :missing }
  }

  file = @ledger_file()
  saved = io.read(file) catch io.Error { reason: :missing, .. } { return none }
  json.decode_saved<Ledger>(saved) catch e { fail error.other("{file.display()} is damaged: {e}") }
}

pub fn Folder.save_ledger(self, book: Ledger) {
  claim if succeeds { io.save returned _ }
  claim before io.save(path, saved, durable) {
    path == @ledger_file() and json.spells(saved, book) and durable
  }

  io.save(@ledger_file(), json.encode(book))
}

// ## The manager's requests
// Each is an empty file in clear/, named for its fault's number.

pub fn Folder.request_clear(self, number: Int) {
  io.make_folders("{@path}/clear")
  io.save("{@path}/clear/{number}", "")
}

pub fn Folder.clear_requests(self) -> List<Int> {
  names = io.list_names("{@path}/clear") catch io.Error { reason: :missing, .. } { return [] }
  names.filter_map(name => request_number(name))  // Other names are of saves that are under way.
}

// A name such as 01 is no request. It would never be removed, and would clear a later fault 1.
fn request_number(name: Str) -> Int? {
  number = try name.to_int()
  if name == "{number}" { number } else { none }
}

pub fn Folder.remove_clear_request(self, number: Int) { io.remove("{@path}/clear/{number}") }

// ## The planned works

fn Folder.works_file(self) -> Path { "{@path}/works.json" }

// A damaged file is a failure, since starting afresh would release every hold.
fn Folder.decode_works(self, saved: [u8]) -> Works {
  json.decode_saved<Works>(saved) catch e {
    fail error.other("{@works_file().display()} is damaged: {e}")
  }
}

pub fn Folder.load_works(self) -> Works {
  claim io.read.calls.size == 1
  claim before io.read(path, _) { path == @works_file() }

  // If the file has what a command saved, these are those very works.
  claim every io.read(_, _) returned saved {
    every planned: Works {
      if json.spells(saved, planned) { succeeds and result == planned }
    }
  }

  claim every io.read(_, _) failed problem { fails or problem.reason is :missing }

  saved = io.read(@works_file()) catch e {
    // A folder that has gone may have had holds in it.
    if e.reason is :missing and io.exists(@path) { return Works.new() }
    fail e
  }

  @decode_works(saved)
}

// Commands that run at once take turns here. Nothing is saved if `change` fails.
pub fn Folder.change_works(self, change: readonly fn(edit Works) fails error.Error) {
  io.update(@works_file(), contents => {
    var planned = if contents is some(saved) { @decode_works(saved) } else { Works.new() }
    change(edit planned)
    json.encode(planned).into_bytes()
  })
}

// ## The overview

pub fn Folder.save_overview(self, text: Str) {
  io.save("{@path}/overview.txt", text, durable: false)
}

pub fn Folder.remove_overview(self) { io.remove("{@path}/overview.txt", durable: false) }

// The overview, and when it was written. It isn't synced, so a power cut may leave any bytes there.
pub fn Folder.load_overview(self) -> (Text, Moment)? {
  file: Path = "{@path}/overview.txt"
  written = (try io.stat(file)).modified.moment()
  contents = io.read(file) catch io.Error { reason: :missing, .. } { return none }
  (contents.utf8_lossy(), written)
}
