// The state folder. Only the running keeper writes the ledger.
import error
import io
import json
import ./ledger { Ledger }

pub data Folder { path: Path }

// Makes the folder if it's new, and keeps other keepers out of it until the result is dropped.
pub fn Folder.claim_for_keeper(self) -> io.Lock {
  io.make_folders(@path)
  io.lock("{@path}/keeper.lock", 0s) catch io.Error { reason: :busy, .. } {
    fail error.other("another keeper is using {@path.display()}")
  }
}

// None if no keeper has run here. A damaged ledger is a failure, since starting afresh would put
// faulty pumps back to work.
pub fn Folder.load_ledger(self) -> Ledger? {
  file: Path = "{@path}/ledger.json"
  saved = io.read(file) catch io.Error { reason: :missing, .. } { return none }
  json.decode_saved<Ledger>(saved) catch e { fail error.other("{file.display()} is damaged: {e}") }
}

pub fn Folder.save_ledger(self, book: Ledger) { io.save("{@path}/ledger.json", json.encode(book)) }
