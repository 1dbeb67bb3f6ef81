// The spool folder, which is private to the daemon's user.
import error
import io
import json
import ./spool { Spool }

pub type Storage { folder: Path, _lock: io.Lock }

pub fn Storage.open(folder: Path) -> Storage {
  io.make_private_folders(folder)

  // The system releases the lock however this process ends, so it's never left stale.
  lock = io.lock("{folder}/lock", 0s) catch io.Error { reason: :busy, .. } {
    fail error.other("another daemon is using {folder.display()}")
  }

  Storage { folder, _lock: lock }
}

fn Storage.state_file(self) -> Path { "{@folder}/state.json" }

pub fn Storage.load(self) -> Spool {
  saved = io.read(@state_file()) catch io.Error { reason: :missing, .. } { return Spool.new() }
  json.decode_saved<Spool>(saved) catch e {
    fail error.other("{@state_file().display()} is damaged: {e}")
  }
}

pub fn Storage.save(self, state: Spool) { io.save_private(@state_file(), json.encode(state)) }
