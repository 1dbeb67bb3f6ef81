// The spool folder, which is private to the daemon's user. It has the state in state.json, and a
// copy of each page file in pages/, named by its digest.
import error
import file_changes
import io
import json
import ./layout { Digest }
import ./spool { Spool }

pub type Storage { folder: Path, _lock: io.Lock }

pub fn Storage.open(folder: Path) -> Storage {
  io.make_private_folders(folder)

  // The system releases the lock however this process ends, so it's never left stale.
  lock = io.lock("{folder}/lock", 0s) catch io.Error { reason: :busy, .. } {
    fail error.other("another daemon is using {folder.display()}")
  }

  // If the last run was killed during a save, a power cut could still bring back the state before
  // it, whose pages this run is about to remove.
  io.sync(folder)

  io.make_private_folders("{folder}/pages")
  Storage { folder, _lock: lock }
}

fn Storage.state_file(self) -> Path { "{@folder}/state.json" }

pub fn Storage.load(self) -> Spool {
  saved = io.read(@state_file()) catch io.Error { reason: :missing, .. } { return Spool.new() }
  state = json.decode_saved<Spool>(saved) catch e {
    fail error.other("{@state_file().display()} is damaged: {e}")
  }

  // An earlier release may have spelled its papers otherwise, as in "crÈme".
  state.with_standard_papers()
}

pub fn Storage.save(self, state: Spool) { io.save_private(@state_file(), json.encode(state)) }

pub fn Storage.page_file(self, page: Digest) -> Path { "{@folder}/pages/{page}" }

pub fn Storage.save_page(self, contents: [u8]) {
  io.save_private(@page_file(layout.digest(contents)), contents)
}

// Returns false if the file has been lost or changed, since printing it wouldn't give the approved
// text.
pub fn Storage.is_page_intact(self, page: Digest) -> Bool {
  claim if succeeds and result {
    last io.read returned contents and layout.digest(contents) == page
  }

  contents = io.read(@page_file(page)) catch io.Error { reason: :missing, .. } { return false }
  layout.digest(contents) == page
}

// This also removes what a crash during a save has left. The folder may have been there before the
// daemon was, so files with other names are someone else's.
pub fn Storage.remove_pages_except(self, in_use: Set<Digest>) {
  for name in io.list_names("{@folder}/pages") {
    page = layout.parse_digest(name) else continue
    if not in_use.has(page) { io.remove(@page_file(page), durable: false) }
  }

  _ = file_changes.remove_temps("{@folder}/pages")
}
