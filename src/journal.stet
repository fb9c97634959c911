// The folder that keeps the ledger, as a log of changes. Each save is one record, so a crash keeps
// all of its changes or none.
import bytes { Bytes }
import error
import io
import tasks
import server/wal
import ./changes { Change }

const log_name = "ledger"
const lock_wait = 1s  // A server that has just been killed may not have let go yet.

data Record { changes: List<Change> }
Record is Bytes { is_saved = true }

// A folder that has been locked and read, with nothing in it changed.
pub unique type Found { folder: Path, lock: io.Lock }

pub unique type Journal { folder: Path, lock: io.Lock, log: wal.BlockingLog }

// Passes each saved change to `replay`, oldest first. A missing folder is created.
pub fn read(folder: Path, replay: fn(Change)) -> Found {
  io.make_folders(folder)
  lock = io.lock("{folder}/", wait: lock_wait) catch io.Error { reason: :busy, .. } {
    fail error.other("another server is using it")
  }

  wal.read(folder, log_name, saved => {
    record = bytes.try_decode<Record>(saved) else return false
    for change in record.changes { replay(change) }
    true
  }) catch error.Error { cause: :missing, .. } {}

  Found { folder, lock }
}

// Trims any write that a crash cut short, and makes sure that what was read is on the disk.
pub fn Found.open(take self) -> Journal {
  log = wal.open_blocking(@folder, log_name, _ => true)
  if not log.is_ok() { fail error.other("there's no room to copy its log") }
  Journal { folder: take @folder, lock: take @lock, log }
}

// Returns true once the changes are on the disk, or false if no restart will find any of them.
pub fn Journal.save(edit self, take changes: List<Change>) -> Bool {
  @log.append(bytes.encode(Record { changes })) catch _ {
    @stop_if_in_doubt()
    return false
  }

  true
}

// If it isn't known what a restart would find, there's no safe answer to give anyone.
fn Journal.stop_if_in_doubt(edit self) {
  if @log.repair() { return }
  Log.line("stopping, since a write to {@folder} failed and may or may not have been saved")
  tasks.quit(1)
}
