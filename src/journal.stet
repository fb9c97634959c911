// The folder that keeps the ledger, as a log of changes. Each save is one record, so a crash keeps
// all of its changes or none.
//
// A log that has lost its end looks just like one whose last write was cut short. So the saves are
// numbered, and a small file beside the log counts those that were confirmed.
import bytes { Bytes }
import crc
import error
import io
import tasks
import server/wal
import ./changes { Change, piece_size, snapshot }
import ./ledger { Ledger }

const log_name = "ledger"
const count_name = "ledger.count"
const scratch_name = "ledger.scratch"
const lock_wait = 1s  // A server that has just been killed may not have let go yet.

// A snapshot's last record has the number of the last save that it includes. Its others have 0, so
// that part of a snapshot can't pass for all of it.
data Record { number: Size, changes: List<Change> }
Record is Bytes { is_saved = true }

// A folder that has been locked and read, with nothing in it changed.
pub unique type Found { folder: Path, lock: io.Lock, saves: Size }

pub unique type Journal {
  folder: Path,
  lock: io.Lock,
  log: wal.BlockingLog,
  count_file: io.File,
  saves: Size,
}

// Passes each saved change to `replay`, oldest first. A missing folder is created.
pub fn read(folder: Path, replay: fn(Change) fails error.Error) -> Found {
  io.make_folders(folder)
  lock = io.lock("{folder}/", wait: lock_wait) catch io.Error { reason: :busy, .. } {
    fail error.other("another server is using it")
  }

  confirmed = read_count(folder)
  var saves = 0, failure: error.Error? = none
  wal.read(folder, log_name, saved => {
    // To the log, a refused record means damage, so skip the rest after any other failure.
    if failure is not none { return true }
    record = bytes.try_decode<Record>(saved) else return false
    {
      for change in record.changes { replay(change) }
    } catch e {
      failure = e
    }

    saves = record.number
    true
  }) catch error.Error { cause: :missing, .. } {}

  if failure is some(e) { fail e }
  if saves < confirmed {
    fail error.other("it's damaged: {confirmed} writes were confirmed, and its log has {saves}")
  }

  Found { folder, lock, saves }
}

// The count is written in place, so a power cut can spoil it. It then says nothing.
fn read_count(folder: Path) -> Int {
  saved = io.read("{folder}/{count_name}") catch io.Error { reason: :missing, .. } { return 0 }
  count = Size.of(saved.le64(0) else return 0) else return 0
  if saved.starts_with(count_bytes(count)) { count } else { 0 }
}

fn count_bytes(count: Size) -> List<u8> {
  var out = List<u8>()
  out.put_le64(u64(count))
  out.put_le32(crc.crc32c(0, out))
  out
}

// Trims any write that a crash cut short, and makes sure that what was read is on the disk.
// The log is compacted once it has grown by `min_growth` bytes, or by its last snapshot's size.
pub fn Found.open(take self, min_growth: Size) -> Journal {
  var log = wal.open_blocking(@folder, log_name, _ => true)
  if not log.is_ok() {
    fail error.other("the disk is full or failing, so its log can't be copied")
  }

  log.set_checkpoint_size(min_growth)
  count_file = io.open_to_write("{@folder}/{count_name}")
  count_file.write_at(0, count_bytes(@saves))
  count_file.sync()
  Journal { folder: take @folder, lock: take @lock, log, count_file, saves: @saves }
}

// Returns true once the changes are on the disk, or false if no restart will find any of them.
pub fn Journal.save(edit self, take changes: List<Change>) -> Bool {
  claim result == (wal.BlockingLog.append returned _)
  claim if not result { wal.BlockingLog.repair returned true }
  claim before wal.BlockingLog.append(_, saved) {
    bytes.try_decode<Record>(saved) is some(record) and record.changes == old changes
  }

  @log.append(bytes.encode(Record { number: @saves + 1, changes })) catch _ {
    @stop_if_in_doubt()
    return false
  }

  // The changes are safe whether or not this works. A count that lags only shows less damage, so it
  // isn't worth a second sync.
  @saves += 1
  @count_file.write_at(0, count_bytes(@saves)) catch e { Log.line("{e}") }
  true
}

// Replaces the log with a snapshot if it has grown enough. The ledger must have every saved change.
pub fn Journal.compact(edit self, ledger: Ledger) {
  saves = @saves
  @log.checkpoint_if_due(put => write_snapshot(ledger, saves, put))
  @stop_if_in_doubt()
}

fn write_snapshot<E>(ledger: Ledger, saves: Size, put: fn([u8]) fails E) {
  var record = Record { number: 0, changes: [] }, weight = 0
  snapshot(ledger, change => {
    weight += change.weight()
    record.changes.push(change)
    if weight >= piece_size {
      put(bytes.encode(record))
      (record.changes, weight) = ([], 0)
    }
  })

  record.number = saves
  put(bytes.encode(record))
}

// Frees the ledger, and then passes `replay` the changes that build it again. They wait on the
// disk, since memory is short.
pub fn rebuild(folder: Path, take ledger: Ledger, replay: fn(Change)) {
  path: Path = "{folder}/{scratch_name}"
  scratch = io.open_to_write(path, durable: false)
  io.remove(path, durable: false)  // It lasts while it's open, so a crash leaves nothing behind.

  var pieces = List<(Int, Size)>(), end = 0
  write_snapshot(ledger, 0, piece => {
    scratch.write_at(end, piece)
    pieces.push((end, piece.size))
    end += piece.size
  })

  _ = take ledger
  for (at, size) in pieces {
    piece = scratch.read_exact(at, size) else fail error.other("its scratch file was cut short")
    record = bytes.try_decode<Record>(piece) else fail error.other("its scratch file is damaged")
    for change in record.changes { replay(change) }
  }
}

pub fn Journal.sync_count(self) {
  as_cleanup(() => @count_file.sync()) catch e { Log.line("{e}") }
}

// If it isn't known what a restart would find, there's no safe answer to give anyone.
fn Journal.stop_if_in_doubt(edit self) {
  if @log.repair() { return }
  Log.line("stopping, since a write to {@folder} failed and may or may not have been saved")
  tasks.quit(1)
}
