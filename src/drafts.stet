// Saves a large file whole or not at all, and sends it to the disk while it's still being written.
//
// `io.save_with` takes the same steps, but while several cores are running it leaves nearly all of
// the disk's work for its last sync, which for a huge picture takes as long as finding the floes.
import file_details
import io
import system { Disk, FileId, FsError, OpenFile }
import tasks
import unix { FileInfo }
import ./interrupts { Trap }

const pause_between_syncs = 4ms

// A file under a temporary name, which any thread may write to.
pub data Draft { file: FileId, name: Text }

pub fn Draft.write_at(self, at: Size, bytes: [u8]) {
  if Disk.write_at(@file, at, bytes) is :failed(reason) { fail io.Error { path: @name, reason } }

  // The task that syncs and polls may be on this core.
  interrupts.check()
}

// Has `fill` write a file of `size` bytes, and returns its result once that's durable at `path`.
// Returns none without calling it if no draft can be made, as for a link, a pipe or a device.
// If `trap` gets a signal meanwhile, `fill` is canceled and the draft is removed.
pub fn save<T: Owned>(
  path: Path,
  size: Size,
  trap: Trap,
  fill: fn(Draft) -> T fails io.Error,
) -> T? {
  existing = file_details.metadata(path, follow: false) catch _ { return none }
  if existing is some(found) and found.kind != :file { return none }
  name = try path.name()
  :ok(folder) = FileInfo.open_parent(path, :manage) else return none
  :ok(file) = Disk.draft(folder, name.bytes, :writable, none) else return none

  result = fill_and_publish(path, file, size, trap, fill) catch error {
    if Disk.unlink(file) is :failed(reason) { system.ignore_failure(reason, "a draft was left") }
    fail error
  }

  io.sync_parent(path)
  result
}

fn fill_and_publish<T: Owned>(
  path: Path,
  file: OpenFile,
  size: Size,
  trap: Trap,
  fill: fn(Draft) -> T fails io.Error,
) -> T {
  // Writes are quicker into space that's been set aside.
  if Disk.reserve(file, 0, size) is :failed(reason) and reason != :unsupported {
    fail io.error(path, reason)
  }

  draft = Draft { file: file.id(), name: path.display() }
  (result, _) = take tasks.all(
    () => {
      filled = fill(draft)
      tasks.cancel_siblings()
      filled
    },
    () => while tasks.sleep(pause_between_syncs) == :woke {
      trap.poll()
      sync(draft)
    },
  )

  sync(draft)
  match Disk.publish(file, false, false) {
    :done => result
    :failed(reason) => fail io.error(path, reason)
    else => fail io.error(path, :busy)
  }
}

// This is never cut short, since only the sync that meets a failure is sure to report it.
fn sync(draft: Draft) {
  reason: FsError = match tasks.uncanceled(forever, () => Disk.sync_yielding(draft.file, true)) {
    :done => return
    :failed(reason) => reason
    else => :busy
  }

  fail io.Error { path: draft.name, reason }
}
