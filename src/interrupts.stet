// Lets a save remove its hidden file when the user stops the run.
//
// Signals are caught only during such a save. At any other time there's nothing to clean up, so
// they end the program at once, even if it's blocked on a pipe.
//
// `sockets.until_signal` would wait for them in a second task. But while there is one,
// `io.save_with` leaves all of the disk's work for its last sync, which is slower and can't be cut
// short.
import io
import sockets { Signals }
import tasks

// Holds a signal back until a save has cleaned up. `level` is none if signals couldn't be caught.
pub type Trap { level: Int? }

// If a signal arrives during `save`, the program ends by it as soon as `save` returns or fails.
// Only a second Ctrl-C ends it sooner.
pub fn catch_during<T: Owned>(save: fn(Trap) -> T fails io.Error) -> T {
  :held(level, _) =
    Signals.catch([:int, :term, :hup], false, forever.ms()) else return save(Trap { level: none })

  saved = save(Trap { level }) catch error {
    release(level)
    fail error
  }

  release(level)
  saved
}

fn release(level: Int) {
  signal = Signals.release(level, false) else return
  Signals.exit_with_signal(signal)
  tasks.quit(signal.exit_code())
}

// Fails if a signal has arrived. Call it often, on main's core.
pub fn Trap.poll(self) {
  if @level is some(level) and Signals.received(level, 0) is :ok(_) { fail canceled() }
}

// Gives a turn to a task that polls, and fails if that has canceled this work. Whatever can run
// beside such a task has to call this several times a second, on any core.
pub fn check() {
  if not tasks.yield_now() { fail canceled() }
}

fn canceled() -> io.Error { io.Error { path: "", reason: :canceled } }
