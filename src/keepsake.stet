// Saves a picture under a name that nothing has yet, whole or not at all.
import io
import sockets
import tasks

// What a trial save fails with, so that it leaves nothing.
type OnlyTrying {}

// Fails if something has the name, or a file can't be made there.
pub fn check(path: Path) {
  claim io.save_with never returned _
  claim io.save_new never called

  if io.exists(path) { fail io.error(path, :exists) }
  tidily(() => io.save_with(path, _ => fail OnlyTrying {})) catch OnlyTrying(_) {}
}

pub fn save(path: Path, picture: [u8]) {
  if io.exists(path) { fail io.error(path, :exists) }
  tidily(() => {
    io.save_new(path, picture) catch e {
      // A save's last step is to sync the folder. If just that failed, the picture is there.
      if e.reason == :exists or not holds(path, picture) { fail e }
    }
  })
}

fn holds(path: Path, picture: [u8]) -> Bool {
  contents = io.read(path, max_bytes: picture.size) catch _ { return false }
  contents == picture
}

// Holds a signal until the work has removed its temporary file. If the work was done anyway, the
// signal came too late, and the run ends as it would have.
fn tidily<E>(work: fn() fails E) fails E {
  (failure, received) = sockets.until_signal([:int, :term, :hup], 5s, () => {
    work() catch e { return some(e) }
    none
  })

  e = take failure else return
  signal = received else fail e
  Signals.exit_with_signal(signal)
  tasks.quit(signal.exit_code())
}
