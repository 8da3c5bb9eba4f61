// Sleeps until a given time, or until something happens in the common folder.
import tasks
import unix { Watch }

// The longest sleep. It covers a clock that's set, and a change that inotify doesn't report.
pub const poll_interval = 100ms

pub type Watcher { inotify: unix.Watcher? }

// Start this before the first look at the folder, or a change in between goes unreported.
pub fn Watcher.start(folder: Path) -> Watcher {
  // A user gets only so many inotify instances, often 128. Polling is just slower.
  :ok(inotify) = Watch.open() else return Watcher { inotify: none }
  if Watch.add(inotify, folder) is not :ok(_) { return Watcher { inotify: none } }
  Watcher { inotify }
}

// It may return early for no reason, so look again at both the folder and the clock.
pub fn Watcher.wait(self, longest: Duration = poll_interval) {
  if longest <= 0s { return }

  limit = min(longest, poll_interval)
  if @inotify is some(inotify) {
    if tasks.limit_waits(limit, () => Watch.read(inotify)) is :ok(_) | :timed_out | :canceled {
      return
    }
  }

  _ = tasks.sleep(limit)
}
