// Saves the game at Ctrl-Z. A suspended game may never run again, and on a frozen terminal it never
// finishes suspending.
import io
import screen_io { ScreenIo }
import ./output { Backlog }
import ./saved { Saved }

// The screen handles Ctrl-Z outside the view, so the view leaves a copy of the game here.
pub shared port Latest = Snapshot { update, state, report, take_failure }

pub data Snapshot { saved: Saved, failure: io.Error? = none }

fn Snapshot.update(edit self, take saved: Saved) { @saved = saved }
fn Snapshot.state(self) -> Saved { @saved }
fn Snapshot.report(edit self, take failure: io.Error) { @failure = failure }
fn Snapshot.take_failure(edit self) -> io.Error? { @failure.take() }

pub data SaveFirst { folder: read io.Folder }

pub SaveFirst is ScreenIo {
  forward size, palette, is_full_screen, hold, release, draw, write, read, wait_for_resize

  fn suspend(self) -> ScreenIo.suspend {
    as_cleanup(() => Latest.state().save(@folder)) catch e { Latest.report(e) }

    // The screen really has to be left before the shell gets the terminal.
    Backlog.release()
    outcome = ScreenIo.suspend()
    Backlog.hold()
    outcome
  }
}
