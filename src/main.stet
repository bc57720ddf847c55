// wells [FOLDER]
//
// Wells at the Primes, a game for the terminal. The expedition is saved in FOLDER as it goes, and
// catches up on the time that it has missed when it's opened again.
import cli
import io
import screen_io { ScreenIo }
import settings
import terminal
import extra/term_ui as ui
import ./app { App }
import ./output { Backlog, Delivery }
import ./saved
import ./suspend { Latest }
import ./view

// Push a caravan along a desert road whose wells stand at the prime-numbered miles.
data Options {
  folder: cli.File?,  // where the expedition is kept, in place of ~/.local/state/wells
}

Options is cli.Cli { folder as "FOLDER" }

// How long the program has to finish after a signal such as SIGTERM.
const time_to_stop = 5s

// How much of that it waits for a frozen terminal, in the hope of putting it back as it was.
const time_to_thaw = 4s

const save_interval = 2s

type Failure { message: LogLine }

fn usual_folder() -> Path {
  settings.path("XDG_STATE_HOME/wells")
    else settings.path("HOME/.local/state/wells")
    else fail settings.invalid("HOME", "it isn't set, so name a folder for the expedition")
}

// Two copies in one folder would each save over the other's orders.
fn lock_folder(folder: io.Folder) -> io.Lock {
  folder.lock(wait: 0s) catch e {
    if e.reason is :busy {
      fail Failure { message: "that expedition is open somewhere else" }
    }

    fail Failure { message: "can't lock the folder: {e}" }
  }
}

// The expedition goes on after a failure, and the save is tried again.
fn autosave(folder: io.Folder, edit app: App) {
  Latest.update(app.to_saved())
  if ui.every("save", save_interval) {
    app.to_saved().save(folder) catch e { Latest.report(e) }
  }

  if Latest.take_failure() is some(e) { app.notice = "Not saved: {e}" }
}

// A frame is sent after the view has run, so this is called before the next run and after the last.
fn note_delivery(edit app: App) {
  if Delivery.take_sent() { app.mark_shown() }
}

// Returns when the player quits or a signal comes, even if the terminal is frozen.
fn run_screen(screen: terminal.Screen, folder: io.Folder, edit app: App) -> ui.Ending {
  // Keys that are pressed during a slow frame are read together, so Esc and a key look like Alt.
  options = ui.Options { uses_mouse: false, uses_alt: false }
  snapshot = suspend.Snapshot { saved: app.to_saved() }
  with Latest = take snapshot, ScreenIo = screen.io(), ScreenIo = suspend.SaveFirst { folder } {
    ui.run(edit app, options, (edit draft, edit provider) => {
      note_delivery(edit draft)
      with ui.View = edit provider {
        view.show(edit draft, Clock.now())
        autosave(folder, edit draft)
      }
    })
  }
}

fn play(path: Path) -> ui.Ending {
  // The path is followed just once, since it may lead to another game's folder later on.
  claim io.Folder.open_or_create.calls.size <= 1
  claim never uses files except [
    io.Folder.open_or_create,
    io.Folder.lock,
    io.Folder.read,
    io.Folder.save,
  ]

  folder = io.Folder.open_or_create(path) catch e {
    fail Failure { message: "can't open the folder: {e}" }
  }

  _lock = lock_folder(folder)
  previous = saved.load(folder) catch e {
    fail Failure { message: "can't read the saved expedition, so it's been left as it is: {e}" }
  }

  now = Clock.now()
  var app = if previous is some(found) { App.resume(found, now) } else { App.begin(now) }
  var save_failure: io.Error? = none
  (ending, received) = with Backlog = output.Unsent.new(), Delivery = output.FrameTracker.new() {
    // allow(unused-provider): the backlog is sent to the real terminal.
    with Stdout = output.HeldOutput {} {
      terminal.full_screen(time_to_stop, screen => {
        reason = run_screen(screen, folder, edit app)
        deadline = Clock.monotonic() + time_to_thaw

        // After a signal, the view doesn't run again to learn of the last frame.
        note_delivery(edit app)

        // Save before the screen closes. That may never finish, and signals aren't caught after it.
        as_cleanup(() => app.to_saved().save(folder)) catch e { save_failure = e }
        output.finish(deadline)
        reason
      }) catch e {
        fail Failure { message: "can't use the terminal: {e}" }
      }
    }
  }

  // If a signal stopped the program, it exits by that signal once main has returned.
  if received is some(signal) { Signals.exit_with_signal(signal) }

  if save_failure is some(e) { fail Failure { message: "can't save the expedition: {e}" } }
  ending
}

fn main() -> u8 {
  options = cli.read<Options>("wells") catch e { return cli.report(e) }
  folder = if options.folder is some(named) {
    named.path()
  } else {
    usual_folder() catch e { return io.report(2, "wells: {e}") }
  }

  ending = play(folder) catch failure { return io.report(1, "wells: {failure.message}") }
  match ending {
    :quit => 0
    :interrupted => 130  // as a shell reports Ctrl-C
  }
}
