// Keeps a frozen terminal, which takes no output, from blocking the program before it has saved.
//
// The libraries make writes that can't be canceled: to close the screen, to finish a frame, at
// Ctrl-L and after a SIGCONT. Under `HeldOutput` those join a backlog, which goes with the next
// frame.
import tasks

pub shared port Backlog = Unsent { hold, release, write, flush, take_all, put_back, is_empty }

pub type Unsent { bytes: List<u8> = [], is_held: Bool = true }

pub fn Unsent.new() -> Unsent { Unsent {} }

fn Unsent.hold(edit self) { @is_held = true }

// This can block the whole program for good, and so can any write until `hold`. So save first.
fn Unsent.release(edit self) {
  @is_held = false
  Stdout.write(@take_all())
}

fn Unsent.write(edit self, data: [u8]) {
  if @is_held { @bytes.extend(data) } else { Stdout.write(data) }
}

fn Unsent.flush(self) -> Stdout.flush {
  if @is_held { :done } else { Stdout.flush() }
}

fn Unsent.take_all(edit self) -> List<u8> { replace(edit @bytes, []) }
fn Unsent.put_back(edit self, data: [u8]) { @bytes = concat([data, @bytes]) }
fn Unsent.is_empty(self) -> Bool { @bytes.is_empty() }

pub shared port Delivery = FrameTracker { start, finish, take_sent }

// Follows what becomes of the frame that shows the game as it is now.
pub type FrameTracker { frame: FrameState = :not_drawn }

type FrameState = not_drawn | sending | sent

pub fn FrameTracker.new() -> FrameTracker { FrameTracker {} }

fn FrameTracker.start(edit self) { @frame = :sending }

fn FrameTracker.finish(edit self) {
  if @frame is :sending { @frame = :sent }
}

// Whether the terminal has taken a frame of the game as it is now. Ask before each change to the
// game, which goes on while the terminal is frozen, so that a frame that's stuck won't count later.
fn FrameTracker.take_sent(edit self) -> Bool { replace(edit @frame, :not_drawn) is :sent }

pub data HeldOutput {}

pub HeldOutput is Stdout {
  fn write(self, data: [u8]) { Backlog.write(data) }
  fn flush(self) -> Stdout.flush { Backlog.flush() }

  // This waits for the terminal only until the task is canceled or out of time, and other tasks run
  // meanwhile. Whatever is left then stays in the backlog.
  fn write_unbuffered(self, data: [u8], _more_ms: Int) -> Stdout.write_unbuffered {
    Delivery.start()
    bytes = concat([Backlog.take_all(), data])
    match Stdout.write_unbuffered(bytes, more_ms: 0) {
      :done => Delivery.finish()
      :failed(reason) => return :failed(reason)
      :torn(sent) => Backlog.put_back(bytes[sent..])
      :timed_out | :canceled | :malformed => Backlog.put_back(bytes)
    }

    :done
  }
}

// Call this under `HeldOutput`, just before the screen closes. It waits for a frozen terminal, but
// after a signal only until the deadline. The rest of the output is then never sent.
pub fn finish(deadline: MonotonicTime) {
  send_backlog()

  // A terminal that works gets its turn even if a slow save has used up the time.
  tasks.uncanceled(max(deadline - Clock.monotonic(), 50ms), send_backlog)
  if Backlog.is_empty() { Backlog.release() }
}

fn send_backlog() { _ = Stdout.write_unbuffered([], more_ms: 0) }
