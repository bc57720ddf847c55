// Checks the hours played and the reports shown, under any keys, frames and absences.
import ./helpers { Tally, report_on }
import ./player { Player, busy_game_after, plain_game_after }

table Stroke | bytes: Str {
  pause      | "p"
  help       | "?"
  log        | "l"
  enter      | "\r"
  escape     | "\x1b"
  camel      | "c"
  sale       | "x"
  saddles    | "s"
  buying     | "b"
}

// The long one takes two frames to play.
table Absence | hours: Int {
  brief       | 21
  short       | 400
  long        | 50_400
}

// A frame of up to 5 seconds is no absence.
type FrameHours = Int where 1 <= it <= 20

type Step = frame(FrameHours) | press(Stroke) | close(Absence?) | suspend(Absence)

// A player who keeps their own account of the game, by the rules in NOTES.md.
type Auditor {
  player: Player,
  hours_owed: Int = 0,
  is_paused: Bool = false,
  dialog: Stroke? = none,
  untold: Tally = Tally {},
  last_report: Tally = Tally {},
  report_hours_left: Int = 0,
}

fn Auditor.is_held(self) -> Bool { @is_paused or @dialog is some(:help) }

fn Auditor.play_frame(edit self, hours: Int) {
  before = @player.app.expedition
  @player.now += 250ms * hours
  @player.session.advance(250ms * hours)
  _ = @player.frame()
  after = @player.app.expedition
  @report_hours_left -= hours
  if @is_held() {
    expect after == before
    return
  }

  if @hours_owed > 0 {
    @untold.miles += after.crossing.gap.start - before.crossing.gap.start
    @untold.records += after.log.size - before.log.size
    @untold.camels += after.plan.routes.size - before.plan.routes.size
    @untold.saddles += (after.crossing.capacity - before.crossing.capacity) / 2
  }

  @hours_owed += hours
  expect after.hour - before.hour == min(@hours_owed, 50_000)
  @hours_owed -= after.hour - before.hour
}

fn Auditor.press(edit self, stroke: Stroke) {
  hour = @player.app.expedition.hour
  _ = @player.press(stroke.bytes)
  expect @player.app.expedition.hour == hour
  if @dialog is not none {
    if stroke is :enter | :escape { @dialog = none }
  } else if stroke is :help | :log {
    @dialog = stroke
  } else if stroke is :pause {
    @is_paused = not @is_paused
  } else if stroke is :escape {
    @hours_owed = 0
  }
}

fn Auditor.follow(edit self, step: Step) {
  match step {
    :frame(hours) => @play_frame(hours)
    :press(stroke) => @press(stroke)
    :close(absence) => {
      hours = absence?.hours else 0
      _ = @player.press("q")
      @player.come_back_after(250ms * hours)
      (@is_paused, @dialog, @report_hours_left) = (false, none, 0)
      @hours_owed += hours
    }
    :suspend(absence) => {
      // The game wakes at the next step, which may be a key.
      @player.now += 250ms * absence.hours
      if not @is_held() { @hours_owed += absence.hours }
    }
  }
}

// All that's untold is due as soon as the game has caught up and is at the main screen.
fn Auditor.check_report(edit self) {
  if @dialog is not none { return }
  if @hours_owed == 0 and @untold != Tally {} {
    @last_report = replace(edit @untold, Tally {})
    @report_hours_left = 20
  }

  expect report_on(@player.screen()) == if @report_hours_left > 0 { @last_report } else { Tally {} }
}

test "each hour away is played once unless I give it up, and none in a pause or the help" (
  steps: [Step; 24],
) {
  var auditor = Auditor { player: plain_game_after(0s) }
  for step in steps { auditor.follow(step) }
  auditor.follow(:frame(1))
  expect auditor.player.app.timekeeper.hours_due() == auditor.hours_owed
}

test "the reports add up to what happened while I was away, and each is shown for its time" (
  steps: [Step; 24],
) {
  set_time_limit(120s)
  var auditor = Auditor { player: busy_game_after(100s), hours_owed: 400 }
  ending: List<Step> = [:frame(1), :press(:enter), :press(:escape), :frame(19), :frame(1)]
  for step in steps[..] + ending {
    auditor.follow(step)
    auditor.check_report()
  }
}
