// The state of the interface, and what the player can do to it.
import ./draft { Trial }
import ./expedition { Expedition, Order }
import ./lookout { Lookout, Search, is_at_record_needing_depots }
import ./notices
import ./plan { Offset }
import ./report { OnScreen, Report, Reporter, Standing }
import ./road { Gap }
import ./saved { Saved }
import ./timekeeper { Timekeeper, hour_length }

// A long absence is played this many hours at a time, so that keys still work.
const hours_per_frame = 50_000

pub type Dialog = help | log(selected: Size)

pub type App {
  pub readonly expedition: Expedition,
  pub timekeeper: Timekeeper,
  pub is_paused: Bool = false,
  lookout: Lookout,
  reporter: Reporter,
  pub readonly cursor: Offset = 2,
  pub dialog: Dialog? = none,
  pub notice: Text = "",  // shown for a few seconds
}
  claim every method except [tick] { @expedition.hour == (old @expedition).hour }
  claim every method except [tick, mark_shown] { @reporter.untold == old @reporter.untold }

pub fn App.begin(now: Moment) -> App {
  var app = App.resume(Saved { played_to: now, expedition: Expedition.new() }, now)
  app.dialog = :help
  app
}

pub fn App.resume(saved: Saved, now: Moment) -> App {
  // All of the time since the save is still to be played, unless the clock has been set back.
  claim result.expedition == saved.expedition and result.reporter.untold == saved.untold
  claim result.timekeeper.played_to() == min(saved.played_to, now)
  claim result.timekeeper.hours_due() == max(now - saved.played_to, 0s) / hour_length

  expedition = saved.expedition
  var timekeeper = Timekeeper.new(saved.played_to)
  timekeeper.read_clock(now)
  reporter = Reporter.new(saved.untold)
  var app = App { expedition, timekeeper, lookout: Lookout.new(), reporter }
  app.look_ahead()
  app
}

pub fn App.to_saved(self) -> Saved {
  claim result.expedition == @expedition and result.played_to == @timekeeper.played_to()
  claim result.untold == @reporter.untold

  Saved { played_to: @timekeeper.played_to(), expedition: @expedition, untold: @reporter.untold }
}

// A pause or the help stops the clock, and holds any hours that are left to catch up.
fn App.is_held(self) -> Bool { @is_paused or @dialog is some(:help) }

// An ordinary frame plays all of its own hours, so any that are due between frames were missed.
pub fn App.is_catching_up(self) -> Bool { @timekeeper.hours_due() > 0 }

fn App.read_clock(edit self, now: Moment) {
  if @is_held() { @timekeeper.skip_to(now) } else { @timekeeper.read_clock(now) }
}

// If the program has been suspended since the last frame, this counts that time. It plays none.
pub fn App.wake(edit self, now: Moment) {
  if @timekeeper.was_away_until(now) { @read_clock(now) }
}

pub fn App.tick(edit self, now: Moment) {
  spec is_held = old @is_paused or old @dialog is some(:help)

  // An hour is played for each hour's worth of time that's marked as played, so none is lost or
  // played twice. It stops short of the present only when a frame's limit has been reached.
  spec is_running = not is_held and (old @timekeeper).runs_in_real_time_to(now)
  claim if is_running { @time_at_hour_zero() == (old self).time_at_hour_zero() }
  claim if is_running and @expedition.hour != (old @expedition).hour + hours_per_frame {
    0s <= now - @timekeeper.played_to() < hour_length
  }

  // In a pause or the help, no hour is played, added or lost.
  claim if is_held {
    @expedition == old @expedition and @timekeeper.hours_due() == (old @timekeeper).hours_due()
  }

  // All that happens while it catches up is added to the report, and nothing else is.
  spec was = old @expedition
  spec earlier = old @reporter.untold
  claim if (old @timekeeper).hours_due() > 0 or (old @timekeeper).was_away_until(now) {
    @reporter.untold.miles
        == earlier.miles + @expedition.crossing.gap.start - was.crossing.gap.start
      and @reporter.untold.records == earlier.records + @expedition.log.size - was.log.size
      and @reporter.untold.camels
        == earlier.camels + @expedition.plan.routes.size - was.plan.routes.size
      and @reporter.untold.saddles
        == earlier.saddles + (@expedition.crossing.capacity - was.crossing.capacity) / 2
  } else {
    @reporter.untold == earlier
  }

  // Ask this before the clock is read, after which an ordinary frame may have hours due too.
  plays_absence = @is_catching_up() or @timekeeper.was_away_until(now)
  before = Standing.of(@expedition)
  @read_clock(now)
  for _ in 0..hours_per_frame {
    invariant if is_running {
      @timekeeper.gained == 0s
        and @timekeeper.runs_in_real_time_to(now)
        and @time_at_hour_zero() == (old self).time_at_hour_zero()
    }

    if @is_held() or not @timekeeper.take_hour() { break }
    @expedition.pass_hour(edit @lookout)

    // A record gap that needs depots is worth watching, and planning for.
    has_just_camped = @expedition.camped_at == @expedition.hour
    if has_just_camped and is_at_record_needing_depots(@expedition.crossing, @expedition.log) {
      @timekeeper.drop_to_ordinary()
    }
  }

  @look_ahead()

  // This is counted a frame at a time, since the player can buy things between frames.
  if plays_absence { @reporter.gather(before, Standing.of(@expedition)) }
}

// A new report waits until the game has caught up and is at the main screen.
pub fn App.report(self) -> OnScreen {
  @reporter.on_screen(is_player_ready: not @is_catching_up() and @dialog is none)
}

// Call this when the terminal has been sent a frame of the game as it is now.
pub fn App.mark_shown(edit self) {
  // A report is told whole, and only on the main screen of a game that has caught up.
  claim if @dialog is none and @timekeeper.hours_due() == 0 and (old @reporter.untold).miles > 0 {
    @reporter.told == old @reporter.untold and @reporter.untold == Report {}
  } else {
    @reporter.told == old @reporter.told and @reporter.untold == old @reporter.untold
  }

  if @report() is :due(_) { @reporter.mark_told() }
}

pub fn App.dismiss_report(edit self) { @reporter.dismiss() }

// When the expedition would have begun if it had always run at the ordinary pace, in microseconds.
spec fn App.time_at_hour_zero(self) -> Int {
  @timekeeper.played_to().micros() - @expedition.hour * hour_length.micros()
}

fn App.look_ahead(edit self) {
  @lookout.look_ahead(Search.new(@expedition.crossing, @expedition.log))
}

// The gap on which the plan is tried. Until the next record is in sight, that's the last one.
pub fn App.planning_gap(self) -> Gap {
  search = Search.new(@expedition.crossing, @expedition.log)
  if @lookout.next_record(search) is some(gap) { return gap }
  @expedition.log.last()?.gap else @expedition.crossing.gap
}

pub fn App.trial(self) -> Trial {
  Trial.new(@planning_gap(), @expedition.crossing, @expedition.guide)
}

// The cursor can reach every dry mile of the planning gap, and every depot.
pub fn App.last_mile(self) -> Offset {
  max(max(@planning_gap().width - 1, @cursor), @expedition.plan.depots.last() else 1)
}

pub fn App.move_cursor(edit self, miles: Int) { @cursor = (@cursor + miles).clamp(1, @last_mile()) }

pub fn App.move_cursor_to_slowest(edit self) {
  if @trial().forecast(@expedition.plan).slowest_mile() is some(mile) { @cursor = mile }
}

pub fn App.give(edit self, order: Order) {
  before = @expedition
  @expedition.obey(order, edit @lookout) catch refusal {
    @notice = notices.for_refusal(refusal)
    return
  }

  @notice = notices.for_order(order, before, after: @expedition)
}
