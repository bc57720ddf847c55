// Turns the time on the computer's clock into hours on the road.

// How long an hour on the road takes at the ordinary pace.
pub const hour_length = 250ms

// If the clock has moved on by more than this between two readings, the program wasn't running.
const longest_frame = 5s

pub table Pace | factor: Int {
  ordinary     | 1
  brisk        | 4
  fast         | 16
  flat_out     | 64
}

pub type Timekeeper {
  pub pace: Pace = :ordinary,
  last_reading: Moment,
  unplayed: Duration = 0s,  // at the ordinary pace

  // What a faster pace added to that at the last reading.
  pub readonly gained: Duration = 0s,
}
  claim @unplayed >= 0s and @gained >= 0s

pub fn Timekeeper.new(start: Moment) -> Timekeeper { Timekeeper { last_reading: start } }

// Whether reading the clock at `now` counts the time since the last reading just as it passed.
// Dates before 1970 are left out, since arithmetic on the very earliest ones is clamped.
pub spec fn Timekeeper.runs_in_real_time_to(self, now: Moment) -> Bool {
  @pace == :ordinary and Moment.epoch() <= @played_to() and @last_reading <= now
}

pub fn Timekeeper.speed_up(edit self) { @pace = Pace.all.get(Int(@pace) + 1) else @pace }
pub fn Timekeeper.slow_down(edit self) { @pace = Pace.all.get(Int(@pace) - 1) else @pace }

// Drops the pace at once, and gives up whatever it had gained that's still to be played.
pub fn Timekeeper.drop_to_ordinary(edit self) {
  @pace = :ordinary
  @unplayed -= min(@gained, @unplayed)
  @gained = 0s
}

pub fn Timekeeper.was_away_until(self, now: Moment) -> Bool { now - @last_reading > longest_frame }

// An absence passes at the ordinary pace, and a clock that has been set back passes no time.
pub fn Timekeeper.read_clock(edit self, now: Moment) {
  passed = now - @last_reading
  @skip_to(now)
  if passed < 0s { return }
  if passed <= longest_frame { @gained = passed * (@pace.factor - 1) }
  @unplayed += passed + @gained
}

// Lets the time since the last reading go by uncounted.
pub fn Timekeeper.skip_to(edit self, now: Moment) {
  @last_reading = now
  @gained = 0s
}

// The time up to which the expedition has been played.
pub fn Timekeeper.played_to(self) -> Moment { @last_reading - @unplayed }

pub fn Timekeeper.forget_hours_due(edit self) { @unplayed = 0s }

pub fn Timekeeper.hours_due(self) -> Int { @unplayed.ms() / hour_length.ms() }

// Marks an hour as played. Returns false if none is due.
pub fn Timekeeper.take_hour(edit self) -> Bool {
  if @unplayed < hour_length { return false }
  @unplayed -= hour_length
  true
}

// How much of the next hour has passed, from 0 to 1.
pub fn Timekeeper.hour_progress(self) -> F64 {
  F64(@unplayed.ms() % hour_length.ms()) / F64(hour_length.ms())
}
