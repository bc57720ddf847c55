import json
import ./expedition { expedition_at }
import ./helpers { start }
import ./timekeeper { Pace }

// Opens a game that was saved at `start`.
fn open(expedition: Expedition, now: Moment = start) -> App {
  App.resume(Saved { played_to: start, expedition }, now)
}

// Two games that get the same orders at the same times. One of them is never closed.
type Twins { open: App, reopened: App, now: Moment = start }

fn Twins.new(coins: Size = 0) -> Twins {
  app = open(expedition_at(2, coins: coins))
  Twins { open: app, reopened: app }
}

// The open game plays on. Its frames aren't a whole number of hours, or even of milliseconds.
fn Twins.close_one_for(edit self, absence: Duration) {
  file = json.encode(@reopened.to_saved())
  end = @now + absence
  while @now < end {
    @now = min(@now + 1_234_567us, end)
    @open.tick(@now)
  }

  @reopened = App.resume(json.decode_saved<Saved>(file), @now)
}

fn Twins.play_frame(edit self, length: Duration) {
  @now += length
  @open.tick(@now)
  @reopened.tick(@now)
}

fn Twins.catch_up_and_compare(edit self) {
  while @reopened.is_catching_up() { @play_frame(50ms) }
  @reopened.mark_shown()
  expect @reopened.to_saved() == @open.to_saved()
  expect @open.expedition.hour == (@now - start) / 250ms
}

type Near = Int where 1 <= it <= 12

type Step =
  | play(millis: u8)
  | close(seconds: u8, micros: u16)
  | camel
  | sale
  | saddles
  | assign(Near)
  | buying
  | drafting
  | restore

test "a game that's closed and caught up is the same as one that stayed open" (steps: List<Step>) {
  // With the coins, they start by hiring a quartermaster.
  var twins = Twins.new(coins: each(0, 5000))
  twins.open.give(:hire)
  twins.reopened.give(:hire)
  for step in steps {
    var order: Order? = none
    match step {
      :play(millis) => twins.play_frame(1ms * millis)
      :close(seconds, micros) => twins.close_one_for(1s * seconds + 1us * micros)
      :camel => order = :buy_camel
      :sale => order = :sell_camel
      :saddles => order = :buy_saddles
      :assign(mile) => order = :assign_camel(mile)
      :buying => order = :toggle_buying
      :drafting => order = :toggle_drafting
      :restore => order = :restore_plan
    }

    if order is some(given) {
      twins.open.give(given)
      twins.reopened.give(given)
    }

    twins.catch_up_and_compare()
  }
}

test "closing it again in the middle of catching up loses nothing" {
  var twins = Twins.new()
  twins.close_one_for(8h)
  twins.play_frame(50ms)
  expect twins.reopened.timekeeper.hours_due() > hours_per_frame
  twins.close_one_for(1m)
  twins.catch_up_and_compare()
}

test "a pause, a fast pace or the help doesn't change what the time away is worth" {
  var app = App.begin(start)
  app.dialog = each(none, some(Dialog.help))
  app.is_paused = each(false, true)
  app.timekeeper.pace = each(:ordinary, :flat_out)
  app.tick(start + 1s)

  var reopened = App.resume(app.to_saved(), start + 4s)
  reopened.tick(start + 4s)
  expect reopened.expedition.hour == app.expedition.hour + 12
}

test "a slow frame at a fast pace doesn't carry the herd past a record gap" {
  var app = open(Expedition.new())
  app.timekeeper.pace = :flat_out
  app.tick(start + 1s)
  expect app.expedition.crossing.gap.start == 113 and app.timekeeper.pace == :ordinary
}

type FrameMillis = Int where 1 <= it <= 6000

test "a fast pace gets the herd to a record gap sooner, and no farther into it" (
  pace: Pace,
  seconds_away: u8,
  frames: List<FrameMillis>,
) {
  var now = start + 1s * seconds_away
  var app = open(Expedition.new(), now)
  app.timekeeper.pace = pace
  for millis in frames {
    now += 1ms * millis
    app.tick(now)

    // The herd reaches mile 113 at hour 111. From there on, only time that really passed is played.
    real_hours = (now - start) / 250ms
    expect real_hours <= app.expedition.hour <= 111 + real_hours
    expect app.timekeeper.pace == if app.expedition.hour < 111 { pace } else { :ordinary }
  }
}

test "the quartermaster does the same at any pace, and in one long frame" (
  pace: Pace,
  millis: FrameMillis,
) {
  var watched = open(expedition_at(2, coins: 5000)), now = start
  for order in [Order.hire, :toggle_buying, :toggle_drafting] { watched.give(order) }
  file = watched.to_saved()
  while watched.expedition.hour < 3000 {
    watched.timekeeper.pace = pace
    now += 1ms * millis
    watched.tick(now)
  }

  later = start + 250ms * watched.expedition.hour
  var away = App.resume(file, later)
  away.tick(later)
  expect away.expedition == watched.expedition and away.expedition.crossing.capacity > 8
}

test "a record that's millions of miles away is in sight within two seconds" {
  var app = open(expedition_at(2, capacity: 154))
  for frame in 1..=40 { app.tick(start + 50ms * frame) }
  expect app.planning_gap().start == 17_051_707
}
