// The state of the interface, and what the player can do to it.
import ./expedition { Expedition, Order, Refusal }
import ./timekeeper { Timekeeper }

// A long absence is played this many hours at a time, so that keys still work.
const hours_per_frame = 50_000

pub type App {
  pub readonly expedition: Expedition,
  pub timekeeper: Timekeeper,
  pub notice: Text = "",  // shown for a few seconds
}

// `played_to` is the time up to which the expedition has been played.
pub fn App.new(take expedition: Expedition, played_to: Moment) -> App {
  App { expedition, timekeeper: Timekeeper.new(played_to) }
}

pub fn App.tick(edit self, now: Moment) {
  records = @expedition.log.size
  was_at_record_gap = @expedition.is_at_record_gap()
  @timekeeper.read_clock(now)
  for _ in 0..@timekeeper.take_hours(hours_per_frame) { @expedition.pass_hour() }

  // A record gap is worth watching, and planning for.
  if @expedition.is_at_record_gap() and (not was_at_record_gap or @expedition.log.size > records) {
    @timekeeper.pace = :ordinary
  }
}

pub fn App.give(edit self, order: Order) {
  @notice.clear()
  @expedition.obey(order) catch refusal { @notice = explain(refusal) }
}

table explain(refusal: Refusal) -> Str {
  :too_few_coins     => "You can't afford that yet. Each camel earns a coin for each mile gained."
  :no_spare_camel    => "No camel is spare. Buy one, or take one off another route."
  :no_camel_on_route => "No camel shuttles to this mile."
}
