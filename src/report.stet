// What the player is told on coming back from an absence. A report has three stages:
//
// 1. It's gathered while the game catches up, and is kept in the save until it's told.
// 2. It's due once the player can read it, and is then drawn in every frame.
// 3. It's told once the terminal has taken one of those, and stays until it's dismissed.
import ./expedition { Expedition }
import ./prices

// How far an expedition has got, and what it owns.
pub data Standing { well: Size, records: Size, herd_size: Size, capacity: Size }

pub fn Standing.of(expedition: Expedition) -> Standing {
  Standing {
    well: expedition.crossing.gap.start,
    records: expedition.log.size,
    herd_size: expedition.plan.herd_size(),
    capacity: expedition.crossing.capacity,
  }
}

pub data Report { miles: Size = 0, records: Size = 0, camels: Size = 0, saddles: Size = 0 }

pub fn Report.lines(self) -> List<Text> {
  miles = @miles.with_noun("mile")
  records = @records.with_noun("record gap")
  var lines: List<Text> = ["While you were away: {miles} gained, {records} crossed."]
  if @camels + @saddles > 0 {
    bought = "{@camels.with_noun("camel")} and {@saddles.with_noun("saddle")}"
    lines.push("The quartermaster bought {bought}.")
  }

  lines
}

pub type OnScreen = nothing | due(Report) | told(Report)

// A new report may be gathered while the last one is still on the screen.
pub type Reporter { pub readonly untold: Report, pub readonly told: Report? = none }

pub fn Reporter.new(untold: Report) -> Reporter { Reporter { untold } }

// The player must have given no order in between, since all purchases count as the quartermaster's.
pub fn Reporter.gather(edit self, before: Standing, after: Standing) {
  @untold.miles += after.well - before.well
  @untold.records += after.records - before.records
  @untold.camels += after.herd_size - before.herd_size
  @untold.saddles += (after.capacity - before.capacity) / prices.jars_per_saddle
}

// There's nothing to report unless a well was reached.
pub fn Reporter.on_screen(self, is_player_ready: Bool) -> OnScreen {
  if is_player_ready and @untold.miles > 0 { return :due(@untold) }
  if @told is some(report) { :told(report) } else { :nothing }
}

pub fn Reporter.mark_told(edit self) { @told = replace(edit @untold, Report {}) }
pub fn Reporter.dismiss(edit self) { @told = none }
