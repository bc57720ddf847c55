// What the player is told on coming back from an absence.
import ./expedition { Expedition }
import ./prices

// How far an expedition has got, and what it owns.
pub data Standing { well: Size, records: Size, herd_size: Size, capacity: Size }

pub fn Standing.of(expedition: Expedition) -> Standing {
  Standing {
    well: expedition.crossing.gap.start,
    records: expedition.log.size,
    herd_size: expedition.plan.herd_size(),
    capacity: expedition.crossing.capacity,
  }
}

pub data Report { miles: Size = 0, records: Size = 0, camels: Size = 0, saddles: Size = 0 }

// The player must have given no order in between, since all purchases count as the quartermaster's.
pub fn Report.add_gains(edit self, before: Standing, after: Standing) {
  @miles += after.well - before.well
  @records += after.records - before.records
  @camels += after.herd_size - before.herd_size
  @saddles += (after.capacity - before.capacity) / prices.jars_per_saddle
}

pub fn Report.lines(self) -> List<Text> {
  miles = @miles.with_noun("mile")
  records = @records.with_noun("record gap")
  var lines: List<Text> = ["While you were away: {miles} gained, {records} crossed."]
  if @camels + @saddles > 0 {
    bought = "{@camels.with_noun("camel")} and {@saddles.with_noun("saddle")}"
    lines.push("The quartermaster bought {bought}.")
  }

  lines
}
