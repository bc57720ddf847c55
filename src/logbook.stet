// The log of record gaps. The claims that it matches the road are on `Expedition`.
import ./crossing { Crossing }
import ./road { Gap }

// The crossing of a gap that was wider than all of those before it.
pub data Record {
  gap: Gap,
  jars_spent: Size,      // all that were drawn from the well before it
  jars_abandoned: Size,  // the part of those that stayed in the sand
  camels: Size,
  hours: Size,
}

// The width of the widest gap that has been crossed.
pub fn record_width(log: [Record]) -> Size { log.last()?.gap.width else 0 }

pub fn is_new_record(log: [Record], gap: Gap) -> Bool { gap.width > record_width(log) }

pub fn add_if_record(edit log: List<Record>, crossing: Crossing, hours: Size) {
  proved require crossing.is_finished()

  if is_new_record(log, crossing.gap) { log.push(entry_for(crossing, hours)) }
}

fn entry_for(crossing: Crossing, hours: Size) -> Record {
  proved require crossing.is_finished()
  claim result.jars_spent - result.jars_abandoned == crossing.drunk
  claim crossing.drunk >= result.camels * result.gap.width

  prove crossing.camels.sum(camel => camel.mile) == crossing.camels.size * crossing.gap.width
  Record {
    gap: crossing.gap,
    jars_spent: crossing.drawn,
    jars_abandoned: crossing.piles.sum(pile => pile.jars),
    camels: crossing.camels.size,
    hours,
  }
}
