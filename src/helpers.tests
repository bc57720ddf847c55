import ./expedition { Expedition, Order }
import ./lookout { Lookout }

// These two are for tests that have no App, and so no lookout that lasts from one call to the next.
pub fn pass_hour(edit expedition: Expedition) {
  var lookout = Lookout.new()
  expedition.pass_hour(edit lookout)
}

pub fn obey(edit expedition: Expedition, order: Order) {
  var lookout = Lookout.new()
  expedition.obey(order, edit lookout)
}

pub data Tally { miles: Int = 0, records: Int = 0, camels: Int = 0, saddles: Int = 0 }

// The figures of the report on this screen, which are all 0 if it has none.
pub fn report_on(screen: Str) -> Tally {
  lines = screen.lines().filter(line => line.contains("were away:") or line.contains("r bought"))
  figures =
    lines.join(" ").replace(",", "").words().filter_map(word => word.to_int()) + [0, 0, 0, 0]
  Tally { miles: figures[0], records: figures[1], camels: figures[2], saddles: figures[3] }
}
