// For tests that have no App, and so no lookout that lasts from one call to the next.
import ./expedition { Expedition, Order }
import ./lookout { Lookout }

pub fn pass_hour(edit expedition: Expedition) {
  var lookout = Lookout.new()
  expedition.pass_hour(edit lookout)
}

pub fn obey(edit expedition: Expedition, order: Order) {
  var lookout = Lookout.new()
  expedition.obey(order, edit lookout)
}
