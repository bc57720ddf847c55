// What the tests of several modules share. To set up a game, see `expedition_at` in
// expedition.tests.
import ./expedition { Expedition, Order }
import ./lookout { Lookout }
import ./plan { Offset, Plan }
import ./quartermaster { Quartermaster }
import ./road { Gap }

// When a test's game was saved.
pub const start = Moment.from_ms(1_800_000_000_000)

pub const up = "\x1b[A"
pub const down = "\x1b[B"
pub const right = "\x1b[C"
pub const left = "\x1b[D"
pub const escape = "\x1b"

pub const on_both_duties = Quartermaster { is_buying: true, is_drafting: true }

// The wells at which the record gaps start, from a published table (OEIS A002386).
pub const record_wells: List<Size> = [
  2, 3, 7, 23, 89, 113, 523, 887, 1129, 1327, 9551, 15_683, 19_609, 31_397, 155_921, 360_653,
  370_261, 492_113, 1_349_533, 1_357_201, 2_010_733, 4_652_353, 17_051_707,
]

pub fn gap_after(well: Size) -> Gap { Gap.after(well) else panic("there's no well there") }

// A plan with a camel on each of these routes, and then the spares. Each route gets its own depot,
// so `depots` is for any others.
pub fn plan_of(routes: [Offset] = [], spares: Size = 0, depots: [Offset] = []) -> Plan {
  var plan = Plan.new()
  for _ in 0..routes.size + spares { plan.add_camel() }
  for mile in depots { plan.place_depot(mile) }
  for mile in routes { expect plan.assign_camel(mile) }
  plan
}

// These two are for tests that have no App, and so no lookout that lasts from one call to the next.
pub fn pass_hour(edit expedition: Expedition) {
  var lookout = Lookout.new()
  expedition.pass_hour(edit lookout)
}

pub fn obey(edit expedition: Expedition, order: Order) {
  var lookout = Lookout.new()
  expedition.obey(order, edit lookout)
}

pub data Tally { miles: Int = 0, records: Int = 0, camels: Int = 0, saddles: Int = 0 }

// The figures of the report on this screen, which are all 0 if it has none.
pub fn report_on(screen: Str) -> Tally {
  lines = screen.lines().filter(line => line.contains("were away:") or line.contains("r bought"))
  figures =
    lines.join(" ").replace(",", "").words().filter_map(word => word.to_int()) + [0, 0, 0, 0]
  Tally { miles: figures[0], records: figures[1], camels: figures[2], saddles: figures[3] }
}
