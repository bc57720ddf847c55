import json
import random
import ./helpers { gap_after, obey, pass_hour, plan_of, record_wells }

// An expedition that has walked to this well with this herd and these routes, and has just arrived.
// It's then given the quartermaster, and any `coins` in place of those that it earned. Other
// modules' tests use this too, and it's here because only this module may set those fields.
pub fn expedition_at(
  well: Size,
  camels: Size = 3,
  routes: [Offset] = [],
  capacity: Size = 8,
  coins: Size? = none,
  quartermaster: Quartermaster? = none,
) -> Expedition {
  plan = plan_of(routes, spares: camels - routes.size)
  var expedition = Expedition { ..Expedition.new(), plan }
  expedition.crossing.raise_capacity(capacity)
  expedition.travel_to(well)
  expect expedition.crossing.gap.start == well
  Expedition { ..expedition, coins: coins else expedition.coins, quartermaster }
}

fn Expedition.travel_to(edit self, mile: Int) {
  while @crossing.gap.start < mile { @finish_gap() }
}

test "the caravan walks from well to well at a mile an hour" {
  var expedition = expedition_at(113)
  expect expedition.hour == 111 and expedition.wells_reached == 30
}

test "left alone, it logs the known record gaps" {
  var expedition = expedition_at(1151)
  expect expedition.log.map(record => (record.gap.start, record.gap.width))
    == [(2, 1), (3, 2), (7, 4), (23, 6), (89, 8), (113, 14), (523, 18), (887, 20), (1129, 22)]
}

test "a record gap is logged when it has been crossed, with its water" {
  var expedition = expedition_at(113)
  expect expedition.is_at_record_gap() and logbook.record_width(expedition.log) == 8
  expect expedition.log[4].jars_spent == 3 * 8

  // The guide makes 8, 4 and 2 trips to miles 2, 4 and 6, each of which is left with 2 jars over.
  expedition.travel_to(127)
  expect expedition.log[5] == Record {
    gap: gap_after(113),
    jars_spent: (14 + 3) * 8,
    jars_abandoned: 6,
    camels: 3,
    hours: 8 * 4 + 4 * 8 + 2 * 12 + 14,
  }
}

test "each camel earns a coin a mile, which buys camels and saddles" {
  var expedition = expedition_at(23)
  expect expedition.coins == 3 * 21
  expect obey(edit expedition, :buy_camel) fails :too_few_coins

  expedition.travel_to(211)
  obey(edit expedition, :buy_saddles)
  obey(edit expedition, :buy_camel)
  expect expedition.coins == 3 * 209 - 400 - 80
  expect expedition.crossing.capacity == 10 and expedition.plan.herd_size() == 4
}

test "a new camel joins at once if the herd is in camp, and otherwise at the next well" {
  var expedition = expedition_at(109)
  obey(edit expedition, :buy_camel)
  expect expedition.crossing.camels.size == 3

  expedition.travel_to(113)
  expect expedition.crossing.camels.size == 4
  obey(edit expedition, :buy_camel)
  expect expedition.crossing.camels.size == 5
}

test "a route can't have more camels than the herd, or fewer than none" {
  var expedition = Expedition.new()
  expect obey(edit expedition, :release_camel(2)) fails :no_camel_on_route
  for _ in 0..3 { obey(edit expedition, :assign_camel(2)) }
  expect obey(edit expedition, :assign_camel(4)) fails :no_spare_camel
}

// An expedition that's an hour short of mile 113, where it will be paid 12 coins.
fn nearly_at_113(coins: Size, quartermaster: Quartermaster?) -> Expedition {
  var expedition = Expedition.new()
  for _ in 0..110 { pass_hour(edit expedition) }
  Expedition { ..expedition, coins, quartermaster }
}

test "he buys with a well's coins, and the gap starts as if the herd had arrived with it all" {
  var his = nearly_at_113(1038, Quartermaster { is_buying: true })
  pass_hour(edit his)
  expect his.coins == 0 and his.crossing.camels.size == 7 and his.guide.stride == 3

  var mine = nearly_at_113(1050, none)
  for _ in 0..4 { obey(edit mine, :buy_camel) }
  obey(edit mine, :buy_saddles)
  pass_hour(edit mine)
  expect his.crossing == mine.crossing and his.plan == mine.plan and his.guide == mine.guide
}

test "he drafts for the next record in the hour that the herd has crossed this one" {
  var expedition = nearly_at_113(0, Quartermaster {})
  obey(edit expedition, :toggle_drafting)
  first_draft = expedition.plan
  while expedition.crossing.gap.start < 127 {
    expect expedition.plan == first_draft
    pass_hour(edit expedition)
  }

  next = Trial { gap: gap_after(523), capacity: 8, stride: 2 }
  expect expedition.plan == draft.improve(first_draft, next)
}

test "with both duties off, he changes nothing" {
  var his = nearly_at_113(9000, Quartermaster {}), mine = nearly_at_113(9000, none)
  his.travel_to(600)
  mine.travel_to(600)
  expect Expedition { ..his, quartermaster: none } == mine
}

test "a camel that's sold on the march isn't paid for or logged, but its water is" {
  var expedition = expedition_at(89)
  for _ in 0..each(0..8) { pass_hour(edit expedition) }
  obey(edit expedition, :sell_camel)
  expect expedition.coins == 3 * 87 + 40

  expedition.travel_to(97)
  expect expedition.coins == 3 * 87 + 40 + 2 * 8 and expedition.crossing.camels.size == 2
  expect expedition.log[4]
    == Record { gap: gap_after(89), jars_spent: 3 * 8, jars_abandoned: 0, camels: 2, hours: 8 }
}

test "on the march, a camel that's waiting to join takes the place of one that's sold" {
  var expedition = nearly_at_113(1000, none)
  for _ in 0..3 { obey(edit expedition, :buy_camel) }

  // The three that are marching are on the farthest route.
  for mile in [4, 4, 4, 2, 2, 2] { obey(edit expedition, :assign_camel(mile)) }
  for _ in 0..3 { obey(edit expedition, :sell_camel) }
  pass_hour(edit expedition)
  expect expedition.coins == 1000 - 380 / 2 + 12 and expedition.plan.routes == [2, 2, 2]
}

test "a camel that's bought after a sale on the march joins at the next well" {
  var expedition = nearly_at_113(40, none)
  obey(edit expedition, :sell_camel)
  obey(edit expedition, :buy_camel)
  pass_hour(edit expedition)
  expect expedition.coins == 2 * 4 and expedition.crossing.camels.size == 3
}

test "the last camel isn't for sale, and carries on alone" {
  var expedition = Expedition.new()
  for _ in 0..2 { obey(edit expedition, :sell_camel) }
  expect obey(edit expedition, :sell_camel) fails :last_camel
  expedition.travel_to(541)
  expect expedition.coins == 80 + 539 and expedition.log[6].camels == 1
}

test "a sale is refused if the purse couldn't hold the price" {
  var expedition = nearly_at_113(2.pow(56) - 39, none)
  expect obey(edit expedition, :sell_camel) fails :too_many_coins

  expedition = Expedition { ..expedition, coins: 0, plan: expedition.plan.for_herd(1000) }
  expect obey(edit expedition, :sell_camel) fails :too_many_coins
}

// Watches from outside. It sees only where the camels are and what they carry, and keeps its own
// count of the sand and of the water that has gone.
type Witness { sand: Map<Int, Int> = Map(), miles_walked: Int = 0 }

fn Witness.watch_hour(edit self, edit expedition: Expedition) {
  before = copy expedition.crossing
  is_record = expedition.is_at_record_gap()
  pass_hour(edit expedition)
  walkers = before.camels + before.sold
  expect walkers.any(walker => not walker.is_resting())

  walkers_now = expedition.crossing.camels + expedition.crossing.sold
  expect walkers_now.all(walker => walker.water <= expedition.crossing.capacity)

  has_arrived = expedition.crossing.gap != before.gap
  for index, was in walkers {
    if was.is_resting() { continue }
    mile = if has_arrived { before.gap.width } else { walkers_now[index].mile }
    expect (mile - was.mile).abs() == 1 and was.water >= 1
    @miles_walked += 1
    if mile == 0 or mile == before.gap.width { continue }

    // Jars that were put down in this same hour don't count.
    taken = walkers_now[index].water - (was.water - 1)
    expect taken <= before.piles[mile].jars
    @sand.get_or_insert(mile, 0) -= taken
    expect (@sand.get(mile) else 0) >= 0
  }

  if not has_arrived { return }
  if is_record {
    abandoned = @sand.values().sum()
    expect expedition.log.last()?.jars_abandoned == abandoned
    expect expedition.log.last()?.jars_spent == @miles_walked + abandoned
  }

  self = Witness {}
}

type Near = Int where 1 <= it <= 12
type Pause = Int where 0 <= it <= 40
type Step = wait(Pause) | camel | sale | saddles | depot(Near) | assign(Near) | release(Near)

test "whatever is ordered, and whenever, nobody goes thirsty and the herd gets across" (
  steps: List<Step>,
) {
  var expedition = expedition_at(113, coins: 2000), witness = Witness {}
  for step in steps {
    order: Order = match step {
      :wait(hours) => {
        for _ in 0..hours { witness.watch_hour(edit expedition) }
        continue
      }
      :camel => :buy_camel
      :sale => :sell_camel
      :saddles => :buy_saddles
      :depot(mile) => :toggle_depot(mile)
      :assign(mile) => :assign_camel(mile)
      :release(mile) => :release_camel(mile)
    }

    obey(edit expedition, order) catch Refusal(_) {}
  }

  while expedition.crossing.gap.start < 127 { witness.watch_hour(edit expedition) }
  expect expedition.log[5].gap.width == 14
}

// What a player typically owns at some record gaps, which are 34, 52, 72 and 96 miles wide.
table Stage | well: Size | capacity: Size | herd_size: Size {
  early     | 1327       | 16             | 10
  middle    | 19_609     | 22             | 18
  late      | 31_397     | 26             | 22
  very_late | 360_653    | 34             | 30
}

// An expedition that has just reached this stage, with a depot and a route for each camel, and the
// coins for a few purchases. Walking there would take too long, so its log's figures are made up.
fn Stage.expedition(self, edit rng: random.Rng) -> Expedition {
  var plan = Plan.new(), mile = 0
  for _ in 0..@herd_size {
    mile += 1 + rng.below(4)
    plan.add_camel()
    expect plan.assign_camel(mile)
  }

  var crossing = camp_before(gap_after(@well), @capacity, plan)
  var guide = Guide.for_capacity(@capacity)
  dispatch.send_camels(edit crossing, plan, edit guide)
  log = record_wells.filter(well => well < @well).map(well => {
    Record { gap: gap_after(well), jars_spent: 300, jars_abandoned: 0, camels: 3, hours: 100 }
  })

  coins = 2 * (prices.of_saddles(@capacity) else 0) + 3 * (prices.of_camel(@herd_size) else 0)
  Expedition { crossing, plan, guide, coins, log }
}

// Gives an order for a mile in the gap or just past it. Most often, that mile has a depot.
fn Expedition.meddle(edit self, edit rng: random.Rng) {
  anywhere: Offset = 1 + rng.below(@crossing.gap.width + 3)
  mile = if rng.below(3) == 0 { anywhere } else { rng.choice(@plan.depots) else anywhere }
  order: Order = match rng.below(42) {
    0 => :buy_saddles
    1 | 2 => :buy_camel
    3..=12 => :toggle_depot(mile)
    13..=19 => :release_camel(mile)
    20 | 21 => :sell_camel
    else => :assign_camel(mile)
  }

  herd = copy @crossing.camels
  were_out = camels_out(@crossing)
  obey(edit self, order) catch Refusal(_) {}
  expect order is :sell_camel or @crossing.camels[..herd.size] == herd
  expect camels_out(@crossing) == were_out
}

// Each camel that's out, with its water and its trip, whether or not it's been sold.
fn camels_out(crossing: Crossing) -> List<Text> {
  walkers = (crossing.camels + crossing.sold).filter(walker => not walker.is_resting())
  walkers.map(walker => json.encode(walker)).sorted()
}

test "orders in the middle of a real game's gaps strand nobody, and the herd gets across" (
  stage: Stage,
  seed: u32,
) {
  set_time_limit(120s)
  var rng = random.new(seed), witness = Witness {}
  var expedition = stage.expedition(edit rng)

  // Some of the orders come in the same hour, and some after the depots have had time to fill.
  for _ in 0..60 {
    expedition.meddle(edit rng)
    for _ in 0..rng.below(5) * rng.below(20) { witness.watch_hour(edit expedition) }
  }

  expect json.decode<Expedition>(json.encode(expedition)) == expedition
  while expedition.crossing.gap.start == stage.well {
    if expedition.crossing.has_herd_left() { expedition.meddle(edit rng) }
    witness.watch_hour(edit expedition)
  }

  expect expedition.log.last()?.gap.start == stage.well
}
