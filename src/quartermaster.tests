import random
import ./draft { Trial }
import ./expedition { Expedition, Order, Refusal, expedition_at }
import ./lookout { Lookout }
import ./plan { Offset }
import ./road { Gap }

const buyer = Quartermaster { is_buying: true }

test "he buys whichever is cheaper, until he can't pay for either" {
  // Camels cost 80, 120, 180, 270, 410 and 620, and saddles 400 and 800.
  expect buyer.choose_purchase(79, 3, 8) == Purchase {}
  expect buyer.choose_purchase(80, 3, 8) == Purchase { camels: 1, cost: 80 }
  expect buyer.choose_purchase(1049, 3, 8) == Purchase { camels: 4, cost: 650 }
  expect buyer.choose_purchase(1060, 3, 8) == Purchase { camels: 4, saddles: 1, cost: 1050 }
  expect buyer.choose_purchase(2000, 3, 8) == Purchase { camels: 5, saddles: 1, cost: 1460 }
}

test "he goes on with one kind when the other has no price" {
  expect buyer.choose_purchase(400, 1000, 8) == Purchase { saddles: 1, cost: 400 }
  expect buyer.choose_purchase(80, 3, 1000) == Purchase { camels: 1, cost: 80 }
  expect buyer.choose_purchase(1_000_000, 1000, 1000) == Purchase {}
}

test "he buys nothing while buying is off" {
  expect Quartermaster { is_drafting: true }.choose_purchase(2000, 3, 8) == Purchase {}
}

// The owner's rules, with no short cuts: it buys one thing at a time, walks the road to find the
// gap, and drafts at every well. It takes only the herd's progress from the real game.
type Model {
  gap: Gap,
  coins: Size,
  plan: Plan,
  mine: Plan,
  is_mine: Bool = true,
  record: Size = 8,
  capacity: Size = 8,
  stride: Size = 2,
  is_buying: Bool = false,
  is_drafting: Bool = false,
}

fn Model.buy_one(edit self, is_camel: Bool) -> Bool {
  price = price_of(is_camel, @plan.herd_size(), @capacity)
  if price > @coins { return false }
  @coins -= price
  if is_camel { @plan.add_camel() } else { @capacity += 2 }
  true
}

fn price_of(is_camel: Bool, herd_size: Size, capacity: Size) -> Size {
  price = if is_camel { prices.of_camel(herd_size) } else { prices.of_saddles(capacity) }
  price else panic("no game here gets that far")
}

fn Model.buy(edit self) {
  while @is_buying {
    herd_size = @plan.herd_size()
    is_camel = price_of(true, herd_size, @capacity) < price_of(false, herd_size, @capacity)
    if not @buy_one(is_camel) { return }
  }
}

// The plan without a spare camel, or else without one from its farthest route.
fn without_one_camel(plan: Plan) -> Plan {
  var routes = copy plan.routes
  farthest = plan.depots.filter(mile => plan.camels_on(mile) > 0).max()
  leaving = if routes.has(none) { none } else { farthest }
  _ = routes.remove(routes.find_last_where(route => route == leaving) else panic("it has no camel"))
  json.decode<Plan>("\{\"depots\":{json.encode(plan.depots)},\"routes\":{json.encode(routes)}}")
}

fn Model.draft(edit self) {
  if not @is_drafting { return }
  var gap = @gap
  while gap.width <= @record or gap.width <= @capacity { gap = gap.next() }
  stride = if gap == @gap { @stride } else { @capacity / 3 }
  @plan = draft.improve(@plan, Trial { gap, capacity: @capacity, stride }) else return
  @is_mine = false
}

fn Model.reach_well(edit self, camels_paid: Size) {
  @coins += camels_paid * @gap.width
  @record = max(@record, @gap.width)
  @gap = @gap.next()
  @buy()
  @stride = @capacity / 3
  @draft()
}

// Returns whether the order is carried out.
fn Model.obey(edit self, order: Order) -> Bool {
  match order {
    :hire => return false
    :buy_camel | :buy_saddles => if not @buy_one(order is :buy_camel) { return false }
    :sell_camel => {
      if @plan.herd_size() == 1 { return false }
      @plan = without_one_camel(@plan)
      if @is_mine { @mine = @plan }
      @coins += price_of(true, @plan.herd_size(), @capacity) / 2
      @is_buying = false
    }
    :toggle_buying => {
      @is_buying = not @is_buying
      @buy()
    }
    :toggle_drafting => @is_drafting = not @is_drafting
    :toggle_depot(mile) => {
      if @plan.depots.has(mile) { @plan.remove_depot(mile) } else { @plan.place_depot(mile) }
    }
    :assign_camel(mile) => if not @plan.assign_camel(mile) { return false }
    :release_camel(mile) => if not @plan.release_camel(mile) { return false }
    :restore_plan => {
      if @is_mine { return false }
      while @mine.herd_size() < @plan.herd_size() { @mine.add_camel() }
      while @mine.herd_size() > @plan.herd_size() { @mine = without_one_camel(@mine) }
      @plan = @mine
    }
  }

  if order is :toggle_depot(_) | :assign_camel(_) | :release_camel(_) | :restore_plan {
    (@mine, @is_mine, @is_drafting) = (@plan, true, false)
  }

  @draft()
  true
}

fn Model.expect_same_as(self, game: Expedition) {
  expect game.crossing.gap == @gap and game.coins == @coins and game.plan == @plan
  expect game.crossing.capacity == @capacity and game.guide.stride == @stride
  expect game.is_buying() == @is_buying and game.is_drafting() == @is_drafting
}

fn any_order(edit rng: random.Rng) -> Order {
  mile: Offset = 1 + rng.below(8)
  match rng.below(19) {
    0 => :hire
    1 | 2 => :buy_camel
    3 => :buy_saddles
    4 => :toggle_depot(mile)
    5 => :assign_camel(mile)
    6 => :release_camel(mile)
    7 | 8 => :restore_plan
    9..=11 => :toggle_buying
    12..=14 => :sell_camel
    else => :toggle_drafting
  }
}

test "whatever is ordered, and whenever, he does what the model does" (coins: u16, seed: u32) {
  set_time_limit(120s)
  var lookout = Lookout.new(), rng = random.new(seed)
  purse = Size(coins >> rng.below(8))
  var game = expedition_at(113, coins: 5000 + purse)
  game.obey(:hire, edit lookout)
  var model = Model { gap: game.crossing.gap, coins: purse, plan: game.plan, mine: game.plan }
  for _ in 0..40 {
    order = any_order(edit rng)
    var is_carried_out = true
    game.obey(order, edit lookout) catch Refusal(_) { is_carried_out = false }
    expect model.obey(order) == is_carried_out
    model.expect_same_as(game)

    for _ in 0..rng.below(3) * rng.below(80) {
      camels = game.crossing.camels.size
      game.pass_hour(edit lookout)
      if game.crossing.gap != model.gap { model.reach_well(camels) }
      model.expect_same_as(game)
    }
  }
}
