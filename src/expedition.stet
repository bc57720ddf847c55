// The whole expedition: where it is, what it owns, and its log. It knows nothing about the screen
// or the clock, and the same orders at the same hours always give the same result.
part proofs/log

import json { Json }
import ./crossing { Crossing }
import ./dispatch { Guide }
import ./draft { Trial }
import ./logbook { Record }
import ./lookout { Lookout, Search, is_at_record_needing_depots }
import ./plan { Offset, Plan }
import ./prices { Purchase, first_capacity, first_herd_size }
import ./progress { Haul }
import ./quartermaster { Quartermaster }
import ./road { Gap }
import ./sieve

// All that the player can do. Camels that are out finish their trips whatever is ordered.
pub type Order =
  | buy_camel
  | sell_camel
  | buy_saddles
  | toggle_depot(Offset)
  | assign_camel(Offset)
  | release_camel(Offset)
  | hire
  | toggle_buying
  | toggle_drafting
  | restore_plan

pub type Refusal =
  | too_few_coins
  | too_many_coins
  | last_camel
  | no_spare_camel
  | no_camel_on_route
  | already_hired
  | not_hired
  | already_own_plan

pub type Expedition {
  pub readonly crossing: Crossing,
  pub readonly plan: Plan,
  pub readonly guide: Guide,
  pub readonly hour: Size = 0,
  pub readonly camped_at: Size = 0,  // the hour at which it reached this gap
  pub readonly wells_reached: Size = 1,
  pub readonly coins: Size = 0,
  pub readonly log: List<Record> = [],
  pub readonly quartermaster: Quartermaster? = none,
}
  claim 1 <= @crossing.camels.size <= @plan.routes.size
  claim if @guide.leading is some(led) { led < @crossing.camels.size }
  claim if @guide.leading_sold is some(led) { led < @crossing.sold.size }
  claim @guide.stride * 2 < @crossing.capacity and @camped_at <= @hour
  claim every i in 1..@log.size { @log[i - 1].gap.width < @log[i].gap.width }

  // The log starts where the road does, and each record stood until the next one, or until now.
  claim (@log.first()?.gap else @crossing.gap).start == 2
  claim every i in 1..@log.size { is_record_before(@log[i - 1].gap, @log[i].gap) }
  claim if @log.last() is some(latest) { is_record_before(latest.gap, @crossing.gap) }

  // No crossing is logged as quicker or cheaper than walking straight across.
  claim every camel in @crossing.camels { camel.mile <= @hour - @camped_at }
  claim every record in @log {
    record.camels >= 1
      and record.hours >= record.gap.width
      and record.jars_spent - record.jars_abandoned >= record.camels * record.gap.width
  }

  // The expedition never waits.
  claim @crossing.is_anyone_out()
  claim @crossing.is_herd_together()
  claim @crossing.has_herd_left() or @crossing.camels.size == @plan.routes.size

pub Expedition is Json

fn is_record_before(record: Gap, later: Gap) -> Bool {
  record.start < later.start and sieve.stands_until(record, later)
}

// The log has every record gap that's behind the expedition, and no other gap.
pub proof fn log_has_just_the_records(expedition: Expedition, gap: Gap) {
  spec log = expedition.log
  claim log.any(record => record.gap == gap)
    == (gap.start < expedition.crossing.gap.start and gap.is_record())

  prove every index in 0..log.size { log[index].gap.is_record() } by {
    if index > 0 { widest_so_far(expedition, index - 1) }
  }

  prove every index in 0..log.size { log[index].gap.start < expedition.crossing.gap.start }

  if not log.is_empty() { widest_so_far(expedition, log.size - 1) }
}

pub fn Expedition.new() -> Expedition {
  claim result.crossing.gap.start == 2 and result.log.is_empty()
  claim result.hour == 0
    and result.crossing.drunk == 0
    and result.crossing.piles.all(pile => pile.jars == 0)

  var plan = Plan.new()
  for _ in 0..first_herd_size { plan.add_camel() }
  var crossing = camp_before(Gap.first(), first_capacity, plan)
  var guide = Guide.for_capacity(first_capacity)
  dispatch.send_camels(edit crossing, plan, edit guide)
  Expedition { crossing, plan, guide }
}

// Returns a crossing of this gap, with the plan's herd resting at the near well.
pub fn camp_before(gap: Gap, capacity: Size, plan: Plan) -> Crossing {
  claim result.gap == gap and result.capacity == capacity and result.sold.is_empty()
  claim result.camels.size == plan.routes.size and result.camels.all(camel => camel.is_waiting())
  claim result.drunk == 0 and result.piles.all(pile => pile.jars == 0)

  var crossing = Crossing.new(gap, capacity)
  for _ in plan.routes { crossing.add_camel() }
  crossing
}

pub fn Expedition.is_at_record_gap(self) -> Bool {
  claim result == @log.all(record => record.gap.width < @crossing.gap.width)

  logbook.is_new_record(@log, @crossing.gap)
}

// The lookout only saves the quartermaster from searching the same road twice.
pub fn Expedition.pass_hour(edit self, edit lookout: Lookout) {
  spec gap = (old @crossing).gap
  spec herd = (old @crossing).camels
  spec sold = (old @crossing).sold
  spec is_record = (old @log).all(record => record.gap.width < gap.width)
  spec drunk = (old @crossing).drunk + (old @crossing).camels_out()
  claim @hour == old @hour + 1

  // The quartermaster works only at a well, and only at the duties that are on.
  claim @is_buying() == (old self).is_buying() and @is_drafting() == (old self).is_drafting()
  claim @plan == old @plan or (@crossing.gap != gap and (@is_buying() or @is_drafting()))
  claim @is_drafting() or @plan.only_adds_spares_to(old @plan)
  claim if @crossing.gap == gap {
    @coins == old @coins
  } else {
    @is_buying() or @coins == old @coins + herd.size * gap.width
  }

  // No hour takes a camel, or adds more to the player's wealth than the herd's pay at a well.
  claim @plan.routes.size >= (old @plan).routes.size
  claim @wealth()
    <= (old self).wealth() + if @crossing.gap == gap { 0 } else { herd.size * gap.width }

  // It stays in its gap or moves on to the very next one.
  claim @crossing.gap == gap or @crossing.gap.start == gap.start + gap.width

  // It moves on just when the herd has reached the far well, and each sold camel has reached a well
  // too, so none is left behind.
  claim (@crossing.gap != gap)
    == (herd.all(camel => camel.is_due_at(gap.width))
      and sold.all(camel => camel.is_due_at(0) or camel.is_due_at(gap.width)))

  // Until then, each camel that's out keeps to its trip. One that gets home may be sent out again.
  claim if @crossing.gap == gap {
    @crossing.camels.size == herd.size and every index, camel in herd {
      camel.is_resting() or camel.is_due_at(0) or @crossing.camels[index].is_hour_after(camel)
    }
  }

  // A sold camel keeps to its trip too, and is never sent out again.
  claim if @crossing.gap == gap {
    @crossing.sold.size == sold.size
      and every index, camel in sold { @crossing.sold[index].is_hour_after(camel) }
  }

  // Every hour brings the far well nearer.
  claim @crossing.gap != gap
    or @departures_left() < (old self).departures_left()
    or (@departures_left() == (old self).departures_left()
      and @crossing.jars_set_aside() < (old @crossing).jars_set_aside())

  // The log gains an entry just when a record gap has been crossed. It has all the water drawn for
  // the gap, and what the camels didn't drink of that was left in the sand.
  claim if @crossing.gap != gap and is_record {
    @log.last() is some(entry)
      and @log == old @log + [entry]
      and entry.gap == gap
      and entry.jars_spent == old @crossing.drawn
      and entry.jars_abandoned == entry.jars_spent - drunk
      and entry.camels == herd.size
      and entry.hours == @hour - old @camped_at
  } else {
    @log == old @log
  }

  // Those counts start from nothing at each well, and run on until the next.
  claim if @crossing.gap == gap {
    @camped_at == old @camped_at and @crossing.drunk == drunk
  } else {
    @camped_at == @hour
      and @crossing.drunk == 0
      and @crossing.piles.all(pile => pile.jars == 0)
      and @crossing.camels.all(camel => camel.mile == 0)
      and @crossing.sold.is_empty()
      and @crossing.camels.size == @plan.routes.size
  }

  @hour += 1
  @crossing.pass_hour()
  if @crossing.is_finished() {
    // Ask this first. Once the gap is in the log, it no longer beats the record.
    was_planned_for = is_at_record_needing_depots(@crossing, @log)
    logbook.add_if_record(edit @log, @crossing, hours: @hour - @camped_at)
    @coins += pay_for(@crossing)

    @crossing = camp_before(@crossing.gap.next(), @crossing.capacity, @plan)
    @camped_at = @hour
    @wells_reached += 1

    // The guide's stride allows for any saddles that are bought here.
    has_bought = do_buying(@quartermaster, edit @coins, edit @plan, edit @crossing)
    @guide = Guide.for_capacity(@crossing.capacity)

    // With the same herd, saddles and gap to plan for as last time, he'd only keep the plan again.
    if was_planned_for or has_bought {
      redraft(edit @quartermaster, edit @plan, @crossing, @guide, @log, edit lookout)
    }
  }

  dispatch.send_camels(edit @crossing, @plan, edit @guide)
}

// Each camel's salt sells for a coin a mile.
fn pay_for(crossing: Crossing) -> Int { crossing.camels.size * crossing.gap.width }

spec fn Expedition.departures_left(self) -> Int {
  Haul.of(@crossing, @plan.depots, @guide.stride).departures_left(@crossing)
}

// Left alone with any plan, at any hour of any crossing, the expedition reaches the next well. The
// game doesn't call this, and it's here for its claims.
pub fn Expedition.finish_gap(edit self) {
  claim terminates
  claim @crossing.gap.start == (old @crossing).gap.start + (old @crossing).gap.width

  gap = @crossing.gap
  var lookout = Lookout.new()
  while @crossing.gap == gap {
    decreases (
      if @crossing.gap == gap { 1 } else { 0 },
      @departures_left(),
      @crossing.jars_set_aside(),
    )

    @pass_hour(edit lookout)
  }
}

pub fn Expedition.camel_price(self) -> Size? { prices.of_camel(@plan.herd_size()) }
pub fn Expedition.saddle_price(self) -> Size? { prices.of_saddles(@crossing.capacity) }

// What a camel would fetch. The last one isn't for sale, since the expedition has to go on.
pub fn Expedition.sale_price(self) -> Size {
  if @plan.herd_size() == 1 { fail Refusal.last_camel }
  price = prices.of_camel_sold(@plan.herd_size()) else fail Refusal.too_many_coins
  if Size.of(@coins + price) is none { fail Refusal.too_many_coins }
  price
}

spec fn Expedition.wealth(self) -> Int { @coins + prices.herd_value(@plan.routes.size) }

pub fn Expedition.is_buying(self) -> Bool { @quartermaster?.is_buying else false }
pub fn Expedition.is_drafting(self) -> Bool { @quartermaster?.is_drafting else false }

pub fn Expedition.obey(edit self, order: Order, edit lookout: Lookout) {
  spec is_sale = order is :sell_camel
  spec herd_size = (old @plan).routes.size

  // A refused order costs nothing, and no order touches the log or the jars in the sand.
  claim if fails { identical(self, old self) }
  claim @log == old @log and @crossing.piles == (old @crossing).piles
  claim @crossing.gap == (old @crossing).gap and @crossing.drawn == (old @crossing).drawn
  claim @hour == old @hour
    and @camped_at == old @camped_at
    and @crossing.drunk == (old @crossing).drunk

  // No order adds to the player's wealth, so none that come back to the same herd make a profit.
  claim @wealth() <= (old self).wealth()

  // A sale is refused only for the last camel, or if the purse couldn't hold the price.
  claim if is_sale {
    succeeds
      == (herd_size > 1
        and prices.of_camel(herd_size - 1) is some(price)
        and old @coins + price / 2 <= 1 << 56)
  }

  // It takes one camel from the herd, and changes no trip that's under way.
  claim if is_sale and succeeds {
    @plan.routes.size == herd_size - 1
      and @crossing.camels.size == min((old @crossing).camels.size, herd_size - 1)
      and @crossing.has_same_camels_out_as(old @crossing)
      and (@is_drafting() or @plan.is_one_sale_after(old @plan))
  }

  // It pays half of what a camel now costs.
  claim if is_sale and succeeds {
    @camel_price() is some(price) and @coins == old @coins + price / 2 and @coins > old @coins
  }

  // It turns buying off, leaves drafting as it is, and doesn't make his plan the player's.
  claim if is_sale and succeeds {
    not @is_buying()
      and @is_drafting() == (old self).is_drafting()
      and ((old @quartermaster)?.own_plan is none
        or @quartermaster?.own_plan == (old @quartermaster)?.own_plan)
  }

  // No other order takes a camel, moves one, or changes its water or its trip.
  claim if not is_sale {
    @plan.routes.size >= herd_size
      and (old @crossing).camels.is_prefix_of(@crossing.camels)
      and @crossing.sold == (old @crossing).sold
  }

  // Nor does any pay coins. Nothing is spent but by the player, or as buying is turned on.
  claim if not is_sale and @coins != old @coins {
    @coins < old @coins
      and (order is :buy_camel | :buy_saddles | :hire or (order is :toggle_buying and @is_buying()))
  }

  // While drafting is off, the plan changes only by the player's own orders, or by gaining spares.
  spec is_own_change =
    order is :toggle_depot(_) | :assign_camel(_) | :release_camel(_) | :restore_plan
  claim is_own_change or is_sale or @is_drafting() or @plan.only_adds_spares_to(old @plan)

  // He doesn't draft over a change that the player makes, and u brings back the plan that he
  // replaced.
  claim if succeeds and is_own_change { not @is_drafting() and @quartermaster?.own_plan is none }
  claim if succeeds and order is :restore_plan {
    (old @quartermaster)?.own_plan is some(own) and @plan == own.for_herd(herd_size)
  }

  coins_before = @coins
  match order {
    :buy_camel => @buy_camel()
    :sell_camel => @sell_camel()
    :buy_saddles => @buy_saddles()
    :toggle_depot(mile) => @toggle_depot(mile)
    :assign_camel(mile) => @assign_camel(mile)
    :release_camel(mile) => @release_camel(mile)
    :hire => @hire()
    :toggle_buying => @toggle_buying()
    :toggle_drafting => @toggle_drafting()
    :restore_plan => @restore_plan()
  }

  // He drafts as soon as that duty is turned on, and after each purchase or sale.
  if order is :toggle_drafting or @coins != coins_before {
    redraft(edit @quartermaster, edit @plan, @crossing, @guide, @log, edit lookout)
  }
}

fn Expedition.buy_camel(edit self) {
  purchase = Purchase { camels: 1, cost: @affordable(@camel_price()) }
  buy(purchase, edit @coins, edit @plan, edit @crossing)
}

fn Expedition.sell_camel(edit self) {
  @coins += @sale_price()
  index = @plan.remove_camel()

  // If a camel is waiting to join the herd at the next well, it takes this one's place.
  if @crossing.camels.size > @plan.herd_size() {
    @guide.note_sale(index, @crossing.remove_camel(index))
  }

  if edit @quartermaster is some(hired) { hired.is_buying = false }
}

fn Expedition.buy_saddles(edit self) {
  purchase = Purchase { saddles: 1, cost: @affordable(@saddle_price()) }
  buy(purchase, edit @coins, edit @plan, edit @crossing)
}

fn Expedition.toggle_depot(edit self, mile: Offset) {
  if @plan.depots.has(mile) { @plan.remove_depot(mile) } else { @plan.place_depot(mile) }
  @take_over_plan()
}

fn Expedition.assign_camel(edit self, mile: Offset) {
  if not @plan.assign_camel(mile) { fail Refusal.no_spare_camel }
  @take_over_plan()
}

fn Expedition.release_camel(edit self, mile: Offset) {
  if not @plan.release_camel(mile) { fail Refusal.no_camel_on_route }
  @take_over_plan()
}

fn Expedition.hire(edit self) {
  if @quartermaster is not none { fail Refusal.already_hired }
  @coins -= @affordable(prices.of_quartermaster)
  @quartermaster = Quartermaster {}
}

fn Expedition.toggle_buying(edit self) {
  edit hired = @quartermaster else fail Refusal.not_hired
  hired.is_buying = not hired.is_buying
  _ = do_buying(@quartermaster, edit @coins, edit @plan, edit @crossing)
}

fn Expedition.toggle_drafting(edit self) {
  edit hired = @quartermaster else fail Refusal.not_hired
  hired.is_drafting = not hired.is_drafting
}

fn Expedition.restore_plan(edit self) {
  hired = @quartermaster else fail Refusal.not_hired
  own = hired.own_plan else fail Refusal.already_own_plan
  @plan = own.for_herd(@plan.herd_size())
  @take_over_plan()
}

fn Expedition.take_over_plan(edit self) {
  if edit @quartermaster is some(hired) { hired.hand_over_plan() }
}

// Returns the price, or refuses the order if the coins don't cover it.
fn Expedition.affordable(self, price: Size?) -> Size {
  cost = price else fail Refusal.too_few_coins
  if cost > @coins { fail Refusal.too_few_coins }
  cost
}

// The functions from here on take the expedition's parts. At a well they run while no camel is out,
// which the claims on an Expedition don't allow, so they can't be its methods.

// If buying is on, the quartermaster spends what he can. Returns whether he bought anything.
fn do_buying(
  quartermaster: Quartermaster?,
  edit coins: Size,
  edit plan: Plan,
  edit crossing: Crossing,
) -> Bool {
  hired = quartermaster else return false
  purchase = hired.choose_purchase(coins, plan.herd_size(), crossing.capacity)
  buy(purchase, edit coins, edit plan, edit crossing)
  purchase.cost > 0
}

fn buy(purchase: Purchase, edit coins: Size, edit plan: Plan, edit crossing: Crossing) {
  claim plan.only_adds_spares_to(old plan) and crossing.sold == (old crossing).sold
  claim plan.routes.size == (old plan).routes.size + purchase.camels
  claim (old crossing).has_herd_left()
    or crossing.camels.size == (old crossing).camels.size + purchase.camels
  claim every index, camel in crossing.camels {
    if index < (old crossing).camels.size {
      camel == (old crossing).camels[index]
    } else {
      camel.is_waiting()
    }
  }

  coins -= purchase.cost
  crossing.raise_capacity(crossing.capacity + purchase.saddles * prices.jars_per_saddle)
  for _ in 0..purchase.camels {
    plan.add_camel()

    // If the herd has left, the new camel joins it at the next well.
    if not crossing.has_herd_left() { crossing.add_camel() }
  }
}

// If drafting is on, the quartermaster plans for the next record gap that needs depots.
fn redraft(
  edit quartermaster: Quartermaster?,
  edit plan: Plan,
  crossing: Crossing,
  guide: Guide,
  log: [Record],
  edit lookout: Lookout,
) {
  // He changes the plan only for one with a better forecast, in the gap that the screen then shows.
  claim plan == old plan
    or (lookout.next_record(Search.new(crossing, log)) is some(shown)
      and draft.is_better(
        Trial.new(shown, crossing, guide).forecast(plan),
        Trial.new(shown, crossing, guide).forecast(old plan),
      ))

  // The first plan that he replaces is kept, however many drafts follow.
  spec kept = (old quartermaster)?.own_plan
  claim quartermaster?.own_plan
    == if kept is none and plan != old plan { some(old plan) } else { kept }

  edit hired = quartermaster else return
  if not hired.is_drafting { return }
  gap = lookout.find_record(Search.new(crossing, log))
  better = draft.improve(plan, Trial.new(gap, crossing, guide)) else return
  if hired.own_plan is none { hired.own_plan = plan }
  plan = better
}
