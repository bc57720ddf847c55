// The whole expedition: where it is, what it owns, and its log. It knows nothing about the screen
// or the clock, and the same orders at the same hours always give the same result.
part orders, proofs/log

import json { Json }
import ./crossing { Crossing }
import ./dispatch { Guide }
import ./draft { Trial }
import ./logbook { Record }
import ./lookout { Lookout, Search, is_at_record_needing_depots }
import ./plan { Offset, Plan }
import ./prices { Purchase, first_capacity, first_herd_size }
import ./progress { Haul }
import ./quartermaster { Quartermaster }
import ./road { Gap }
import ./sieve

pub type Expedition {
  pub readonly crossing: Crossing,
  pub readonly plan: Plan,
  pub readonly guide: Guide,
  pub readonly hour: Size = 0,
  pub readonly camped_at: Size = 0,  // the hour at which it reached this gap
  pub readonly wells_reached: Size = 1,
  pub readonly coins: Size = 0,
  pub readonly log: List<Record> = [],
  pub readonly quartermaster: Quartermaster? = none,
}
  claim 1 <= @crossing.camels.size <= @plan.routes.size
  claim @guide.belongs_to(@crossing)
  claim @guide.stride * 2 < @crossing.capacity and @camped_at <= @hour
  claim every i in 1..@log.size { @log[i - 1].gap.width < @log[i].gap.width }

  // The log starts where the road does, and each record stood until the next one, or until now.
  claim (@log.first()?.gap else @crossing.gap).start == 2
  claim every i in 1..@log.size { is_record_before(@log[i - 1].gap, @log[i].gap) }
  claim if @log.last() is some(latest) { is_record_before(latest.gap, @crossing.gap) }

  // No crossing is logged as quicker or cheaper than walking straight across.
  claim every camel in @crossing.camels { camel.mile <= @hour - @camped_at }
  claim every record in @log {
    record.camels >= 1
      and record.hours >= record.gap.width
      and record.jars_spent - record.jars_abandoned >= record.camels * record.gap.width
  }

  // The expedition never waits.
  claim @crossing.is_anyone_out()
  claim @crossing.is_herd_together()
  claim @crossing.has_herd_left() or @crossing.camels.size == @plan.routes.size

pub Expedition is Json

fn is_record_before(record: Gap, later: Gap) -> Bool {
  record.start < later.start and sieve.stands_until(record, later)
}

// The log has every record gap that's behind the expedition, and no other gap.
pub proof fn log_has_just_the_records(expedition: Expedition, gap: Gap) {
  spec log = expedition.log
  claim log.any(record => record.gap == gap)
    == (gap.start < expedition.crossing.gap.start and gap.is_record())

  prove every index in 0..log.size { log[index].gap.is_record() } by {
    if index > 0 { widest_so_far(expedition, index - 1) }
  }

  prove every index in 0..log.size { log[index].gap.start < expedition.crossing.gap.start }

  if not log.is_empty() { widest_so_far(expedition, log.size - 1) }
}

pub fn Expedition.new() -> Expedition {
  claim result.crossing.gap.start == 2 and result.log.is_empty()
  claim result.hour == 0
    and result.crossing.drunk == 0
    and result.crossing.piles.all(pile => pile.jars == 0)

  var plan = Plan.new()
  for _ in 0..first_herd_size { plan.add_camel() }
  var crossing = camp_before(Gap.first(), first_capacity, plan)
  var guide = Guide.for_capacity(first_capacity)
  dispatch.send_camels(edit crossing, plan, edit guide)
  Expedition { crossing, plan, guide }
}

// Returns a crossing of this gap, with the plan's herd resting at the near well.
pub fn camp_before(gap: Gap, capacity: Size, plan: Plan) -> Crossing {
  claim result.gap == gap and result.capacity == capacity and result.sold.is_empty()
  claim result.camels.size == plan.routes.size and result.camels.all(camel => camel.is_waiting())
  claim result.drunk == 0 and result.piles.all(pile => pile.jars == 0)

  var crossing = Crossing.new(gap, capacity)
  for _ in plan.routes { crossing.add_camel() }
  crossing
}

pub fn Expedition.is_at_record_gap(self) -> Bool {
  claim result == @log.all(record => record.gap.width < @crossing.gap.width)

  logbook.is_new_record(@log, @crossing.gap)
}

spec fn Expedition.wealth(self) -> Int { @coins + prices.herd_value(@plan.routes.size) }

pub fn Expedition.is_buying(self) -> Bool { @quartermaster?.is_buying else false }
pub fn Expedition.is_drafting(self) -> Bool { @quartermaster?.is_drafting else false }

// The lookout only saves the quartermaster from searching the same road twice.
pub fn Expedition.pass_hour(edit self, edit lookout: Lookout) {
  spec gap = (old @crossing).gap
  spec herd = (old @crossing).camels
  spec sold = (old @crossing).sold
  spec is_record = (old @log).all(record => record.gap.width < gap.width)
  spec drunk = (old @crossing).drunk + (old @crossing).camels_out()
  claim @hour == old @hour + 1

  // The quartermaster works only at a well, and only at the duties that are on.
  claim @is_buying() == (old self).is_buying() and @is_drafting() == (old self).is_drafting()
  claim @plan == old @plan or (@crossing.gap != gap and (@is_buying() or @is_drafting()))
  claim @is_drafting() or @plan.only_adds_spares_to(old @plan)
  claim if @crossing.gap == gap {
    @coins == old @coins
  } else {
    @is_buying() or @coins == old @coins + herd.size * gap.width
  }

  // No hour takes a camel, or adds more to the player's wealth than the herd's pay at a well.
  claim @plan.routes.size >= (old @plan).routes.size
  claim @wealth()
    <= (old self).wealth() + if @crossing.gap == gap { 0 } else { herd.size * gap.width }

  // It stays in its gap or moves on to the very next one.
  claim @crossing.gap == gap or @crossing.gap.start == gap.start + gap.width

  // It moves on just when the herd has reached the far well, and each sold camel has reached a well
  // too, so none is left behind.
  claim (@crossing.gap != gap)
    == (herd.all(camel => camel.is_due_at(gap.width))
      and sold.all(camel => camel.is_due_at(0) or camel.is_due_at(gap.width)))

  // Until then, each camel that's out keeps to its trip. One that gets home may be sent out again.
  claim if @crossing.gap == gap {
    @crossing.camels.size == herd.size and every index, camel in herd {
      camel.is_resting() or camel.is_due_at(0) or @crossing.camels[index].is_hour_after(camel)
    }
  }

  // A sold camel keeps to its trip too, and is never sent out again.
  claim if @crossing.gap == gap {
    @crossing.sold.size == sold.size
      and every index, camel in sold { @crossing.sold[index].is_hour_after(camel) }
  }

  // Every hour brings the far well nearer.
  claim @crossing.gap != gap
    or @departures_left() < (old self).departures_left()
    or (@departures_left() == (old self).departures_left()
      and @crossing.jars_set_aside() < (old @crossing).jars_set_aside())

  // The log gains an entry just when a record gap has been crossed. It has all the water drawn for
  // the gap, and what the camels didn't drink of that was left in the sand.
  claim if @crossing.gap != gap and is_record {
    @log.last() is some(entry)
      and @log == old @log + [entry]
      and entry.gap == gap
      and entry.jars_spent == old @crossing.drawn
      and entry.jars_abandoned == entry.jars_spent - drunk
      and entry.camels == herd.size
      and entry.hours == @hour - old @camped_at
  } else {
    @log == old @log
  }

  // Those counts start from nothing at each well, and run on until the next.
  claim if @crossing.gap == gap {
    @camped_at == old @camped_at and @crossing.drunk == drunk
  } else {
    @camped_at == @hour
      and @crossing.drunk == 0
      and @crossing.piles.all(pile => pile.jars == 0)
      and @crossing.camels.all(camel => camel.mile == 0)
      and @crossing.sold.is_empty()
      and @crossing.camels.size == @plan.routes.size
  }

  @hour += 1
  @crossing.pass_hour()
  if @crossing.is_finished() {
    // Ask this first. Once the gap is in the log, it no longer beats the record.
    was_planned_for = is_at_record_needing_depots(@crossing, @log)
    logbook.add_if_record(edit @log, @crossing, hours: @hour - @camped_at)
    @coins += pay_for(@crossing)

    @crossing = camp_before(@crossing.gap.next(), @crossing.capacity, @plan)
    @camped_at = @hour
    @wells_reached += 1

    // The guide's stride allows for any saddles that are bought here.
    has_bought = do_buying(@quartermaster, edit @coins, edit @plan, edit @crossing)
    @guide = Guide.for_capacity(@crossing.capacity)

    // With the same herd, saddles and gap to plan for as last time, he'd only keep the plan again.
    if was_planned_for or has_bought {
      redraft(edit @quartermaster, edit @plan, @crossing, @guide, @log, edit lookout)
    }
  }

  dispatch.send_camels(edit @crossing, @plan, edit @guide)
}

// Each camel's salt sells for a coin a mile.
fn pay_for(crossing: Crossing) -> Int { crossing.camels.size * crossing.gap.width }

spec fn Expedition.departures_left(self) -> Int {
  Haul.of(@crossing, @plan.depots, @guide.stride).departures_left(@crossing)
}

// Left alone with any plan, at any hour of any crossing, the expedition reaches the next well. The
// game doesn't call this, and it's here for its claims.
pub fn Expedition.finish_gap(edit self) {
  claim terminates
  claim @crossing.gap.start == (old @crossing).gap.start + (old @crossing).gap.width

  gap = @crossing.gap
  var lookout = Lookout.new()
  while @crossing.gap == gap {
    decreases (
      if @crossing.gap == gap { 1 } else { 0 },
      @departures_left(),
      @crossing.jars_set_aside(),
    )

    @pass_hour(edit lookout)
  }
}

// The functions from here on take the expedition's parts. At a well they run while no camel is out,
// which the claims on an Expedition don't allow, so they can't be its methods.

// If buying is on, the quartermaster spends what he can. Returns whether he bought anything.
fn do_buying(
  quartermaster: Quartermaster?,
  edit coins: Size,
  edit plan: Plan,
  edit crossing: Crossing,
) -> Bool {
  // He spends only while buying is on, and never adds to the player's wealth.
  claim (quartermaster?.is_buying else false) or (coins == old coins and plan == old plan)
  claim coins + prices.herd_value(plan.routes.size)
    <= old coins + prices.herd_value((old plan).routes.size)

  hired = quartermaster else return false
  purchase = hired.choose_purchase(coins, plan.herd_size(), crossing.capacity)
  buy(purchase, edit coins, edit plan, edit crossing)
  purchase.cost > 0
}

fn buy(purchase: Purchase, edit coins: Size, edit plan: Plan, edit crossing: Crossing) {
  claim plan.only_adds_spares_to(old plan) and crossing.sold == (old crossing).sold
  claim plan.routes.size == (old plan).routes.size + purchase.camels
  claim (old crossing).has_herd_left()
    or crossing.camels.size == (old crossing).camels.size + purchase.camels
  claim every index, camel in crossing.camels {
    if index < (old crossing).camels.size {
      camel == (old crossing).camels[index]
    } else {
      camel.is_waiting()
    }
  }

  coins -= purchase.cost
  crossing.raise_capacity(crossing.capacity + purchase.saddles * prices.jars_per_saddle)
  for _ in 0..purchase.camels {
    plan.add_camel()

    // If the herd has left, the new camel joins it at the next well.
    if not crossing.has_herd_left() { crossing.add_camel() }
  }
}

// If drafting is on, the quartermaster plans for the next record gap that needs depots.
fn redraft(
  edit quartermaster: Quartermaster?,
  edit plan: Plan,
  crossing: Crossing,
  guide: Guide,
  log: [Record],
  edit lookout: Lookout,
) {
  // He changes the plan only for one with a better forecast, in the gap that the screen then shows.
  claim plan == old plan
    or (lookout.next_record(Search.new(crossing, log)) is some(shown)
      and draft.is_better(
        Trial.new(shown, crossing, guide).forecast(plan),
        Trial.new(shown, crossing, guide).forecast(old plan),
      ))

  // The first plan that he replaces is kept, however many drafts follow.
  spec kept = (old quartermaster)?.own_plan
  claim quartermaster?.own_plan
    == if kept is none and plan != old plan { some(old plan) } else { kept }

  edit hired = quartermaster else return
  if not hired.is_drafting { return }
  gap = lookout.find_record(Search.new(crossing, log))
  better = draft.improve(plan, Trial.new(gap, crossing, guide)) else return
  if hired.own_plan is none { hired.own_plan = plan }
  plan = better
}
