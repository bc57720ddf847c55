// The player's orders: what each does to the expedition, and when it's refused.
part of expedition

// All that the player can do. Camels that are out finish their trips whatever is ordered.
pub type Order =
  | buy_camel
  | sell_camel
  | buy_saddles
  | toggle_depot(Offset)
  | assign_camel(Offset)
  | release_camel(Offset)
  | hire
  | toggle_buying
  | toggle_drafting
  | restore_plan

pub type Refusal =
  | too_few_coins
  | too_many_coins
  | last_camel
  | no_spare_camel
  | no_camel_on_route
  | already_hired
  | not_hired
  | already_own_plan

pub fn Expedition.camel_price(self) -> Size? { prices.of_camel(@plan.herd_size()) }
pub fn Expedition.saddle_price(self) -> Size? { prices.of_saddles(@crossing.capacity) }

// What a camel would fetch. The last one isn't for sale, since the expedition has to go on.
pub fn Expedition.sale_price(self) -> Size {
  if @plan.herd_size() == 1 { fail Refusal.last_camel }
  price = prices.of_camel_sold(@plan.herd_size()) else fail Refusal.too_many_coins
  if Size.of(@coins + price) is none { fail Refusal.too_many_coins }
  price
}

pub fn Expedition.obey(edit self, order: Order, edit lookout: Lookout) {
  spec is_sale = order is :sell_camel
  spec herd_size = (old @plan).routes.size

  // A refused order costs nothing, and no order touches the log or the jars in the sand.
  claim if fails { identical(self, old self) }
  claim @log == old @log and @crossing.piles == (old @crossing).piles
  claim @crossing.gap == (old @crossing).gap and @crossing.drawn == (old @crossing).drawn
  claim @hour == old @hour
    and @camped_at == old @camped_at
    and @crossing.drunk == (old @crossing).drunk

  // No order adds to the player's wealth, so none that come back to the same herd make a profit.
  claim @wealth() <= (old self).wealth()

  // A sale is refused only for the last camel, or if the purse couldn't hold the price.
  claim if is_sale {
    succeeds
      == (herd_size > 1
        and prices.of_camel(herd_size - 1) is some(price)
        and old @coins + price / 2 <= 1 << 56)
  }

  // It takes one camel from the herd, and changes no trip that's under way.
  claim if is_sale and succeeds {
    @plan.routes.size == herd_size - 1
      and @crossing.camels.size == min((old @crossing).camels.size, herd_size - 1)
      and @crossing.has_same_camels_out_as(old @crossing)
      and (@is_drafting() or @plan.is_one_sale_after(old @plan))
  }

  // It pays half of what a camel now costs.
  claim if is_sale and succeeds {
    @camel_price() is some(price) and @coins == old @coins + price / 2 and @coins > old @coins
  }

  // It turns buying off, leaves drafting as it is, and doesn't make his plan the player's.
  claim if is_sale and succeeds {
    not @is_buying()
      and @is_drafting() == (old self).is_drafting()
      and ((old @quartermaster)?.own_plan is none
        or @quartermaster?.own_plan == (old @quartermaster)?.own_plan)
  }

  // No other order takes a camel, moves one, or changes its water or its trip.
  claim if not is_sale {
    @plan.routes.size >= herd_size
      and (old @crossing).camels.is_prefix_of(@crossing.camels)
      and @crossing.sold == (old @crossing).sold
  }

  // Nor does any pay coins. Nothing is spent but by the player, or as buying is turned on.
  claim if not is_sale and @coins != old @coins {
    @coins < old @coins
      and (order is :buy_camel | :buy_saddles | :hire or (order is :toggle_buying and @is_buying()))
  }

  // While drafting is off, the plan changes only by the player's own orders, or by gaining spares.
  spec is_own_change =
    order is :toggle_depot(_) | :assign_camel(_) | :release_camel(_) | :restore_plan
  claim is_own_change or is_sale or @is_drafting() or @plan.only_adds_spares_to(old @plan)

  // He doesn't draft over a change that the player makes, and u brings back the plan that he
  // replaced.
  claim if succeeds and is_own_change { not @is_drafting() and @quartermaster?.own_plan is none }
  claim if succeeds and order is :restore_plan {
    (old @quartermaster)?.own_plan is some(own) and @plan == own.for_herd(herd_size)
  }

  coins_before = @coins
  match order {
    :buy_camel => @buy_camel()
    :sell_camel => @sell_camel()
    :buy_saddles => @buy_saddles()
    :toggle_depot(mile) => @toggle_depot(mile)
    :assign_camel(mile) => @assign_camel(mile)
    :release_camel(mile) => @release_camel(mile)
    :hire => @hire()
    :toggle_buying => @toggle_buying()
    :toggle_drafting => @toggle_drafting()
    :restore_plan => @restore_plan()
  }

  // He drafts as soon as that duty is turned on, and after each purchase or sale.
  if order is :toggle_drafting or @coins != coins_before {
    redraft(edit @quartermaster, edit @plan, @crossing, @guide, @log, edit lookout)
  }
}

fn Expedition.buy_camel(edit self) {
  purchase = Purchase { camels: 1, cost: @affordable(@camel_price()) }
  buy(purchase, edit @coins, edit @plan, edit @crossing)
}

fn Expedition.sell_camel(edit self) {
  @coins += @sale_price()
  index = @plan.remove_camel()

  // If a camel is waiting to join the herd at the next well, it takes this one's place.
  if @crossing.camels.size > @plan.herd_size() {
    @guide.note_sale(index, @crossing.remove_camel(index))
  }

  if edit @quartermaster is some(hired) { hired.is_buying = false }
}

fn Expedition.buy_saddles(edit self) {
  purchase = Purchase { saddles: 1, cost: @affordable(@saddle_price()) }
  buy(purchase, edit @coins, edit @plan, edit @crossing)
}

fn Expedition.toggle_depot(edit self, mile: Offset) {
  if @plan.depots.has(mile) { @plan.remove_depot(mile) } else { @plan.place_depot(mile) }
  @take_over_plan()
}

fn Expedition.assign_camel(edit self, mile: Offset) {
  if not @plan.assign_camel(mile) { fail Refusal.no_spare_camel }
  @take_over_plan()
}

fn Expedition.release_camel(edit self, mile: Offset) {
  if not @plan.release_camel(mile) { fail Refusal.no_camel_on_route }
  @take_over_plan()
}

fn Expedition.hire(edit self) {
  if @quartermaster is not none { fail Refusal.already_hired }
  @coins -= @affordable(prices.of_quartermaster)
  @quartermaster = Quartermaster {}
}

fn Expedition.toggle_buying(edit self) {
  edit hired = @quartermaster else fail Refusal.not_hired
  hired.is_buying = not hired.is_buying
  _ = do_buying(@quartermaster, edit @coins, edit @plan, edit @crossing)
}

fn Expedition.toggle_drafting(edit self) {
  edit hired = @quartermaster else fail Refusal.not_hired
  hired.is_drafting = not hired.is_drafting
}

fn Expedition.restore_plan(edit self) {
  hired = @quartermaster else fail Refusal.not_hired
  own = hired.own_plan else fail Refusal.already_own_plan
  @plan = own.for_herd(@plan.herd_size())
  @take_over_plan()
}

fn Expedition.take_over_plan(edit self) {
  if edit @quartermaster is some(hired) { hired.hand_over_plan() }
}

// Returns the price, or refuses the order if the coins don't cover it.
fn Expedition.affordable(self, price: Size?) -> Size {
  cost = price else fail Refusal.too_few_coins
  if cost > @coins { fail Refusal.too_few_coins }
  cost
}
