// The quartermaster's standing orders, and what he buys.
import json { Json }
import ./plan { Plan }
import ./prices { Purchase }

pub data Quartermaster {
  is_buying: Bool = false,
  is_drafting: Bool = false,

  // The player's last plan, once a draft has replaced it. It's for the herd as it was then.
  own_plan: Plan? = none,
}

pub Quartermaster is Json

// The player takes the plan over, as it stands.
pub fn Quartermaster.hand_over_plan(edit self) {
  @is_drafting = false
  @own_plan = none
}

// What he buys with these coins: the cheaper of a camel and saddles, until he can't pay for either.
pub fn Quartermaster.choose_purchase(
  self,
  coins: Size,
  herd_size: Size,
  capacity: Size,
) -> Purchase {
  claim result.cost <= coins
  claim result.cost >= prices.herd_value(herd_size + result.camels) - prices.herd_value(herd_size)
  claim @is_buying or result == Purchase {}

  var purchase = Purchase {}
  if not @is_buying { return purchase }
  loop {
    decreases coins - purchase.cost

    left = coins - purchase.cost
    camel = prices.of_camel(herd_size + purchase.camels)
    saddles = prices.of_saddles(capacity + purchase.saddles * prices.jars_per_saddle)
    if saddles is some(price) and price <= min(left, camel else left) {
      purchase.saddles += 1
      purchase.cost += price
    } else if camel is some(price) and price <= left {
      purchase.camels += 1
      purchase.cost += price
    } else {
      return purchase
    }
  }
}
