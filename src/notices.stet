// What the player is told after giving an order.
import ./expedition { Expedition, Order, Refusal }

const drafting_is_off = "Drafting is off, so the plan is in your hands."

// This is empty if there's nothing to add to what the screen shows.
pub fn for_order(order: Order, before: Expedition, after: Expedition) -> Text {
  match order {
    :buy_camel | :buy_saddles | :hire | :toggle_buying => ""
    :sell_camel => for_sale(before, after)
    :toggle_depot(_) | :assign_camel(_) | :release_camel(_) => if before.is_drafting() {
      drafting_is_off
    } else {
      ""
    }
    :toggle_drafting => if after.is_drafting() { for_draft(before, after) } else { drafting_is_off }
    :restore_plan => "Your plan is back, and drafting is off."
  }
}

// The herd's size tells apart two sales at the same price.
fn for_sale(before: Expedition, after: Expedition) -> Text {
  price = (after.coins - before.coins).with_commas()
  sold = "Sold a camel for {price} coins. The herd is {after.plan.herd_size()}."
  if before.is_buying() { "{sold} Buying is off." } else { sold }
}

fn for_draft(before: Expedition, after: Expedition) -> Text {
  if after.plan == before.plan {
    "The quartermaster kept the plan, as he has none better."
  } else {
    "The quartermaster changed the plan. Press u to bring yours back."
  }
}

pub table for_refusal(refusal: Refusal) -> Str {
  :too_few_coins     => "You can't afford that yet. Each camel earns a coin for each mile gained."
  :too_many_coins    => "Your purse couldn't hold what a camel would fetch."
  :last_camel        => "You can't sell your last camel. The expedition has to go on."
  :no_spare_camel    => "No camel is spare. Buy one, or take one off another route."
  :no_camel_on_route => "No camel shuttles to this mile."
  :already_hired     => "You have a quartermaster already."
  :not_hired         => "You have no quartermaster. Press h to hire one."
  :already_own_plan  => "The plan is yours already."
}
