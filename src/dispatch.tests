import ./helpers { gap_after, plan_of }

type Outcome { hours: Int, drawn: Int, most_out: Int }

// Takes the herd across the gap after this well. `most_out` counts shuttles that were out at once.
fn cross(well: Size, capacity: Size, plan: Plan) -> Outcome {
  var crossing = Crossing.new(gap_after(well), capacity)
  var guide = Guide.for_capacity(capacity), hours = 0, most_out = 0
  for _ in plan.routes { crossing.add_camel() }
  while not crossing.is_finished() {
    send_camels(edit crossing, plan, edit guide)
    expect crossing.camels.any(camel => not camel.is_resting())
    shuttles = crossing.camels.count(camel => not camel.is_resting() and camel.destination() == 0)
    most_out = max(most_out, shuttles)
    crossing.pass_hour()
    hours += 1
  }

  Outcome { hours, drawn: crossing.drawn, most_out }
}

test "a narrow gap is walked straight across, with only the water that it takes" {
  expect cross(23, 8, plan_of([2], spares: 2)) == Outcome { hours: 6, drawn: 18, most_out: 0 }
}

test "with no routes, the guide leads one camel at a time" {
  // There are 4 trips to mile 2, 2 to mile 4 and 1 to mile 6, and then both camels cross.
  expect cross(113, 8, plan_of(spares: 2))
    == Outcome { hours: 4 * 4 + 2 * 8 + 12 + 14, drawn: 9 * 8, most_out: 1 }
}

test "camels on routes work at the same time, and finish sooner on the same water" {
  guided = cross(113, 8, plan_of(spares: 4))
  routed = cross(113, 8, plan_of([2, 2, 4, 6]))
  expect routed.most_out >= 3 and routed.hours < guided.hours and routed.drawn == guided.drawn
}

test "a route that's longer than the gap needs is cut short at the last depot" {
  expect cross(139, 8, plan_of([6, 6, 6, 6])) == Outcome { hours: 14, drawn: 48, most_out: 2 }
}

test "every small plan gets the herd across, with a camel walking in every hour" {
  capacity: Size = each(8, 9, 12)
  for first in 1..=8 {
    for second in first..=8 {
      _ = cross(113, capacity, plan_of([first, second], spares: 1))
    }
  }
}

test "the guide stays with his camel through a sale, and the herd waits for it" {
  var plan = plan_of(spares: 2), guide = Guide.for_capacity(8), hours = 0
  var crossing = Crossing.new(gap_after(113), 8)
  for _ in plan.routes { crossing.add_camel() }
  (hour_of_sale, index) = (each(0..44), Size(each(0, 1)))
  while not crossing.is_finished() {
    send_camels(edit crossing, plan, edit guide)
    if hours == hour_of_sale {
      plan = plan_of(spares: 1)
      guide.note_sale(index, crossing.remove_camel(index))
    }

    expect (crossing.camels + crossing.sold).count(camel => not camel.is_resting()) == 1
    crossing.pass_hour()
    hours += 1
  }
}

test "the guide's camel moves up when one before it is sold" {
  var guide = Guide { stride: 2, leading: 2 }
  guide.note_sale(0, sold_index: each(none, some(0)))
  expect guide == Guide { stride: 2, leading: 1 }
}
