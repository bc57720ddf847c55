import ./helpers { gap_after, plan_of }

fn trial_at(well: Size, capacity: Size) -> Trial {
  Trial { gap: gap_after(well), capacity, stride: capacity / 3 }
}

fn draft_for(herd_size: Int, trial: Trial) -> Plan {
  improve(plan_of(spares: herd_size), trial) else panic("it's no better than the guide")
}

fn multiples(spacing: Int, last: Int) -> List<Offset> {
  List.filled_by(last / spacing, index => Offset((index + 1) * spacing))
}

fn miles_of(plan: Plan) -> List<Offset> { plan.routes.filter_map(route => route).sorted() }

test "three camels at mile 113 get a depot at each mile, and routes to 2, 3 and 4" {
  trial = trial_at(113, 8)
  plan = draft_for(3, trial)
  expect plan.depots == multiples(1, 6) and miles_of(plan) == [2, 3, 4]
  expect trial.cost(plan) == (44, 128)
}

test "the gap at mile 31,397 gets a depot at each even mile" {
  trial = trial_at(31_397, 26)
  plan = draft_for(19, trial)
  expect plan.depots == multiples(2, 46) and miles_of(plan) == multiples(2, 36) + [40]
  expect trial.cost(plan) == (1076, 14_898)
}

test "the gaps of a late game" {
  here = trial_at(4_652_353, 42)
  expect here.cost(draft_for(35, here)) == (12_106, 316_260)

  next = trial_at(17_051_707, 42)
  plan = draft_for(35, next)
  expect plan.depots == multiples(4, 140) and next.cost(plan) == (47_316, 1_224_720)
}

test "a plan is kept if it's better than the draft, or just as good" {
  trial = trial_at(113, 8)
  better = plan_of([4, 4, 6], depots: [1, 2])
  expect trial.cost(better) == (38, 128) and improve(better, trial) is none
  expect improve(plan_of([2, 3, 4], depots: [1, 5, 6]), trial) is none
}

// The rules as the owner gave them: make every draft, rank them, and only then look at the plan.
fn model(plan: Plan, trial: Trial) -> Plan? {
  var drafts = List<(Int, Int, Int, Plan)>(), spacing = 1
  while 2 * spacing < trial.capacity {
    last = (trial.gap.width - trial.capacity).round_up(spacing)
    var candidate = plan_of(spares: plan.herd_size(), depots: multiples(spacing, last))
    while candidate.spare_camels() > 0 {
      in_red = trial.forecast(candidate).depots.filter(depot => depot.is_slowest)
      expect candidate.assign_camel(in_red.sorted_by(depot => (-depot.hours, depot.mile))[0].mile)
    }

    outlook = trial.forecast(candidate)
    drafts.push((outlook.min_hours, outlook.jars, spacing, candidate))
    spacing += 1
  }

  (hours, jars, _, best) = drafts.sorted_by(entry => (entry.0, entry.1, -entry.2))[0]
  mine = trial.forecast(plan)
  if hours < mine.min_hours or (hours == mine.min_hours and jars < mine.jars) { best } else { none }
}

type HerdSize = Int where 1 <= it <= 24
type Load = Int where 3 <= it <= 33
type Near = Int where 1 <= it <= 12

test "any draft is the model's" (herd_size: HerdSize, load: Load, routes: List<Near>) {
  trial = trial_at(each(113, 887, 1327), load)
  if trial.gap.width <= load { return }
  miles = routes.first_items(herd_size).map(mile => Offset(mile))
  plan = plan_of(miles, spares: herd_size - miles.size)
  expect improve(plan, trial) == model(plan, trial)
}

test "a gap that needs no depots gets no draft" {
  expect improve(plan_of(spares: 3), trial_at(89, 8)) is none
}

// A countless forecast's figures are too low, which could make it look like the better one.
test "a draft is countless only if a depot at each mile would be too" {
  trial = trial_at(each(31_397, 155_921, 360_653, 370_261, 1_357_201), each(6, 8, 10))
  herd_size = each(3, 30)
  closest = plan_of(spares: herd_size, depots: multiples(1, trial.gap.width))
  plan = improve(closest, trial) else closest
  expect trial.forecast(plan).is_countless() == trial.forecast(closest).is_countless()
}
