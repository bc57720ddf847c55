// The herd and the jars in one gap. This module decides whether a trip is safe, and knows nothing
// about which trips are useful. Its miles count from the well at the start of the gap.
import json { Json }
import ./camel { Camel, Stop, is_provisioned }
import ./road { Gap, is_prime }

// The jars in the sand at one mile.
pub data Pile {
  jars: Size = 0,
  reserved: Size = 0,  // the part of `jars` that camels are counting on
  expected: Size = 0,  // the jars that camels are bringing, which nobody may count on yet
}

pub type Crossing {
  pub readonly gap: Gap,
  pub readonly capacity: Size,  // the jars that one camel can carry
  pub readonly camels: List<Camel>,
  pub readonly piles: List<Pile>,  // one for each mile, including both wells
  pub readonly drawn: Size = 0,
  pub readonly drunk: Size = 0,

  // Camels that were sold while they were out. They finish their trips, but have left the herd.
  // They have their own list, here and in saves, since a place in `camels` goes with a route.
  pub readonly sold: List<Camel> = [],
}
  claim @piles.size == @gap.width + 1

  // Every camel is at a well or bound for one, and is never overloaded.
  claim every camel in @camels { fits(camel, @gap.width, @capacity) }
  claim every camel in @sold { fits(camel, @gap.width, @capacity) }

  // Two camels never count on the same jar, and none counts on a jar that isn't there.
  // allow(slow-guard): a gap has a few hundred miles at most, and a herd a few dozen camels.
  claim every mile, pile in @piles {
    pile.reserved
        == @camels.sum(camel => taken_at(camel.stops, mile)) + bookings_at(@sold, mile).taken
      and pile.reserved <= pile.jars
  }

  // allow(slow-guard): as above.
  claim every mile, pile in @piles {
    pile.expected
      == @camels.sum(camel => left_at(camel.stops, mile)) + bookings_at(@sold, mile).left
  }

  // Every jar drawn has been drunk, is being carried or is in the sand.
  claim @drawn
    == @drunk
      + @camels.sum(camel => camel.water)
      + @sold.sum(camel => camel.water)
      + @piles.sum(pile => pile.jars)

  // No camel has got where it is without drinking.
  claim @drunk >= @camels.sum(camel => camel.mile)

pub Crossing is Json

pub spec fn taken_at(stops: [Stop], mile: Int) -> Int {
  stops.sum(stop => if stop.mile == mile { stop.jars_taken() } else { 0 })
}

pub spec fn left_at(stops: [Stop], mile: Int) -> Int {
  stops.sum(stop => if stop.mile == mile { stop.jars_left() } else { 0 })
}

data Bookings { taken: Int = 0, left: Int = 0 }

// The jars that these camels will take from the sand at this mile, and leave there. It runs on
// files that nothing has checked, so a total stops at the largest Int, which no pile can match.
// With plain sums in its place, the prover can't show that a save reads back.
fn bookings_at(camels: [Camel], mile: Int) -> Bookings {
  spec most = Int.max_value()
  claim never panics
  claim result.taken == min(camels.sum(camel => taken_at(camel.stops, mile)), most)
  claim result.left == min(camels.sum(camel => left_at(camel.stops, mile)), most)

  var total = Bookings {}
  for index, camel in camels {
    // Both totals cover the camels before this one.
    invariant total.taken == min(camels[..index].sum(other => taken_at(other.stops, mile)), most)
      and total.left == min(camels[..index].sum(other => left_at(other.stops, mile)), most)

    spec before = total
    for at, stop in camel.stops {
      invariant total.taken == min(before.taken + taken_at(camel.stops[..at], mile), most)
      invariant total.left == min(before.left + left_at(camel.stops[..at], mile), most)

      if stop.mile != mile { continue }
      total.taken = total.taken.saturating_add(stop.jars_taken())
      total.left = total.left.saturating_add(stop.jars_left())
    }
  }

  total
}

// Whether the camel's trip stays in the gap, ends at one of its wells and needs no larger saddle.
fn fits(camel: Camel, width: Size, capacity: Size) -> Bool {
  (camel.destination() == 0 or camel.destination() == width)
    and camel.mile <= width
    and camel.water <= capacity
    and camel.stops.all(stop => stop.mile <= width and stop.leaves_with <= capacity)
}

// However the herd was sent out, a camel that has no water is standing at a well.
pub proof fn nobody_is_stranded(crossing: Crossing) {
  claim every camel in crossing.camels + crossing.sold {
    camel.water > 0 or is_prime(crossing.gap.start + camel.mile)
  }
}

// Returns a crossing with no camels yet, and no jars in the sand.
pub fn Crossing.new(gap: Gap, capacity: Size) -> Crossing {
  Crossing { gap, capacity, camels: [], piles: List.filled(gap.width + 1, Pile {}) }
}

pub fn Crossing.add_camel(edit self) { @camels.push(Camel.resting_at(0)) }

// Takes a camel out of the herd. Returns its position in `sold`, if it has a trip to finish.
pub fn Crossing.remove_camel(edit self, index: Size) -> Size? {
  require index < @camels.size
  claim @has_same_camels_out_as(old self)

  leaving = @camels.remove(index)
  if leaving.is_resting() { return none }
  @sold.push(leaving)
  @sold.size - 1
}

pub fn Crossing.raise_capacity(edit self, capacity: Size) {
  require capacity >= @capacity

  @capacity = capacity
}

// Whether a camel could leave `start` on this trip with water for every leg, end it at a well, and
// take only jars that are in the sand and that nobody else counts on.
pub spec fn Crossing.is_safe(self, start: Size, water: Size, stops: [Stop]) -> Bool {
  is_provisioned(start, water, stops)
    and (stops[stops.size - 1].mile == 0 or stops[stops.size - 1].mile == @gap.width)
    and water <= @capacity
    and stops.all(stop => stop.mile <= @gap.width and stop.leaves_with <= @capacity)
    and every mile, pile in @piles { taken_at(stops, mile) <= pile.jars - pile.reserved }
}

// Fills a resting camel with `water` at its well, reserves the jars that it will take from the
// sand, and sends it out. Returns false, and changes nothing, if the trip isn't safe.
pub fn Crossing.send(edit self, index: Size, water: Size, take stops: List<Stop>) -> Bool {
  require index < @camels.size and @camels[index].is_resting()
  claim result == (old self).is_safe((old @camels)[index].mile, water, old stops)
  claim result or identical(self, old self)
  claim if result {
    @drawn == old @drawn + water and is_prime(@gap.start + @camels[index].mile)
  }

  claim if result { is_booked(@piles, old @piles, old stops) }

  leaving = Camel.setting_out(@camels[index].mile, water, stops) else return false
  if not fits(leaving, @gap.width, @capacity) { return false }
  piles = with_bookings(@piles, leaving.stops)
  if piles.any(pile => pile.reserved > pile.jars) { return false }

  @piles = piles
  @camels[index] = leaving
  @drawn += water
  true
}

// Whether `piles` are what the `earlier` ones become once a camel has announced these stops.
pub spec fn is_booked(piles: [Pile], earlier: [Pile], stops: [Stop]) -> Bool {
  piles.size == earlier.size and every mile, pile in piles {
    pile.jars == earlier[mile].jars
      and pile.reserved == earlier[mile].reserved + taken_at(stops, mile)
      and pile.expected == earlier[mile].expected + left_at(stops, mile)
  }
}

fn with_bookings(piles: [Pile], stops: [Stop]) -> List<Pile> {
  proved require every stop in stops { stop.mile < piles.size }
  claim is_booked(result, piles, stops)

  var booked = copy piles
  for stop in stops {
    booked[stop.mile].reserved += stop.jars_taken()
    booked[stop.mile].expected += stop.jars_left()
  }

  booked
}

// The two lists of camels, which walk by the same rules.
type Group = herd | sold

fn Crossing.members(self, group: Group) -> [Camel] {
  if group is :herd { @camels } else { @sold }
}

// Every camel that's out walks one mile.
pub fn Crossing.pass_hour(edit self) {
  claim @gap == old @gap and @capacity == old @capacity and @drawn == old @drawn
  claim @camels.size == (old @camels).size
  claim every index, camel in @camels { camel.is_hour_after((old @camels)[index]) }
  claim @sold.size == (old @sold).size
  claim every index, camel in @sold { camel.is_hour_after((old @sold)[index]) }
  claim @drunk == old @drunk + (old self).camels_out()
  claim @stock() == (old self).stock()
  claim @jars_set_aside() + @drunk <= (old self).jars_set_aside() + old @drunk

  @walk_all(:herd)
  @walk_all(:sold)
}

fn Crossing.walk_all(edit self, group: Group) {
  spec before = (old self).members(group)
  claim @members(group).size == before.size
  claim every index, camel in @members(group) { camel.is_hour_after(before[index]) }
  claim if group is :herd { @sold == old @sold } else { @camels == old @camels }
  claim @drunk == old @drunk + before.count(camel => not camel.is_resting())
  claim @stock() == (old self).stock()
  claim @jars_set_aside() + @drunk <= (old self).jars_set_aside() + old @drunk

  for index in 0..@members(group).size {
    invariant every later in index..before.size { @members(group)[later] == before[later] }

    if not @members(group)[index].is_resting() { @walk(group, index) }
  }
}

fn Crossing.walk(edit self, group: Group, index: Size) {
  require index < @members(group).size and not @members(group)[index].is_resting()
  spec before = (old self).members(group)
  claim @gap == old @gap and @capacity == old @capacity and @drawn == old @drawn
  claim @drunk == old @drunk + 1
  claim @stock() == (old self).stock() and @jars_set_aside() < (old self).jars_set_aside()
  claim @members(group).size == before.size
  claim @members(group)[index].is_hour_after(before[index])
  claim @members(group) == before.with_item_at(index, @members(group)[index])
  claim if group is :herd { @sold == old @sold } else { @camels == old @camels }

  @drunk += 1
  edit camel = if group is :herd { @camels[index] } else { @sold[index] }
  stop = camel.walk() else return
  @piles[stop.mile] = @piles[stop.mile].after(stop)
}

// The pile once a camel has made this stop at it.
fn Pile.after(self, stop: Stop) -> Pile {
  Pile {
    jars: @jars - stop.jars_taken() + stop.jars_left(),
    reserved: @reserved - stop.jars_taken(),
    expected: @expected - stop.jars_left(),
  }
}

// Whether the shuttling is over, and the herd has set out for the far well.
pub fn Crossing.has_herd_left(self) -> Bool { @camels.any(camel => camel.destination() != 0) }

// Whether the whole herd is at or bound for the same well.
pub spec fn Crossing.is_herd_together(self) -> Bool {
  @camels.all(camel => camel.destination() == 0)
    or @camels.all(camel => camel.destination() == @gap.width)
}

pub fn Crossing.is_sold_camel_out(self) -> Bool { @sold.any(camel => not camel.is_resting()) }

pub spec fn Crossing.is_anyone_out(self) -> Bool {
  @camels.any(camel => not camel.is_resting()) or @is_sold_camel_out()
}

pub spec fn Crossing.camels_out(self) -> Int {
  claim (result > 0) == @is_anyone_out()

  @camels.count(camel => not camel.is_resting()) + @sold.count(camel => not camel.is_resting())
}

// Whether the same camels are out in both, at the same miles and with the same water and trips.
pub spec fn Crossing.has_same_camels_out_as(self, other: Crossing) -> Bool {
  every camel: Camel {
    camel.is_resting() or @count_of(camel) == other.count_of(camel)
  }
}

spec fn Crossing.count_of(self, wanted: Camel) -> Int {
  @camels.count(camel => camel == wanted) + @sold.count(camel => camel == wanted)
}

// The jars at each mile that nobody counts on, including those that are on their way.
pub spec fn Crossing.stock(self) -> [Int] {
  @piles.map(pile => pile.jars - pile.reserved + pile.expected)
}

// The water that's still to be used by the trips that are under way.
pub spec fn Crossing.jars_set_aside(self) -> Int {
  claim result >= 0

  @camels.sum(camel => camel.water)
    + @sold.sum(camel => camel.water)
    + @piles.sum(pile => pile.reserved)
}

// Whether the whole herd is resting at the far well, and no sold camel is still out.
pub fn Crossing.is_finished(self) -> Bool {
  @camels.all(camel => camel.is_resting() and camel.mile == @gap.width) and not @is_sold_camel_out()
}
