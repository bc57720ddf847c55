// One camel, and the trip that it's on. A camel drinks one jar for each mile that it walks.
import json { Json }

// A place on a trip where the camel takes jars from the sand or leaves them there.
pub data Stop { mile: Size, arrives_with: Size, leaves_with: Size }

pub fn Stop.jars_taken(self) -> Size { max(@leaves_with - @arrives_with, 0) }
pub fn Stop.jars_left(self) -> Size { max(@arrives_with - @leaves_with, 0) }

// `stops` is the rest of its trip, and is empty while it rests.
pub type Camel {
  pub readonly mile: Size,
  pub readonly water: Size = 0,
  pub readonly stops: List<Stop> = [],
}
  // It has exactly the water for each leg of its trip, and ends the trip with none to spare.
  claim if @stops.is_empty() { @water == 0 } else { is_provisioned(@mile, @water, @stops) }

pub Camel is Json

// Whether a camel that leaves `mile` with this much water gets to `stop` with what's planned.
fn reaches(mile: Size, water: Size, stop: Stop) -> Bool {
  stop.mile != mile and water - (stop.mile - mile).abs() == stop.arrives_with
}

pub fn is_provisioned(mile: Size, water: Size, stops: [Stop]) -> Bool {
  not stops.is_empty()
    and reaches(mile, water, stops[0])
    and every i in 1..stops.size {
      reaches(stops[i - 1].mile, stops[i - 1].leaves_with, stops[i])
    }
    and stops[stops.size - 1].leaves_with == 0
}

// The same for the first part of a trip, which may end with water to spare.
pub spec fn has_water_for_legs(mile: Size, water: Size, stops: [Stop]) -> Bool {
  not stops.is_empty() and reaches(mile, water, stops[0]) and every i in 1..stops.size {
    reaches(stops[i - 1].mile, stops[i - 1].leaves_with, stops[i])
  }
}

pub fn Camel.resting_at(mile: Size) -> Camel { Camel { mile } }

// Returns a camel that's setting out from `mile`, or none if the water doesn't match the trip.
pub fn Camel.setting_out(mile: Size, water: Size, take stops: List<Stop>) -> Camel? {
  if not is_provisioned(mile, water, stops) { return none }
  Camel { mile, water, stops }
}

pub fn Camel.is_resting(self) -> Bool { @stops.is_empty() }

// Whether it's resting at the near well, from which miles are counted.
pub fn Camel.is_waiting(self) -> Bool { @is_resting() and @mile == 0 }

// The mile at which it will next rest.
pub fn Camel.destination(self) -> Size { @stops.last()?.mile else @mile }

// 1 if it's walking outward, -1 if it's walking back, and 0 while it rests.
pub fn Camel.heading(self) -> Int {
  next = @stops.first() else return 0
  if next.mile > @mile { 1 } else { -1 }
}

// Whether this camel is `earlier` an hour on. One that was resting still is, and one that was out
// has walked a mile toward its next stop, and drunk a jar.
pub spec fn Camel.is_hour_after(self, earlier: Camel) -> Bool {
  next = earlier.stops.first() else return self == earlier
  @mile == earlier.mile + (if next.mile > earlier.mile { 1 } else { -1 })
    and if @mile == next.mile {
      @stops == earlier.stops[1..] and @water == next.leaves_with
    } else {
      @stops == earlier.stops and @water == earlier.water - 1
    }
}

// Whether it will be resting at this mile in an hour's time.
pub spec fn Camel.is_due_at(self, mile: Int) -> Bool {
  match @stops {
    [] => @mile == mile
    [last] => last.mile == mile and (mile - @mile).abs() == 1
    else => false
  }
}

// Walks one mile. If that brings it to a stop, it takes or leaves its jars, and returns the stop.
pub fn Camel.walk(edit self) -> Stop? {
  require not @stops.is_empty()
  claim (@mile - old @mile).abs() == 1 and @is_hour_after(old self)
  claim @destination() == (old self).destination()
  claim match result {
    some(stop) => stop == (old @stops)[0]
      and @stops == (old @stops)[1..]
      and @mile == stop.mile
      and @water == old @water - 1 + stop.jars_taken() - stop.jars_left()
    none => @stops == old @stops and @water == old @water - 1
  }

  @mile += @heading()
  @water -= 1
  if @mile != @stops[0].mile { return none }
  stop = @stops.remove(0)
  @water = stop.leaves_with
  stop
}
