import ./helpers { gap_after }

// The gap of 14 miles after mile 113, with camels that carry 12 jars.
fn crossing_with(camels: Int) -> Crossing {
  var crossing = Crossing.new(gap_after(113), 12)
  for _ in 0..camels { crossing.add_camel() }
  crossing
}

fn stop(mile: Size, arrives_with: Size, leaves_with: Size) -> Stop {
  Stop { mile, arrives_with, leaves_with }
}

fn Crossing.wait(edit self, hours: Int) {
  for _ in 0..hours { @pass_hour() }
}

// Leaves two jars at mile 5.
const stocking: List<Stop> = [stop(5, 7, 5), stop(0, 0, 0)]

// Needs both of them.
const going_over: List<Stop> = [stop(5, 7, 9), stop(14, 0, 0)]

test "a depot gets a camel across a gap that's wider than its load" {
  var crossing = crossing_with(1)
  expect crossing.send(0, 12, stocking)
  crossing.wait(10)
  expect crossing.piles[5] == Pile { jars: 2 } and not crossing.is_finished()

  expect crossing.send(0, 12, going_over)
  crossing.wait(14)
  expect crossing.is_finished() and crossing.drawn == 24 and crossing.drunk == 24
}

test "a jar can't be counted on until it's in the sand, and then by only one camel" {
  var crossing = crossing_with(3)
  expect crossing.send(0, 12, stocking)
  crossing.wait(4)
  expect crossing.piles[5] == Pile { expected: 2 }
  expect not crossing.send(1, 12, going_over)

  crossing.wait(1)
  expect crossing.send(1, 12, going_over)
  expect crossing.piles[5] == Pile { jars: 2, reserved: 2 }
  expect not crossing.send(2, 12, going_over)
}

test "a camel can't count on one jar for both the way out and the way back" {
  var crossing = crossing_with(1)
  expect crossing.send(0, 12, stocking)
  crossing.wait(10)
  expect not crossing.send(0, 12, [stop(5, 7, 9), stop(8, 6, 6), stop(5, 3, 5), stop(0, 0, 0)])
}

test "a trip that ends in the sand, leaves the gap or overloads the camel is refused" {
  var crossing = crossing_with(1)
  expect not crossing.send(0, 12, [stop(12, 0, 0)])
  expect not crossing.send(0, 14, [stop(14, 0, 0)])
  crossing.raise_capacity(16)
  expect not crossing.send(0, 16, [stop(15, 1, 1), stop(14, 0, 0)])
  expect crossing.send(0, 14, [stop(14, 0, 0)])
}

test "a camel that's sold at the well goes at once" {
  var crossing = crossing_with(2)
  expect crossing.remove_camel(0) is none and crossing == crossing_with(1)
}

test "a camel that's sold while it's out delivers its jars and comes home" {
  var crossing = crossing_with(2)
  expect crossing.send(0, 12, stocking)
  crossing.wait(each(0..10))
  expect crossing.remove_camel(0) == 0 and crossing.camels.size == 1
  crossing.wait(10)
  expect crossing.sold == [Camel.resting_at(0)]
  expect crossing.piles[5] == Pile { jars: 2 } and crossing.drunk == 10
}

test "nobody else can count on a sold camel's jars" {
  var crossing = crossing_with(2)
  expect crossing.send(0, 12, stocking)
  crossing.wait(10)
  expect crossing.send(1, 12, going_over) and crossing.remove_camel(1) == 0
  expect not crossing.send(0, 12, going_over)
  crossing.wait(14)
  expect crossing.sold == [Camel.resting_at(14)] and crossing.piles[5] == Pile {}
}
