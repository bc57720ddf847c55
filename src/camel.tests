// Out three miles with eight jars, to leave two, and back.
const shuttle: List<Stop> = [
  Stop { mile: 3, arrives_with: 5, leaves_with: 3 },
  Stop { mile: 0, arrives_with: 0, leaves_with: 0 },
]

test "a camel drinks a jar a mile, and leaves its jars at the stop" {
  var camel = Camel.setting_out(0, 8, shuttle) else panic("the trip is provisioned")
  var path = List<(Int, Int)>(), jars_left = 0
  expect camel.destination() == 0
  while not camel.is_resting() {
    if camel.walk() is some(stop) { jars_left += stop.jars_left() }
    path.push((camel.mile, camel.water))
  }

  expect path == [(1, 7), (2, 6), (3, 3), (2, 2), (1, 1), (0, 0)]
  expect jars_left == 2
}

test "a camel doesn't set out with too little water for any leg" {
  expect Camel.setting_out(0, 7, shuttle) is none

  var too_generous = copy shuttle
  too_generous[0].leaves_with = 2
  expect Camel.setting_out(0, 8, too_generous) is none
}

test "a trip has to go somewhere" {
  expect Camel.setting_out(0, 0, []) is none
  expect Camel.setting_out(0, 0, [Stop { mile: 0, arrives_with: 0, leaves_with: 0 }]) is none
}
