import ./helpers { start }

fn Timekeeper.take_all_hours(edit self) -> Int {
  var hours = 0
  while @take_hour() { hours += 1 }
  hours
}

test "four hours pass each second, and parts of an hour add up" {
  var timekeeper = Timekeeper.new(start), hours = 0
  for frame in 1..=100 {
    timekeeper.read_clock(start + 30ms * frame)
    hours += timekeeper.take_all_hours()
  }

  expect hours == 12
}

test "the pace goes up to 64 times, and back down to ordinary" {
  var timekeeper = Timekeeper.new(start)
  for _ in 0..9 { timekeeper.speed_up() }
  timekeeper.read_clock(start + 1s)
  expect timekeeper.take_all_hours() == 256
  for _ in 0..9 { timekeeper.slow_down() }
  expect timekeeper.pace == :ordinary
}

test "time that's skipped, as in a pause, isn't played afterward" {
  var timekeeper = Timekeeper.new(start)
  timekeeper.skip_to(start + 1h)
  timekeeper.read_clock(start + 1h + 1s)
  expect timekeeper.hours_due() == 4
}

test "an absence passes at the ordinary pace, and is played a part at a time" {
  var timekeeper = Timekeeper { last_reading: start, pace: :flat_out }
  timekeeper.read_clock(start + 1m)
  for _ in 0..200 { expect timekeeper.take_hour() }
  expect timekeeper.take_all_hours() == 40
}

test "a clock that's set back neither stalls the expedition nor rewinds it" {
  var timekeeper = Timekeeper.new(start)
  timekeeper.read_clock(start - 24h)
  expect timekeeper.hours_due() == 0
  timekeeper.read_clock(start - 24h + 1s)
  expect timekeeper.hours_due() == 4
}
