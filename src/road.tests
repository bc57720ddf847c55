test "the first wells" {
  wells = List.filled_by(32, mile => mile).filter(mile => has_well(mile))
  expect wells == [2, 3, 5, 7, 11, 13, 17, 19, 23, 29, 31]
  expect not has_well(-7)
}

test "the wells are those that a sieve leaves" {
  var is_crossed_out = List.filled(20_000, false)
  for mile in 2..is_crossed_out.size {
    expect has_well(mile) == not is_crossed_out[mile]
    for multiple in mile * 2..is_crossed_out.size by mile { is_crossed_out[multiple] = true }
  }
}

test "a gap runs from one well to the next" {
  expect Gap.first().end() == 3 and Gap.first().next().end() == 5
  expect Gap.after(113)?.width == 14
  expect Gap.after(436_273_009)?.width == 282
  expect Gap.after(114) is none
}
