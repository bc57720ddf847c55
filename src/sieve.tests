import ./helpers { gap_after }

test "a record stands until a wider gap has been crossed, and a tie doesn't end it" {
  // The gaps after 113, 293 and 317 are all 14 miles wide, and the one after 523 is 18.
  expect stands_until(gap_after(113), gap_after(523))
  expect not stands_until(gap_after(113), gap_after(541))
}

test "a record can stand for several blocks" {
  expect stands_until(gap_after(155_921), gap_after(360_653))
  expect not stands_until(gap_after(155_921), gap_after(360_749))
}
