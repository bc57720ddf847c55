// Three hours into the gap after mile 113, when jars are in the sand and the guide is out.
fn in_mid_crossing() -> Saved {
  var busy = Expedition.new()
  for _ in 0..2 { busy.obey(:assign_camel(2)) }
  for _ in 0..111 + 3 { busy.pass_hour() }
  Saved { played_to: Moment.from_ms(1_800_000_000_000), expedition: busy }
}

test "an expedition reads back as it was, at every hour of a crossing" {
  var original = in_mid_crossing()
  for _ in 0..100 {
    expect json.decode_saved<Saved>(json.encode(original)) == original
    original.expedition.pass_hour()
  }
}

test "a file that breaks a rule is refused" {
  (good, bad): (Str, Str) = each(
    (`"gap":113`, `"gap":115`),                          // a well at a mile that isn't prime
    (`"water":7`, `"water":1`),                          // a camel that would run dry
    (`"jars":8,"reserved":4`, `"jars":8,"reserved":0`),  // a jar that could be promised again
    (`"jars":8`, `"jars":80`),                           // water from nowhere
    (`"capacity":8`, `"capacity":2`),
    (`"leading":2`, `"leading":3`),
  )
  text = json.encode(in_mid_crossing())
  expect text.contains(good)
  expect json.decode_saved<Saved>(text.replace(good, bad)) fails json.Error { .. }
}
