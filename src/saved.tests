import ./expedition { expedition_at }
import ./helpers { obey, pass_hour, start }

// Three hours into the gap after mile 113, when jars are in the sand and the guide is out.
fn in_mid_crossing() -> Saved {
  var busy = expedition_at(113, routes: [2, 2])
  for _ in 0..3 { pass_hour(edit busy) }
  Saved { played_to: start, expedition: busy }
}

test "an expedition reads back as it was, at every hour of a crossing" {
  var original = in_mid_crossing()
  for _ in 0..each(0, 1, 2) { obey(edit original.expedition, :sell_camel) }
  for _ in 0..100 {
    expect json.decode_saved<Saved>(json.encode(original)) == original
    pass_hour(edit original.expedition)
  }
}

test "a file that breaks a rule is refused" {
  (good, bad): (Str, Str) = each(
    (`"gap":113`, `"gap":115`),                          // a well at a mile that isn't prime
    (`"water":7`, `"water":1`),                          // a camel that would run dry
    (`"jars":8,"reserved":4`, `"jars":8,"reserved":0`),  // a jar that could be promised again
    (`"jars":8`, `"jars":80`),                           // water from nowhere
    (`"capacity":8`, `"capacity":2`),
    (`"jars_spent":24`, `"jars_spent":23`),  // too few for three camels to walk 8 miles
    (`"hours":8`, `"hours":7`),
    (`"leading":2`, `"leading":3`),
  )
  text = json.encode(in_mid_crossing())
  expect text.contains(good)
  expect json.decode_saved<Saved>(text.replace(good, bad)) fails json.Error { .. }
}

test "a file is refused if a sold camel breaks a rule" {
  (good, bad): (Str, Text) = each(
    (`"sold":[`, `"sold":[{"mile":3},`),           // stranded
    (`"sold":[`, `"sold":[` + nearly_home + ","),  // with water from nowhere
    (`"leading_sold":0`, `"leading_sold":1`),
  )
  var original = in_mid_crossing()
  obey(edit original.expedition, :sell_camel)
  text = json.encode(original)
  expect text.contains(good)
  expect json.decode_saved<Saved>(text.replace(good, bad)) fails json.Error { .. }
}

test "a file is read even if the player's last plan has more camels than the herd" {
  text = json.encode(in_mid_crossing())
  camels = each(3, 4)
  hired = `"quartermaster":{"own_plan":{"routes":[` + List.filled(camels, "null").join(",") + "]}}"
  file = text.replace(`"coins":`, hired + `,"coins":`)
  var resumed = json.decode_saved<Saved>(file).expedition
  expect resumed.quartermaster?.own_plan?.herd_size() == camels
  obey(edit resumed, :restore_plan)
  expect resumed.plan.herd_size() == 3
}

const at_near_well = `{"mile":0}`
const at_far_well = `{"mile":14}`
const nearly_home = `{"mile":1,"water":1,"stops":[{"mile":0,"arrives_with":0,"leaves_with":0}]}`
const nearly_over = `{"mile":13,"water":1,"stops":[{"mile":14,"arrives_with":0,"leaves_with":0}]}`

fn log_entry(well: Int) -> Text {
  `{"gap":` + "{well}" + `,"jars_spent":300,"jars_abandoned":0,"camels":3,"hours":100}`
}

// A file for the gap after mile 113, with these camels and nothing in the sand. Its plan has three
// camels, and the last of them is on the route to mile 2.
fn file_with_herd(camels: [Str], log: [Int] = [2, 3, 7, 23, 89]) -> Text {
  piles = List.filled(15, "\{}").join(",")
  entries = log.map(well => log_entry(well))
  drunk = 100 - camels.count(camel => camel.contains("water"))
  """
    \{"played_to":"2027-01-07T12:00:00Z","expedition":\{
      "crossing":\{"gap":113,"capacity":8,"camels":[{camels.join(",")}],"piles":[{piles}],
        "drawn":100,"drunk":{drunk}},
      "plan":\{"depots":[2],"routes":[null,null,2]},"guide":\{"stride":2},
      "hour":200,"camped_at":111,"log":[{entries.join(",")}]}}
    """
}

test "a file in which the expedition would be stuck is refused" {
  camels: List<Str> = each(
    [at_near_well, at_near_well, at_far_well],  // The route's camel would never come back.
    [at_near_well, nearly_home, at_far_well],
    [at_near_well, at_near_well, nearly_over],
    [at_near_well, nearly_home],  // The route's camel would never join.
  )
  expect json.decode_saved<Saved>(file_with_herd(camels)) fails json.Error { .. }
}

test "the same file with its herd together is read, and gets to the far well" {
  camels: List<Str> =
    each([at_near_well, at_near_well, nearly_home], [at_far_well, nearly_over], [nearly_over])
  var resumed = json.decode_saved<Saved>(file_with_herd(camels)).expedition
  for _ in 0..102 { pass_hour(edit resumed) }
  expect resumed.crossing.gap.start >= 127
}

test "a file whose log doesn't match the road is refused" {
  log: List<Int> = each(
    [],
    [3, 7, 23, 89],
    [2, 3, 23, 89],
    [2, 3, 7, 23],
    [2, 3, 7, 31, 89],          // The gap after 31 only equals the record.
    [2, 3, 7, 23, 89, 113],     // It hasn't been crossed yet.
    [2, 3, 7, 23, 89, 31_397],  // The gap after 113 would never be logged.
  )
  expect json.decode_saved<Saved>(file_with_herd([nearly_over], log)) fails json.Error { .. }
}

const first_release_file: [u8] = embed "golden/first_release.json"

test "a file that the first release saved is still read, and plays on" {
  var resumed = json.decode_saved<Saved>(first_release_file).expedition
  expect resumed.crossing.gap.start == 619 and resumed.plan.routes == [2, 2, 4, none]
  expect resumed.quartermaster is none
  while resumed.crossing.gap.start <= 887 { pass_hour(edit resumed) }
  expect resumed.log.map(record => record.gap.start) == [2, 3, 7, 23, 89, 113, 523, 887]
}
