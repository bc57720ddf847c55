import ./expedition { expedition_at }
import ./helpers { obey, pass_hour, right }
import ./player { Player }

// The picture, as text, some hours after the caravan reached this well.
fn picture(well: Size, hours: Int, progress: F64 = 0.0) -> List<Text> {
  var expedition = expedition_at(well, routes: [2, 2, 4]), frame = Frame.new((80, 8))
  for _ in 0..hours { pass_hour(edit expedition) }
  draw(edit frame, expedition, progress)
  frame.text().lines().map(line => "{line}")
}

// Each mark on the road in the gap at mile 113, with its mile and the jars that are written below.
fn marks_on(screen: Str) -> List<(Char, Int, Int)> {
  (marks, captions) = (screen.lines()[7].char_list(), screen.lines()[8])
  var found = List<(Char, Int, Int)>()
  for mile in 1..14 {
    column = 20 + 4 * mile
    if marks[column] == '·' { continue }
    jars = captions[column - 1..=column + 1].trim().to_int() else panic("the mark has no jars")
    found.push((marks[column], mile, jars))
  }

  found
}

test "wells are drawn at the primes, four columns to a mile, with their numbers" {
  rows = picture(5, 0)
  expect rows[7].words().list() == ["2", "3", "5", "7", "11", "13", "17", "19"]
  wells =
    List.filled_by(80, column => column).filter(column => rows[6].char_list().get(column) == '≈')
  expect wells == [2, 3, 5, 7, 11, 13, 17, 19].map(mile => mile * 4)
}

test "the player's depots and the guide's are marked, above their jars" {
  // Four loads of 4 have reached the first depot, and the shuttle to the second has taken 2.
  rows = picture(113, 7)
  expect rows[6].contains("▲") and rows[6].contains("△")
  expect rows[7].words().list() == ["109", "113", "14", "4", "0", "127"]
}

test "the jars of a depot that's taken away stay in the picture" {
  var player = Player.new(expedition_at(113, routes: [3]), absence: 250ms * 3)
  _ = player.catch_up()
  at_first = marks_on(player.press("p{right}"))
  expect at_first == [('▲', 3, 2), ('△', 5, 0), ('△', 7, 0)]
  expect marks_on(player.press(" ")) == [('△', 2, 0), ('∘', 3, 2), ('△', 4, 0), ('△', 6, 0)]
  expect marks_on(player.press(" ")) == at_first
}

test "shuttles face the way that they're walking, and move between hours" {
  expect picture(113, 1)[4].contains(facing_out[0])
  expect picture(113, 2)[2].contains(facing_home[0])
  expect picture(113, 2, 0.5)[2] != picture(113, 2)[2]
}

test "a wide gap is shown whole" {
  expect picture(1129, 300)[7].contains("1,129") and picture(1129, 300)[7].contains("1,151")
}

test "camels that are too close to draw apart are counted" {
  expect picture(113, 2)[1].contains("×2")
}

test "a sold camel is in the picture until it's home" {
  var expedition = expedition_at(113, routes: [2, 2, 4]), frame = Frame.new((80, 8))
  for _ in 0..2 { pass_hour(edit expedition) }
  for _ in 0..2 { obey(edit expedition, :sell_camel) }
  draw(edit frame, expedition, 0.0)
  expect frame.text() == picture(113, 2).join("\n")

  while expedition.crossing.is_sold_camel_out() { pass_hour(edit expedition) }
  draw(edit frame, expedition, 0.0)
  expect frame.text().count(facing_out[0]) + frame.text().count(facing_home[0]) == 1
}
