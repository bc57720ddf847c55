import ./expedition { Expedition }
import ./helpers { gap_after }

test "the lookout sees each record gap that needs depots, until it has been crossed" {
  var expedition = Expedition.new(), lookout = Lookout.new(), seen = List<Int>()
  while expedition.crossing.gap.start < 600 {
    search = Search.new(expedition.crossing, expedition.log)
    lookout.look_ahead(search)
    gap = lookout.next_record(search) else panic("it's within one look")
    expect gap.start >= expedition.crossing.gap.start
    seen.push_unique(gap.start)
    expedition.pass_hour(edit lookout)
  }

  expect seen == [113, 523, 887]
}

test "a record that's out of sight is found, however far the lookout had got" {
  search = Search { from: gap_after(2_010_881), width: 148 }
  var lookout = Lookout.new()
  for _ in 0..each(0, 1, 4) { lookout.look_ahead(search) }
  expect lookout.find_record(search).start == 4_652_353
  expect lookout.next_record(search)?.start == 4_652_353
}
