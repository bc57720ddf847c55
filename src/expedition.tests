fn Expedition.travel_to(edit self, mile: Int) {
  while @crossing.gap.start < mile { @pass_hour() }
}

test "the caravan walks from well to well at a mile an hour" {
  var expedition = Expedition.new()
  expedition.travel_to(113)
  expect expedition.hour == 111 and expedition.wells_reached == 30
}

test "left alone, it logs the known record gaps" {
  var expedition = Expedition.new()
  expedition.travel_to(1151)
  expect expedition.log.map(record => (record.start, record.width))
    == [(2, 1), (3, 2), (7, 4), (23, 6), (89, 8), (113, 14), (523, 18), (887, 20), (1129, 22)]
}

test "a record gap is logged when it has been crossed, with its water" {
  var expedition = Expedition.new()
  expedition.travel_to(113)
  expect expedition.is_at_record_gap() and expedition.record_width() == 8
  expect expedition.log[4].jars_spent == 3 * 8

  // The guide makes 8, 4 and 2 trips to miles 2, 4 and 6, each of which is left with 2 jars over.
  expedition.travel_to(127)
  expect expedition.log[5] == Record {
    start: 113,
    width: 14,
    jars_spent: (14 + 3) * 8,
    jars_abandoned: 6,
    camels: 3,
    hours: 8 * 4 + 4 * 8 + 2 * 12 + 14,
  }
}
