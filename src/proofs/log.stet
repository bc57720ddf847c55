// The induction behind `log_has_just_the_records`.
part of expedition

// Until the next entry, no gap on the road is wider than this one, and every record is logged.
proof fn widest_so_far(expedition: Expedition, index: Int) {
  spec log = expedition.log
  spec next = log.get(index + 1)?.gap else expedition.crossing.gap

  require 0 <= index < log.size

  claim every gap: Gap { gap.start >= next.start or gap.width <= log[index].gap.width }
  claim every gap: Gap {
    if gap.start < next.start and gap.is_record() { log.any(record => record.gap == gap) }
  }

  if index > 0 { widest_so_far(expedition, index - 1) }
}
