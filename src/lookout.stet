// Searches the road ahead for the next record gap that needs depots, so that the player can plan
// for it. That can be millions of miles away, so the search goes a little way at a time.
import ./expedition { Expedition }
import ./road { Gap }
import ./sieve

const miles_per_look = 1_000_000

// No such gap lies between the expedition and `farthest`.
pub type Lookout { farthest: Gap }

pub fn Lookout.new(expedition: Expedition) -> Lookout {
  var lookout = Lookout { farthest: expedition.crossing.gap }
  lookout.look_ahead(expedition)
  lookout
}

pub fn Lookout.look_ahead(edit self, expedition: Expedition) {
  spec from = max((old @farthest).start, expedition.crossing.gap.start)

  // It passes over no such gap, and either sees one or covers a million miles.
  claim road.is_never_dry_for(expedition.width_to_beat(), from, @farthest.start)
  claim @next_record(expedition) is not none or @farthest.end() > from + 1_000_000

  if @farthest.start < expedition.crossing.gap.start { @farthest = expedition.crossing.gap }
  if @next_record(expedition) is not none { return }

  limit = @farthest.start + miles_per_look
  well = sieve.farthest_well(@farthest.start, expedition.width_to_beat(), limit)
  @farthest = Gap.after(well) else panic("the sieve stops at a well")
}

// Returns the gap, which may be the current one, or none if it's not in sight yet.
pub fn Lookout.next_record(self, expedition: Expedition) -> Gap? {
  if @farthest.width > expedition.width_to_beat() { @farthest } else { none }
}

test "the lookout sees each record gap that needs depots, until it has been crossed" {
  var expedition = Expedition.new(), lookout = Lookout.new(expedition), seen = List<Int>()
  while expedition.crossing.gap.start < 600 {
    lookout.look_ahead(expedition)
    gap = lookout.next_record(expedition) else panic("it's within one look")
    expect gap.start >= expedition.crossing.gap.start
    seen.push_unique(gap.start)
    expedition.pass_hour()
  }

  expect seen == [113, 523, 887]
}
