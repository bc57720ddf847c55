// Searches the road ahead for the next record gap that needs depots, so that the player can plan
// for it. That can be millions of miles away, so the search goes a little way at a time.
import ./crossing { Crossing }
import ./logbook { Record }
import ./road { Gap }
import ./sieve

const miles_per_look = 1_000_000

// The search is for the first gap that's wider than `width`, counting the one that it's `from`.
pub data Search { from: Gap, width: Size }

// A gap is a record if it's wider than all in the log, and needs depots if it's wider than a load.
pub fn Search.new(crossing: Crossing, log: [Record]) -> Search {
  Search { from: crossing.gap, width: max(logbook.record_width(log), crossing.capacity) }
}

fn Search.matches(self, gap: Gap) -> Bool { gap.width > @width }

pub fn is_at_record_needing_depots(crossing: Crossing, log: [Record]) -> Bool {
  Search.new(crossing, log).matches(crossing.gap)
}

// No such gap lies between the expedition and `farthest`. That stays true as the game goes on,
// since neither part of the search ever goes back.
pub type Lookout { farthest: Gap }

pub fn Lookout.new() -> Lookout { Lookout { farthest: Gap.first() } }

pub fn Lookout.look_ahead(edit self, search: Search) {
  spec from = max((old @farthest).start, search.from.start)

  // It passes over no such gap, and either sees one or covers a million miles.
  claim road.is_never_dry_for(search.width, from, @farthest.start)
  claim @next_record(search) is not none or @farthest.end() > from + 1_000_000

  if @farthest.start < search.from.start { @farthest = search.from }
  if @next_record(search) is not none { return }

  limit = @farthest.start + miles_per_look
  well = sieve.farthest_well(@farthest.start, search.width, limit)
  @farthest = Gap.after(well) else panic("the sieve stops at a well")
}

// Returns the gap, which may be the current one, or none if it's not in sight yet.
pub fn Lookout.next_record(self, search: Search) -> Gap? {
  if search.matches(@farthest) { @farthest } else { none }
}

// Finishes the search now, so the answer doesn't depend on how many looks there have been.
pub fn Lookout.find_record(edit self, search: Search) -> Gap {
  spec from = max((old @farthest).start, search.from.start)
  claim result.width > search.width and @next_record(search) == result
  claim result.start >= from and road.is_never_dry_for(search.width, from, result.start)

  loop {
    // As with wells, the proof only uses that an Int runs out.
    decreases Int.max_value() - @farthest.start

    @look_ahead(search)
    if @next_record(search) is some(gap) { return gap }

    // A look would get no farther if this gap were a million miles wide.
    @farthest = @farthest.next()
  }
}
