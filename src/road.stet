// The desert road, which has a well at every prime-numbered mile.

// The first well, where every expedition starts.
pub const first_well = 2

pub spec fn is_prime(n: Int) -> Bool {
  n >= 2 and every divisor in 2..n { n % divisor != 0 }
}

pub fn has_well(mile: Int) -> Bool {
  claim result == is_prime(mile)

  if mile < 2 { return false }
  var divisor = 2
  while divisor * divisor <= mile {
    invariant divisor >= 2 and every tried in 2..divisor { mile % tried != 0 }

    if mile % divisor == 0 { return false }
    divisor += 1
  }

  prove every large in divisor..mile { mile % large != 0 } by {
    has_small_partner(mile, large, divisor)
  }

  true
}

// Divisors come in pairs, so a search for one can stop at the square root.
pub proof fn has_small_partner(n: Int, large: Int, limit: Int) {
  require 2 <= limit <= large < n and limit * limit > n
  claim if n % large == 0 { 2 <= n / large < limit and n % (n / large) == 0 }
}

// The dry stretch from the well at mile `start` to the next one, `width` miles farther on.
pub type Gap { pub readonly start: Size, pub readonly width: Size }
  claim @width >= 1 and is_prime(@start) and is_prime(@start + @width)
  claim every mile in @start + 1..@start + @width { not is_prime(mile) }

// A gap is saved as its first mile, and measured again when it's read.
pub Gap is StandIn {
  rejection = "must be a mile that has a well"

  fn stand_in(self) -> Size { @start }
  fn from_stand_in(take start: Size) -> Gap? { Gap.after(start) }
}

// Returns the gap that starts at this mile, or none if there's no well there.
pub fn Gap.after(mile: Size) -> Gap? {
  claim (result is not none) == is_prime(mile)
  claim if result is some(gap) { gap.start == mile }

  if not has_well(mile) { return none }
  gap_from_well(mile)
}

pub fn Gap.first() -> Gap {
  claim result.start == 2

  gap_from_well(first_well)
}

pub fn Gap.end(self) -> Size { @start + @width }

pub fn Gap.next(self) -> Gap {
  // No well is skipped.
  claim result.start == @start + @width

  gap_from_well(@end())
}

// Whether this gap is wider than every one before it on the road.
pub spec fn Gap.is_record(self) -> Bool {
  every earlier: Gap { earlier.start >= @start or earlier.width < @width }
}

// Whether each well from `first` up to `end` has another within this many miles after it.
pub spec fn is_never_dry_for(miles: Int, first: Int, end: Int) -> Bool {
  every well in first..end {
    not is_prime(well) or any next in well + 1..=well + miles { is_prime(next) }
  }
}

fn gap_from_well(start: Size) -> Gap {
  proved require is_prime(start)
  claim result.start == start

  var end = start + 1
  while not has_well(end) {
    // The primes never run out, but the proof only uses that an Int does.
    decreases Int.max_value() - end

    end += 1
  }

  Gap { start, width: end - start }
}
